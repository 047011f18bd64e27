// What the data protection officer does. Each decision is about the question as they saw it.
import calls { Seen }
import server/backend { Tx, User }
import ../share/question { Note, Question, Verdict }
import ./access
import ./state { State }

export mutation approve(
  user: User,
  edit db: State,
  edit tx: Tx,
  form_id: Text,
  seen: Seen<Question>,
) {
  var form = access.form(db, user, form_id)
  at = access.question_at(db, user, form, seen.value.id, :approve)
  seen.check_unchanged(form.questions[at])
  form.questions[at].review = :approved(Verdict { officer_id: user.id, at: tx.now })
  db.save(edit tx, form_id, form, :approved, question: form.questions[at])
}

// This also withdraws an approval, or stops a question that its author didn't mark as sensitive.
export mutation send_back(
  user: User,
  edit db: State,
  edit tx: Tx,
  form_id: Text,
  seen: Seen<Question>,
  note: Note,
) {
  var form = access.form(db, user, form_id)
  at = access.question_at(db, user, form, seen.value.id, :send_back)
  seen.check_unchanged(form.questions[at])
  form.questions[at].review = :sent_back(Verdict { officer_id: user.id, at: tx.now, note })
  db.save(edit tx, form_id, form, :sent_back, question: form.questions[at])
}
