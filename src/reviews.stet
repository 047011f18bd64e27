// What the data protection officer does. Each decision is about the question as they saw it.
// sign_offs.stet explains `seen` and `untold`.
import calls { Seen }
import server/backend { Tx, User }
import ../share/question { Note, Question, Verdict }
import ./access
import ./sign_offs { Span }
import ./state { State }

export mutation approve(
  user: User,
  edit db: State,
  edit tx: Tx,
  form_id: Text,
  seen: Seen<Question>,
  untold: List<Span> = [],
) {
  claim if succeeds { decides_only_on(seen.value, form_id, old db, db) }
  claim if succeeds {
    is_untouched(seen.value.id, form_id, untold, user.id, old db)
  }

  var form = access.form(db, user, form_id)
  at = access.question_at(db, user, form, seen.value.id, :approve)
  seen.check_unchanged(form.questions[at])
  sign_offs.check_untold(db, user, form_id, seen.value.id, untold)
  form.questions[at].review = :approved(Verdict { officer_id: user.id, at: tx.now })
  db.save(edit tx, form_id, form, :approved, question: form.questions[at])
}

// This also withdraws an approval, or stops a question that its author didn't mark as sensitive.
// The form remembers the author, who could otherwise remove the question and write it again.
export mutation send_back(
  user: User,
  edit db: State,
  edit tx: Tx,
  form_id: Text,
  seen: Seen<Question>,
  note: Note,
  untold: List<Span> = [],
) {
  claim if succeeds { decides_only_on(seen.value, form_id, old db, db) }
  claim if succeeds {
    is_untouched(seen.value.id, form_id, untold, user.id, old db)
  }

  var form = access.form(db, user, form_id)
  at = access.question_at(db, user, form, seen.value.id, :send_back)
  seen.check_unchanged(form.questions[at])
  sign_offs.check_untold(db, user, form_id, seen.value.id, untold)
  form.questions[at].review = :sent_back(Verdict { officer_id: user.id, at: tx.now, note })
  author_id = form.questions[at].author_id
  if not form.sent_back_authors.has(author_id) { form.sent_back_authors.push(author_id) }
  db.save(edit tx, form_id, form, :sent_back, question: form.questions[at])
}

// The form had this question just as the officer saw it, and no other question has changed.
spec fn decides_only_on(seen: Question, form_id: Str, before: State, after: State) -> Bool {
  (some(was), some(now)) = (before.forms.row(form_id), after.forms.row(form_id)) else return false
  after.forms.differs_only_at(before.forms, form_id)
    and now.questions.size == was.questions.size
    and was.questions.has(seen)
    and every at, one in was.questions { one == seen or now.questions[at] == one }
}

// In these parts of the history, nobody else has done anything to the question but add it or move
// it.
spec fn is_untouched(id: Str, form_id: Str, untold: [Span], officer_id: Str, db: State) -> Bool {
  every line_id: Text {
    if db.history.row((form_id, line_id)) is some(event)
        and untold.any(it => it.has(line_id))
        and event.question is some(one)
        and one.id == id {
      event.person_id == officer_id or event.act is :added | :moved
    }
  }
}
