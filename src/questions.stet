// Writing questions, and putting them in order.
import calls { Edit, Seen }
import server/backend { Tx, User }
import ../share/question { can_follow, Content, position_of, Question }
import ../share/readiness
import ../share/removal { Carry }
import ./access
import ./column_rules
import ./columns
import ./question_rules
import ./state { max_questions, State }
import ./xml_text

// It goes just before the question with the id `before`, or else at the end.
pub data NewQuestion { before: Text? = none, content: Content }

// Returns the question's id.
export mutation add(
  user: User,
  edit db: State,
  edit tx: Tx,
  form_id: Text,
  new: NewQuestion,
) -> Text {
  var form = access.form_to_change(db, user, form_id, :add_question)
  if form.questions.size >= max_questions {
    fail calls.invalid("A form can't have more than {max_questions} questions.")
  }

  (id, at) = (tx.new_id(), place_before(form.questions, new.before))
  if position_of(form.questions, id) is not none { panic("the store never repeats an id") }
  content = columns.assign(db, form, id, was: none, new.content.tidied())
  form.questions.insert(at, Question(id, user.id, content, access.was_sent_back(user, form)))
  check_content(form.questions, at, content, was: none)
  db.save(edit tx, form_id, form, :added, question: form.questions[at])
  id
}

export mutation update(
  user: User,
  edit db: State,
  edit tx: Tx,
  form_id: Text,
  id: Text,
  change: Edit<Content>,
) -> Content {
  var form = access.form(db, user, form_id)
  at = access.question_at(db, user, form, id, :update)
  typed = change.over(form.questions[at].content).tidied()
  content = columns.assign(db, form, id, was: form.questions[at], typed)
  if content == form.questions[at].content { return content }

  check_content(form.questions, at, content, was: form.questions[at].content)
  edited = form.questions[at].edited(content, access.was_sent_back(user, form))
  prove column_rules.keeps_codes(form.questions[at], edited)
  prove every earlier_id in db.versions_before(form.previous_id) {
    if db.forms.row(earlier_id) is some(earlier) {
      every one in earlier.questions {
        column_rules.takes_nothing_from(one, form.questions, edited)
      }
    }
  }

  spec was_valid =
    question_rules.are_distinct(form.questions) and column_rules.are_told_apart(form.questions)
  form.questions[at] = edited
  prove if was_valid { column_rules.are_told_apart(form.questions) }
  db.save(edit tx, form_id, form, :edited, question: form.questions[at])
  content
}

// The author's own skips to this question are carried on to the one after it. Other people's are
// left as they are, for their authors to mend. `told` is what a confirmation said would be carried.
// It has nothing to do with a sign-off's `untold`, but open pages send both by those names.
export mutation remove(
  user: User,
  edit db: State,
  edit tx: Tx,
  form_id: Text,
  seen: Seen<Question>,
  told: List<Carry>? = none,
) {
  claim if succeeds {
    (old db).forms.row(form_id) is some(was)
      and db.forms.row(form_id) is some(now)
      and db.forms.differs_only_at((old db).forms, form_id)
      and position_of(was.questions, seen.value.id) is some(gone)
      and removal.is_removal(was.questions, gone, now.questions)
  }

  var form = access.form(db, user, form_id)
  at = access.question_at(db, user, form, seen.value.id, :remove)
  seen.check_unchanged(form.questions[at])
  if told is some(carries) {
    Seen.of(carries).check_unchanged(
      removal.carries(form.questions, at),
      "The form has changed, so its skips wouldn't be carried as you were told. Nothing was removed.",
    )
  }

  carried = removal.carried(form.questions, at)
  spec whole = form.questions
  removed = removal.remove(edit form.questions, at, access.was_sent_back(user, form))
  proof if question_rules.are_distinct(whole) and column_rules.are_told_apart(whole) {
    removal_keeps_columns(whole, at, form.questions)
  }

  changed = carried.map(from => copy form.questions[from])
  db.save(edit tx, form_id, form, :removed, question: removed)
  db.record_each(edit tx, form_id, :carried, changed)
}

// A carried question has the name and the codes that it had, so the rules on those still hold.
proof fn removal_keeps_columns(was: [Question], at: Size, now: [Question]) {
  require removal.is_removal(was, at, now)
  require every i in 0..at {
    now[i] == was[i] or now[i].highest_past_code == was[i].highest_code()
  }

  require question_rules.are_distinct(was) and column_rules.are_told_apart(was)
  claim question_rules.are_distinct(now)
  claim column_rules.are_told_apart(now)
  claim if was.all(question_rules.offers_a_choice) { now.all(question_rules.offers_a_choice) }
  claim every one in now {
    every other in was { other.id != one.id or column_rules.keeps_codes(other, one) }
  }

  claim every one in now {
    every released: Question { column_rules.takes_nothing_from(released, was, one) }
  }
}

// Puts a question just before the one with the id `before`, or else at the end.
export mutation move(
  user: User,
  edit db: State,
  edit tx: Tx,
  form_id: Text,
  id: Text,
  before: Text?,
) {
  var form = access.form(db, user, form_id)
  from = access.question_at(db, user, form, id, :move)
  to = place_before(form.questions, before)
  if to == from or to == from + 1 { return }

  moved = form.questions.remove(from)
  form.questions.insert(if to > from { to - 1 } else { to }, moved)
  check_skips_go_forward(form.questions)
  db.save(edit tx, form_id, form, :moved, question: moved)
}

// Gives a question whose author has left to someone who can look after it.
export mutation hand_over(
  user: User,
  edit db: State,
  edit tx: Tx,
  form_id: Text,
  seen: Seen<Question>,
  to: Text,
) {
  var form = access.form(db, user, form_id)
  at = access.question_at(db, user, form, seen.value.id, :hand_over)
  seen.check_unchanged(form.questions[at])
  if not db.names.has(to) or db.leavers.has(to) {
    fail calls.invalid("Choose someone who still has an account.")
  }

  form.questions[at].author_id = to
  db.save(edit tx, form_id, form, :handed_over, question: form.questions[at])
}

fn check_skips_go_forward(questions: [Question]) {
  for step in readiness.broken_skips(questions) {
    source = questions[step.at].content
    if source.answers[step.answer].skip is :to(id) and position_of(questions, id) is some(target) {
      fail calls.invalid(
        "“{source.wording}” skips to “{questions[target].content.wording}”, so it has to come before that."
      )
    }
  }
}

fn place_before(questions: [Question], before: Text?) -> Size {
  id = before else return questions.size
  position_of(questions, id) else fail calls.invalid(
    "The question that this was to go before has been removed. Choose another place."
  )
}

// A consent that's already named may stay so, even if it no longer covers the question.
fn check_content(questions: [Question], at: Size, content: Content, was: Content?) {
  check_new_words(content, was)
  if content.problem() is some(problem) { fail calls.invalid(problem) }
  for answer in content.answers {
    if not can_follow(questions, at, answer.skip) {
      fail calls.invalid("“{answer.label}” has to skip to a question that comes later in the form.")
    }
  }

  for id in content.consents {
    if was is some(saved) and saved.consents.has(id) { continue }
    if not questions[..at].any(one => one.id == id and one.content.kind is :consent) {
      fail calls.invalid("A question can only name consent questions that come before it.")
    }
  }
}

fn check_new_words(content: Content, was: Content?) {
  if content.wording != was?.wording { xml_text.check("The question", content.wording) }
  for i, answer in content.answers {
    is_kept = was is some(saved)
      and saved.answers.any(it => it.id == answer.id and it.label == answer.label)
    if not is_kept { xml_text.check("Answer {i + 1}", answer.label) }
  }
}
