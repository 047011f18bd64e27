// Gives questions their column names, and answers their codes. Analysts join one version's results
// to the next's by these, so neither is ever passed on.
import calls
import ../share/question { Answer, Answers, Column, Content, Question }
import ./state { Form, State }

// Returns what was typed, with its name and its codes. `was` is the question with this id, if
// `form` has it already.
pub fn assign(db: State, form: Form, id: Str, was: Question?, typed: Content) -> Content {
  highest = max(was?.highest_code() else 0, highest_released_code(db, form, id))
  Content {
    ..typed,
    column: column_for(db, form, id, was, typed.column),
    answers: coded(typed.answers, was, highest),
  }
}

fn column_for(db: State, form: Form, id: Str, was: Question?, typed: Column) -> Column {
  if was is some(saved) and (typed.is_blank() or typed == saved.content.column) {
    return saved.content.column
  }

  column = if typed.is_blank() { first_free(db, form) } else { typed }
  if why_taken(db, form, id, column) is some(reason) { fail calls.invalid(reason) }
  column
}

fn why_taken(db: State, form: Form, id: Str, column: Str) -> Text? {
  if holder(form.questions, id, column) is some(other) {
    return "The column name {column} is taken by {other}."
  }

  for earlier_id in db.versions_before(form.previous_id) {
    earlier = db.earlier_version(earlier_id)
    if holder(earlier.questions, id, column) is some(other) {
      return "The column name {column} was taken in version {earlier.version}, by {other}."
    }
  }

  none
}

// Tells which question has this name, other than the one with this id.
fn holder(questions: [Question], id: Str, column: Str) -> Text? {
  at = try questions.find_where(one => one.id != id and one.content.column == column)
  "Q{at + 1}, “{questions[at].content.wording}”"
}

fn first_free(db: State, form: Form) -> Column {
  var taken = Set.of(form.questions.map(one => Text(one.content.column)))
  for earlier_id in db.versions_before(form.previous_id) {
    for one in db.earlier_version(earlier_id).questions { taken.add(one.content.column) }
  }

  var number = 1
  while taken.has("q{number}") { number += 1 }
  Column("q{number}")
}

// A question remembers its own codes, but not those that an upgrade gave to its earlier versions.
fn highest_released_code(db: State, form: Form, id: Str) -> Int {
  var highest = 0
  for earlier_id in db.versions_before(form.previous_id) {
    for one in db.earlier_version(earlier_id).questions {
      if one.id == id { highest = max(highest, one.highest_code()) }
    }
  }

  highest
}

// Whatever codes the caller sent are ignored.
fn coded(take answers: Answers, was: Question?, highest: Int) -> Answers {
  var last = highest
  for at in 0..answers.size {
    if was?.content.code_of(answers[at].id) is some(kept) {
      answers[at].code = kept
    } else {
      last += 1
      answers[at].code = last
    }
  }

  answers
}
