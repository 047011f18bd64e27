// Gives questions their column names, and answers their codes. Analysts join one version's results
// to the next's by these, so neither is ever passed on.
import calls
import ../share/question { Answer, Answers, Column, Content, Question }
import ./column_rules { codes_differ }
import ./state { Form, State }

// Returns what was typed, with its name and its codes. `was` is the question with this id, if
// `form` has it already.
pub fn assign(db: State, form: Form, id: Str, was: Question?, typed: Content) -> Content {
  claim if succeeds and was is some(saved) {
    every answer in result.answers {
      if saved.content.code_of(answer.id) is some(kept) {
        answer.code == kept
      } else {
        answer.code > saved.highest_code() and answer.code > highest_released_code(db, form, id)
      }
    }
  }

  claim if succeeds and typed.has_distinct_answers() {
    codes_differ(result.answers) or (was is some(saved) and not codes_differ(saved.content.answers))
  }

  highest = max(was?.highest_code() else 0, highest_released_code(db, form, id))
  Content {
    ..typed,
    column: column_for(db, form, id, was, typed.column),
    answers: coded(typed.answers, was, highest),
  }
}

fn column_for(db: State, form: Form, id: Str, was: Question?, typed: Column) -> Column {
  claim if succeeds and not typed.is_blank() { result == typed }
  claim if was is some(saved) and typed.is_blank() { succeeds and result == saved.content.column }
  claim if succeeds {
    result == was?.content.column or (not result.is_blank() and is_free(db, form, id, result))
  }

  if was is some(saved) and (typed.is_blank() or typed == saved.content.column) {
    return saved.content.column
  }

  column = if typed.is_blank() { first_free(db, form) } else { typed }
  if why_taken(db, form, id, column) is some(reason) { fail calls.invalid(reason) }
  column
}

spec fn is_free(db: State, form: Form, id: Str, column: Str) -> Bool {
  (every one in form.questions { one.id == id or one.content.column != column })
    and every earlier_id in db.versions_before(form.previous_id) {
      if db.forms.row(earlier_id) is some(earlier) {
        every one in earlier.questions { one.id == id or one.content.column != column }
      }
    }
}

fn why_taken(db: State, form: Form, id: Str, column: Str) -> Text? {
  claim (result is none) == is_free(db, form, id, column)

  if holder(form.questions, id, column) is some(other) {
    return "The column name {column} is taken by {other}."
  }

  for earlier_id in db.versions_before(form.previous_id) {
    (version, found) =
      db.read_version(earlier_id, it => (it.version, holder(it.questions, id, column)))
    if found is some(other) {
      return "The column name {column} was taken in version {version}, by {other}."
    }
  }

  none
}

// Tells which question has this name, other than the one with this id.
fn holder(questions: [Question], id: Str, column: Str) -> Text? {
  at = try questions.find_where(one => one.id != id and one.content.column == column)
  "Q{at + 1}, “{questions[at].content.wording}”"
}

fn first_free(db: State, form: Form) -> Column {
  var taken = Set.of(form.questions.map(one => Text(one.content.column)))
  for earlier_id in db.versions_before(form.previous_id) {
    db.read_version(earlier_id, earlier => {
      for one in earlier.questions { taken.add(one.content.column) }
    })
  }

  var number = 1
  while taken.has("q{number}") { number += 1 }
  Column("q{number}")
}

// A question remembers its own codes, but not those that an upgrade gave to its earlier versions.
fn highest_released_code(db: State, form: Form, id: Str) -> Int {
  claim every earlier_id in db.versions_before(form.previous_id) {
    if db.forms.row(earlier_id) is some(earlier) {
      every one in earlier.questions { one.id != id or one.highest_code() <= result }
    }
  }

  var highest = 0
  for earlier_id in db.versions_before(form.previous_id) {
    highest = max(highest, db.read_version(earlier_id, it => highest_code_in(it.questions, id)))
  }

  highest
}

fn highest_code_in(questions: [Question], id: Str) -> Int {
  claim every one in questions { one.id != id or one.highest_code() <= result }

  var highest = 0
  for one in questions {
    if one.id == id { highest = max(highest, one.highest_code()) }
  }

  highest
}

// Whatever codes the caller sent are ignored.
fn coded(typed: Answers, was: Question?, highest: Int) -> Answers {
  claim are_coded(result, typed, was, highest, typed.size)

  var answers = copy typed, last = highest
  for at in 0..typed.size {
    invariant are_coded(answers, typed, was, highest, at) and last >= highest
    invariant every i in 0..at {
      was?.content.code_of(typed[i].id) is not none or answers[i].code <= last
    }

    if was?.content.code_of(answers[at].id) is some(kept) {
      answers[at].code = kept
    } else {
      last += 1
      answers[at].code = last
    }
  }

  answers
}

// Of the first `count`, each has its old code, or else one above `highest` and the new ones before
// it.
spec fn are_coded(
  answers: [Answer],
  typed: [Answer],
  was: Question?,
  highest: Int,
  count: Size,
) -> Bool {
  answers.size == typed.size
    and count <= typed.size
    and (every i, one in answers { one == Answer { ..typed[i], code: one.code } })
    and every i in 0..count {
      if was?.content.code_of(typed[i].id) is some(kept) {
        answers[i].code == kept
      } else {
        answers[i].code > highest and every j in 0..i {
          was?.content.code_of(typed[j].id) is not none or answers[j].code < answers[i].code
        }
      }
    }
}
