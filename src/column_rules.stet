// What one change may do to column names and codes, which `State.rules` applies to every form. This
// doesn't call columns.stet, so that one slip can't open both.
import ../share/question { Answer, Question }

// An answer that stays has its old code, and a new one's is above any that its question has had.
pub fn keeps_codes(was: Question, now: Question) -> Bool {
  highest = was.highest_code()
  now.highest_code() >= highest
    and (now.content == was.content or now.content.answers.all(answer => {
      kept = was.content.code_of(answer.id) else return answer.code > highest
      answer.code == kept
    }))
}

// Whatever name or codes this change has given to `now`, the `released` question of an earlier
// version doesn't lose its own to them.
pub fn takes_nothing_from(released: Question, was: [Question], now: Question) -> Bool {
  if released.id != now.id {
    return released.content.column != now.content.column
      or was.any(one => one.id == now.id and one.content.column == now.content.column)
  }

  now.content.answers.all(answer => {
    released.content.answers.all(other => other.code != answer.code)
      or was.any(one => one.id == now.id and has_with_same_code(one, answer))
  })
}

fn has_with_same_code(one: Question, answer: Answer) -> Bool {
  one.content.answers.any(it => it.id == answer.id and it.code == answer.code)
}

// A tablet tells questions apart by their names, and a question's answers by their codes.
pub spec fn are_told_apart(questions: [Question]) -> Bool {
  (every one in questions {
    not one.content.column.is_blank() and codes_differ(one.content.answers)
  })
    and every i, one in questions {
      every j, other in questions { i == j or one.content.column != other.content.column }
    }
}

pub spec fn codes_differ(answers: [Answer]) -> Bool {
  every i, one in answers {
    every j, other in answers { i == j or one.code != other.code }
  }
}

pub fn can_tell_apart(questions: [Question]) -> Bool {
  claim result == are_told_apart(questions)

  questions.all(
    one => not one.content.column.is_blank() and has_distinct_codes(one.content.answers)
  ) and Set.of(questions.map(one => Text(one.content.column))).size == questions.size
}

fn has_distinct_codes(answers: [Answer]) -> Bool {
  claim result == codes_differ(answers)

  for at, one in answers {
    if answers[..at].any(other => other.code == one.code) { return false }
  }

  true
}
