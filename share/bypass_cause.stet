// Finds the answer that has to be mended to close a bypass.
import ./consent { is_bypass, is_refusal }
import ./interview { leads_to, Step }
import ./question { covering, covers, Question }

// The last answer on the route that refuses any consent, or skips over one that covers the question
// at `to`. It's none if no consent covers that question, since no answer could then help.
pub fn answer_to_mend(questions: [Question], route: [Step], to: Size) -> Step? {
  require to < questions.size
  claim if result is some(found) {
    any i, step in route {
      step == found
        and is_at_fault(questions, step, to)
        and every later in i + 1..route.size { not is_at_fault(questions, route[later], to) }
    }
  }

  // The sensitive question's author is never named for someone else's answer, nor the other way.
  claim if is_bypass(questions, route, to) {
    (result is none) == every from in 0..to { not covers(questions, from, to) }
  }

  prove every from in 0..to {
    if is_bypass(questions, route, to) and covers(questions, from, to) {
      any step in route { is_at_fault(questions, step, to) }
    }
  } by {
    consents_unless_at_fault(questions, route, to, from, to)
  }

  consents = covering(questions, to)
  if consents.is_empty() { return none }
  copy route.last_where(step => {
    (content, next) = (questions[step.at].content, step.destination(questions))
    content.refuses_consent(content.answers[step.answer]) or consents.any(at => step.at < at < next)
  })
}

pub spec fn is_at_fault(questions: [Question], step: Step, to: Size) -> Bool {
  step.is_in(questions)
    and to < questions.size
    and (is_refusal(questions, step)
      or any from in step.at + 1..step.destination(questions) { covers(questions, from, to) })
}

// A route that has got past the consent at `from`, as far as the position `at`, has had a yes to it
// unless it skipped it or refused one.
proof fn consents_unless_at_fault(
  questions: [Question],
  route: [Step],
  at: Size,
  from: Size,
  to: Size,
) {
  require from < at <= to < questions.size and covers(questions, from, to)
  require leads_to(questions, route, at)
  claim consent.has_consent(questions, questions[to].content.consents, route)
    or any step in route { is_at_fault(questions, step, to) }

  if route.last() is some(last) and last.at > from {
    consents_unless_at_fault(questions, route[..route.size - 1], last.at, from, to)
  }
}
