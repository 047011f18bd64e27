// Follows one interview through a form, an answer at a time.
import ./consent { is_bypass }
import ./interview { duration, leads_to, Route, Step }
import ./question { Question }

// An answer is kept by its ids, since someone may change the form during a rehearsal.
pub data Pick { question_id: Text, answer_id: Int }

// `at` is the position of the next question. `is_bypass` says that it's sensitive, and that the
// family hasn't consented to it.
pub type Progress {
  pub readonly route: Route,
  pub readonly at: Size,
  pub readonly seconds: Int,
  pub readonly is_bypass: Bool,
}

// Follows the picks for as long as they still fit the form.
pub fn replay(questions: [Question], picks: [Pick]) -> Progress {
  claim leads_to(questions, result.route, result.at)
  claim result.seconds == duration(questions, result.route)

  // It warns about just the routes that would stop a release.
  claim result.is_bypass == is_bypass(questions, result.route, result.at)

  // It gives the answers that were picked, and only stops early at one that doesn't fit.
  claim follows(questions, picks, result.route)
  claim if picks.get(result.route.size) is some(next) {
    every answer: Size {
      not is_picked(questions, next, Step { at: result.at, answer })
    }
  }

  var route = Route(), at: Size = 0, seconds = 0
  var agreed_to = List<Text>()  // the consents that have had a yes since the last refusal
  for pick in picks {
    invariant every named: List<Text> {
      consent.has_consent(questions, named, route) == agreed_to.any(id => named.has(id))
    }

    asked = questions.get(at) else break
    if asked.id != pick.question_id { break }
    content = asked.content
    answer = content.answers.find_where(it => it.id == pick.answer_id) else break
    step = Step { at, answer }
    if content.grants_consent(content.answers[answer]) { agreed_to.push(asked.id) }
    if content.refuses_consent(content.answers[answer]) { agreed_to.clear() }

    route.push(step)
    seconds += content.seconds
    at = step.destination(questions)
  }

  lacks_consent = questions.get(at) is some(next)
    and next.content.kind is :sensitive
    and not agreed_to.any(id => next.content.consents.has(id))
  Progress { route, at, seconds, is_bypass: lacks_consent }
}

spec fn follows(questions: [Question], picks: [Pick], route: [Step]) -> Bool {
  route.size <= picks.size and every i, step in route { is_picked(questions, picks[i], step) }
}

spec fn is_picked(questions: [Question], pick: Pick, step: Step) -> Bool {
  step.is_in(questions)
    and questions[step.at].id == pick.question_id
    and questions[step.at].content.answers[step.answer].id == pick.answer_id
}
