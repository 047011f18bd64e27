// Finds every way past consent at once, for the diagram. consent.stet gives one example for each
// question, but mending that one may leave another.
import ./consent { asks_consent, has_consent, is_bypass, is_yes }
import ./interview { leads_to, Route, Step }
import ./question { Question }
import ./timing

// Returns each step that's taken without consent on the way to a sensitive question. Such a stretch
// begins at the first question, or at a refusal.
pub fn steps_past_consent(questions: [Question]) -> List<Step> {
  // Every bypass is drawn, from its last refusal on.
  claim every to in 0..questions.size {
    every route: Route {
      if is_bypass(questions, route, to) { is_drawn(questions, route, result) }
    }
  }

  exposed = consent.routes_without_consent(questions)
  reached = timing.best_routes(questions, :shortest)

  // Whether a sensitive question can come at or after each position, before consent is asked again.
  var is_risky = List.filled(questions.size + 1, false), steps = List<Step>()
  for at, one in reverse questions {
    invariant is_risky.size == questions.size + 1
    invariant every i in at..questions.size {
      if questions[i].content.kind is :sensitive { is_risky[i] }
    }

    invariant every step: Step {
      if step.at >= at {
        is_settled(questions, exposed, reached, is_risky, steps, step)
      }
    }

    is_consent = one.content.kind is :consent
    is_risky[at] = one.content.kind is :sensitive
    for answer, choice in one.content.answers {
      invariant is_risky.size == questions.size + 1
      invariant every i in at..questions.size {
        if questions[i].content.kind is :sensitive { is_risky[i] }
      }

      invariant every step: Step {
        if step.at > at or (step.at == at and step.answer < answer) {
          is_settled(questions, exposed, reached, is_risky, steps, step)
        }
      }

      step = Step { at, answer }
      if not is_risky[step.destination(questions)] { continue }
      if is_consent {
        if reached[at] is not none and not choice.gives_consent { steps.push(step) }
      } else {
        is_risky[at] = true
        if exposed[at] is not none { steps.push(step) }
      }
    }
  }

  prove every to in 0..questions.size {
    every route: Route {
      if is_bypass(questions, route, to) { is_drawn(questions, route, steps) }
    }
  } by {
    none_is_missed(questions, exposed, reached, is_risky, steps, route, to)
  }

  steps
}

// `steps` has the route's last answer to a consent question, if any, and each step after that.
spec fn is_drawn(questions: [Question], route: [Step], steps: [Step]) -> Bool {
  last = route.last() else return true
  steps.has(last)
    and (asks_consent(questions, last) or is_drawn(questions, route[..route.size - 1], steps))
}

// If this step leads toward a sensitive question and can be taken without consent, it's listed.
spec fn is_settled(
  questions: [Question],
  exposed: [Route?],
  reached: [timing.Timed?],
  is_risky: [Bool],
  steps: [Step],
  step: Step,
) -> Bool {
  if not step.is_in(questions) or is_risky.get(step.destination(questions)) != true { return true }
  if asks_consent(questions, step) {
    is_yes(questions, step) or reached.get(step.at) is not some(some(_)) or steps.has(step)
  } else {
    is_risky.get(step.at) == true and (exposed.get(step.at) is not some(some(_)) or steps.has(step))
  }
}

proof fn none_is_missed(
  questions: [Question],
  exposed: [Route?],
  reached: [timing.Timed?],
  is_risky: [Bool],
  steps: [Step],
  route: Route,
  to: Int,
) {
  require exposed.size == questions.size + 1
    and reached.size == exposed.size
    and is_risky.size == exposed.size
  require every at in 0..exposed.size {
    every other: Route {
      if leads_to(questions, other, at) {
        reached[at] is not none and (has_consent(questions, other) or exposed[at] is not none)
      }
    }
  }

  require every step: Step {
    is_settled(questions, exposed, reached, is_risky, steps, step)
  }

  require leads_to(questions, route, to)
    and not has_consent(questions, route)
    and is_risky.get(to) == true
  claim is_drawn(questions, route, steps)

  if route.last() is some(last) and not asks_consent(questions, last) {
    none_is_missed(questions, exposed, reached, is_risky, steps, route[..route.size - 1], last.at)
  }
}
