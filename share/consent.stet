// Finds the routes that reach a sensitive question without consent. A household has consented if
// its latest answer to a consent question was a yes, so a refusal takes back an earlier yes.
import ./interview { leads_to, Route, Step }
import ./question { Question }
import ./timing

pub spec fn is_yes(questions: [Question], step: Step) -> Bool {
  asks_consent(questions, step) and questions[step.at].content.answers[step.answer].gives_consent
}

pub spec fn asks_consent(questions: [Question], step: Step) -> Bool {
  step.is_in(questions) and questions[step.at].content.kind is :consent
}

pub spec fn has_consent(questions: [Question], route: [Step]) -> Bool {
  last = route.last() else return false
  if asks_consent(questions, last) { return is_yes(questions, last) }
  has_consent(questions, route[..route.size - 1])
}

// Whether this route arrives at a sensitive question, at the position `to`, without consent.
pub spec fn is_bypass(questions: [Question], route: [Step], to: Int) -> Bool {
  0 <= to < questions.size
    and questions[to].content.kind is :sensitive
    and leads_to(questions, route, to)
    and not has_consent(questions, route)
}

// A release depends on this.
pub fn is_always_asked(questions: [Question]) -> Bool {
  claim result == every to in 0..questions.size {
    every route: Route { not is_bypass(questions, route, to) }
  }

  bypasses(questions).all(route => route is none)
}

// For each question, returns a route that bypasses consent to reach it, or none if there's none.
pub fn bypasses(questions: [Question]) -> List<Route?> {
  claim result.size == questions.size
  claim every to in 0..questions.size {
    if result[to] is some(found) {
      is_bypass(questions, found, to)
    } else {
      every route: Route { not is_bypass(questions, route, to) }
    }
  }

  exposed = routes_without_consent(questions)
  List<Route?>.filled_by(questions.size, at => {
    if questions[at].content.kind is :sensitive { copy exposed[at] } else { none }
  })
}

// For each position, returns a route that arrives there without consent, or none if there's none.
pub fn routes_without_consent(questions: [Question]) -> List<Route?> {
  claim result.size == questions.size + 1 and are_real(questions, result)
  claim every to in 0..result.size {
    every route: Route {
      if leads_to(questions, route, to) and not has_consent(questions, route) {
        result[to] is not none
      }
    }
  }

  shortest = timing.best_routes(questions, :shortest)
  var exposed = List<Route?>.filled(questions.size + 1, none)
  exposed[0] = some([])
  for at, asked in questions {
    invariant every step: Step {
      if step.at < at { is_settled(questions, shortest, exposed, step) }
    }

    // How a household came to a consent question makes no difference once it refuses.
    is_consent = asked.content.kind is :consent
    arrival: Route? = if is_consent {
      shortest[at].map(found => copy found.route)
    } else {
      copy exposed[at]
    }

    so_far = arrival else continue
    for answer, choice in asked.content.answers {
      invariant exposed.size == questions.size + 1
        and exposed[0] is not none
        and are_real(questions, exposed)
      invariant every step: Step {
        if step.at < at or (step.at == at and step.answer < answer) {
          is_settled(questions, shortest, exposed, step)
        }
      }

      if is_consent and choice.gives_consent { continue }
      step = Step { at, answer }
      to = step.destination(questions)
      if exposed[to] is none { exposed[to] = so_far + [step] }
    }
  }

  prove every to in 0..exposed.size {
    every route: Route {
      if leads_to(questions, route, to) and not has_consent(questions, route) {
        exposed[to] is not none
      }
    }
  } by {
    none_is_missed(questions, shortest, exposed, route, to)
  }

  exposed
}

pub spec fn are_real(questions: [Question], exposed: [Route?]) -> Bool {
  every to in 0..exposed.size {
    if exposed[to] is some(found) {
      leads_to(questions, found, to) and not has_consent(questions, found)
    }
  }
}

// If this step can be taken and leave a household without consent, its destination has a route.
spec fn is_settled(
  questions: [Question],
  shortest: [timing.Timed?],
  exposed: [Route?],
  step: Step,
) -> Bool {
  if shortest.size != questions.size + 1
      or exposed.size != shortest.size
      or not step.is_in(questions) {
    return true
  }

  is_exposed = if asks_consent(questions, step) {
    shortest[step.at] is not none and not is_yes(questions, step)
  } else {
    exposed[step.at] is not none
  }

  not is_exposed or exposed[step.destination(questions)] is not none
}

proof fn none_is_missed(
  questions: [Question],
  shortest: [timing.Timed?],
  exposed: [Route?],
  route: Route,
  to: Int,
) {
  require shortest.size == questions.size + 1
    and exposed.size == shortest.size
    and exposed[0] is not none
  require every at in 0..shortest.size {
    every other: Route {
      if leads_to(questions, other, at) { shortest[at] is not none }
    }
  }

  require every step: Step { is_settled(questions, shortest, exposed, step) }
  require leads_to(questions, route, to) and not has_consent(questions, route)
  claim 0 <= to < exposed.size and exposed[to] is not none

  if route.last() is some(last) {
    earlier = route[..route.size - 1]
    if not asks_consent(questions, last) {
      none_is_missed(questions, shortest, exposed, earlier, last.at)
    }
  }
}

// The harm, from the family's side. If the check passes, then whoever is asked a sensitive question
// has said yes, earlier in that interview, to a consent that it names, and has refused none since.
pub proof fn nobody_is_asked_unwillingly(questions: [Question], route: Route, to: Size) {
  require is_always_asked(questions) and leads_to(questions, route, to)
  require to < questions.size and questions[to].content.kind is :sensitive
  claim any yes in 0..route.size {
    is_yes(questions, route[yes])
      and questions[to].content.consents.has(questions[route[yes].at].id)
      and every later in yes + 1..route.size {
        if asks_consent(questions, route[later]) { is_yes(questions, route[later]) }
      }
  }

  consent_comes_from_a_yes(questions, route)
}

proof fn consent_comes_from_a_yes(questions: [Question], route: [Step]) {
  require has_consent(questions, route)
  claim any yes in 0..route.size {
    is_yes(questions, route[yes])
      and every later in yes + 1..route.size { not asks_consent(questions, route[later]) }
  }

  if route.last() is some(last) and not asks_consent(questions, last) {
    consent_comes_from_a_yes(questions, route[..route.size - 1])
  }
}
