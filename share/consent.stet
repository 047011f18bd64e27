// Finds the routes that reach a sensitive question without consent. A household has consented to a
// question if it has said yes to a consent that the question names, and has refused none since.
import ./interview { leads_to, Route, Step }
import ./question { Question }
import ./timing { Timed }

pub spec fn asks_consent(questions: [Question], step: Step) -> Bool {
  step.is_in(questions) and questions[step.at].content.kind is :consent
}

pub spec fn is_yes(questions: [Question], step: Step) -> Bool {
  asks_consent(questions, step) and questions[step.at].content.answers[step.answer].gives_consent
}

pub spec fn is_refusal(questions: [Question], step: Step) -> Bool {
  asks_consent(questions, step) and not is_yes(questions, step)
}

// Here and below, `named` has the ids of the consents that a sensitive question names.
pub spec fn is_named_yes(questions: [Question], named: [Text], step: Step) -> Bool {
  is_yes(questions, step) and named.has(questions[step.at].id)
}

pub spec fn has_consent(questions: [Question], named: [Text], route: [Step]) -> Bool {
  last = route.last() else return false
  if is_refusal(questions, last) { return false }
  is_named_yes(questions, named, last) or has_consent(questions, named, route[..route.size - 1])
}

// Whether this route arrives at a sensitive question, at the position `to`, without consent.
pub spec fn is_bypass(questions: [Question], route: [Step], to: Int) -> Bool {
  0 <= to < questions.size
    and questions[to].content.kind is :sensitive
    and leads_to(questions, route, to)
    and not has_consent(questions, questions[to].content.consents, route)
}

// A release depends on this.
pub fn is_always_asked(questions: [Question]) -> Bool {
  claim result == every to in 0..questions.size {
    every route: Route { not is_bypass(questions, route, to) }
  }

  bypasses(questions).all(route => route is none)
}

// For each question, returns a route that bypasses consent to reach it, or none if there's none.
pub fn bypasses(questions: [Question]) -> List<Route?> {
  claim result.size == questions.size
  claim every to in 0..questions.size {
    if result[to] is some(found) {
      is_bypass(questions, found, to)
    } else {
      every route: Route { not is_bypass(questions, route, to) }
    }
  }

  paths = Paths(questions)
  List<Route?>.filled_by(questions.size, to => bypass_to(questions, paths, to))
}

fn bypass_to(questions: [Question], paths: Paths, to: Size) -> Route? {
  proved require paths.are_of(questions) and to < questions.size
  claim if result is some(found) {
    is_bypass(questions, found, to)
  } else {
    every route: Route { not is_bypass(questions, route, to) }
  }

  content = questions[to].content
  if content.kind is not :sensitive { return none }
  arrivals = arrivals_without_consent(questions, paths, content.consents, to)
  if not is_exposed(arrivals, to) { return none }
  trace_back(questions, paths, content.consents, arrivals, to)
}

// Each sensitive question needs a search of its own, so what those share is worked out once.
pub data Paths {
  destinations: List<List<Size>>,  // by position, and then by answer
  shortest: List<Timed?>,
}

pub fn Paths.new(questions: [Question]) -> Paths {
  claim result.are_of(questions)

  Paths {
    destinations: List.filled_by(questions.size, at => {
      List.filled_by(questions[at].content.answers.size, answer => {
        Step { at, answer }.destination(questions)
      })
    }),
    shortest: timing.best_routes(questions, :shortest),
  }
}

pub spec fn Paths.are_of(self, questions: [Question]) -> Bool {
  @destinations.size == questions.size
    and (every at, row in @destinations {
      row.size == questions[at].content.answers.size
        and every answer, to in row { to == Step { at, answer }.destination(questions) }
    })
    and @shortest.size == questions.size + 1
    and timing.are_real(questions, @shortest)
    and every at in 0..@shortest.size {
      every route: Route {
        if leads_to(questions, route, at) { @shortest[at] is not none }
      }
    }
}

// For each position up to `goal`, returns the last step of a route that arrives there without
// consent, or none if there's none.
pub fn arrivals_without_consent(
  questions: [Question],
  paths: Paths,
  named: [Text],
  goal: Size,
) -> List<Step?> {
  proved require paths.are_of(questions) and goal <= questions.size
  claim are_real(questions, paths, named, result)
  claim every to in 0..=goal {
    every route: Route {
      if leads_to(questions, route, to) and not has_consent(questions, named, route) {
        is_exposed(result, to)
      }
    }
  }

  var arrivals = List<Step?>.filled(questions.size + 1, none)
  for at in 0..goal {
    invariant are_real(questions, paths, named, arrivals)
    invariant every step: Step {
      if step.at < at { is_settled(questions, paths, named, arrivals, step) }
    }

    if paths.shortest[at] is none { continue }
    asked = questions[at]
    is_consent = asked.content.kind is :consent
    stays_exposed = is_exposed(arrivals, at) and not (is_consent and named.has(asked.id))
    if not stays_exposed and not is_consent { continue }
    for answer, to in paths.destinations[at] {
      invariant are_real(questions, paths, named, arrivals)
      invariant stays_exposed
        == (is_exposed(arrivals, at) and not (is_consent and named.has(asked.id)))
      invariant every step: Step {
        if step.at < at or (step.at == at and step.answer < answer) {
          is_settled(questions, paths, named, arrivals, step)
        }
      }

      if arrivals[to] is none
          and (stays_exposed or asked.content.refuses_consent(asked.content.answers[answer])) {
        arrivals[to] = Step { at, answer }
      }
    }
  }

  prove every to in 0..=goal {
    every route: Route {
      if leads_to(questions, route, to) and not has_consent(questions, named, route) {
        is_exposed(arrivals, to)
      }
    }
  } by {
    none_is_missed(questions, paths, named, arrivals, goal, route, to)
  }

  arrivals
}

// Whether a household can be at this position without consent, as every one is at the start.
pub fn is_exposed(arrivals: [Step?], at: Size) -> Bool {
  at == 0 or arrivals.get(at) is some(some(_))
}

// Whether a household can take this step and then be without consent. How it came to a consent
// question makes no difference once it refuses.
pub spec fn exposes(
  questions: [Question],
  paths: Paths,
  named: [Text],
  arrivals: [Step?],
  step: Step,
) -> Bool {
  step.is_in(questions)
    and paths.shortest.get(step.at) is some(some(_))
    and (is_refusal(questions, step)
      or (is_exposed(arrivals, step.at) and not is_named_yes(questions, named, step)))
}

pub spec fn are_real(
  questions: [Question],
  paths: Paths,
  named: [Text],
  arrivals: [Step?],
) -> Bool {
  arrivals.size == questions.size + 1 and every to in 0..arrivals.size {
    if arrivals[to] is some(step) {
      exposes(questions, paths, named, arrivals, step) and step.destination(questions) == to
    }
  }
}

spec fn is_settled(
  questions: [Question],
  paths: Paths,
  named: [Text],
  arrivals: [Step?],
  step: Step,
) -> Bool {
  not exposes(questions, paths, named, arrivals, step)
    or is_exposed(arrivals, step.destination(questions))
}

// Follows the arrivals back from `to`, as far as a refusal or the start.
fn trace_back(
  questions: [Question],
  paths: Paths,
  named: [Text],
  arrivals: [Step?],
  to: Size,
) -> Route {
  proved require paths.are_of(questions) and are_real(questions, paths, named, arrivals)
  proved require is_exposed(arrivals, to)
  claim leads_to(questions, result, to) and not has_consent(questions, named, result)

  var route = Route(), from = to, way_back = List<Step>()
  while arrivals[from] is some(step) {
    invariant is_exposed(arrivals, from) and route.is_empty()
    invariant leads_back(questions, named, way_back, to, from)

    way_back.push(step)
    from = step.at
    content = questions[from].content
    if content.refuses_consent(content.answers[step.answer]) {
      route = (paths.shortest[from] else panic("each arrival can be reached")).route
      break
    }
  }

  for i, step in reverse way_back {
    invariant leads_to(questions, route, if i == 0 { to } else { way_back[i - 1].at })
    invariant i == way_back.size or not has_consent(questions, named, route)

    route.push(step)
  }

  route
}

// These steps go from the position `from` to `to`, with the last first, and none is a named yes.
spec fn leads_back(
  questions: [Question],
  named: [Text],
  steps: [Step],
  to: Size,
  from: Size,
) -> Bool {
  from == (steps.last()?.at else to) and every i, step in steps {
    step.is_in(questions)
      and not is_named_yes(questions, named, step)
      and step.destination(questions) == if i == 0 { to } else { steps[i - 1].at }
  }
}

proof fn none_is_missed(
  questions: [Question],
  paths: Paths,
  named: [Text],
  arrivals: [Step?],
  goal: Size,
  route: Route,
  to: Size,
) {
  require paths.are_of(questions)
  require every step: Step {
    if step.at < goal { is_settled(questions, paths, named, arrivals, step) }
  }

  require to <= goal and leads_to(questions, route, to) and not has_consent(questions, named, route)
  claim is_exposed(arrivals, to)

  if route.last() is some(last) and not is_refusal(questions, last) {
    none_is_missed(questions, paths, named, arrivals, goal, route[..route.size - 1], last.at)
  }
}

// The harm, from the family's side. If the check passes, then whoever is asked a sensitive question
// has said yes, earlier in that interview, to a consent that it names, and has refused none since.
pub proof fn nobody_is_asked_unwillingly(questions: [Question], route: Route, to: Size) {
  require is_always_asked(questions) and leads_to(questions, route, to)
  require to < questions.size and questions[to].content.kind is :sensitive
  claim any yes in 0..route.size {
    is_yes(questions, route[yes])
      and questions[to].content.consents.has(questions[route[yes].at].id)
      and every later in yes + 1..route.size {
        if asks_consent(questions, route[later]) { is_yes(questions, route[later]) }
      }
  }

  consent_comes_from_a_yes(questions, questions[to].content.consents, route)
}

proof fn consent_comes_from_a_yes(questions: [Question], named: [Text], route: [Step]) {
  require has_consent(questions, named, route)
  claim any yes in 0..route.size {
    is_named_yes(questions, named, route[yes])
      and every later in yes + 1..route.size { not is_refusal(questions, route[later]) }
  }

  if route.last() is some(last) and not is_named_yes(questions, named, last) {
    consent_comes_from_a_yes(questions, named, route[..route.size - 1])
  }
}
