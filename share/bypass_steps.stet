// Finds every way past consent at once, for the diagram. consent.stet gives one example for each
// question, but mending that one may leave another.
import ./consent { has_consent, is_bypass, is_exposed, is_named_yes, is_refusal, Paths }
import ./interview { leads_to, Route, Step }
import ./question { Question }

// Returns each step that's taken without consent on the way to a sensitive question. Such a stretch
// begins at the first question, or at a refusal.
pub fn steps_past_consent(questions: [Question]) -> List<Step> {
  // Every bypass is drawn, from its last refusal on.
  claim every to in 0..questions.size {
    every route: Route {
      if is_bypass(questions, route, to) { is_drawn(questions, route, result) }
    }
  }

  paths = Paths(questions)
  var steps = Set<Step>()
  for goal, one in questions {
    invariant every to in 0..goal {
      every route: Route {
        if is_bypass(questions, route, to) { is_drawn(questions, route, steps.keys()) }
      }
    }

    if one.content.kind is not :sensitive { continue }
    found = steps_to(questions, paths, goal)
    spec earlier = steps.keys()
    for i, step in found {
      invariant every kept in earlier { steps.has(kept) }
      invariant every kept in found[..i] { steps.has(kept) }

      steps.add(step)
    }
  }

  steps.keys()
}

// The same, for the one sensitive question at `goal`.
fn steps_to(questions: [Question], paths: Paths, goal: Size) -> List<Step> {
  proved require paths.are_of(questions) and goal < questions.size
  claim every route: Route {
    if is_bypass(questions, route, goal) { is_drawn(questions, route, result) }
  }

  named = questions[goal].content.consents
  arrivals = consent.arrivals_without_consent(questions, paths, named, goal)
  if not is_exposed(arrivals, goal) { return [] }

  // Whether the goal can follow each position with no refusal, and no yes that it names, on the
  // way.
  var is_risky = List.filled(questions.size + 1, false), steps = List<Step>()
  is_risky[goal] = true
  for at in reverse 0..goal {
    invariant is_risky.size == questions.size + 1 and is_risky[goal]
    invariant every step: Step {
      if at <= step.at < goal {
        is_settled(questions, paths, named, arrivals, is_risky, steps, step)
      }
    }

    asked = questions[at]
    is_named = asked.content.kind is :consent and named.has(asked.id)
    for answer, to in paths.destinations[at] {
      invariant is_risky.size == questions.size + 1 and is_risky[goal]
      invariant every step: Step {
        if at < step.at < goal or (step.at == at and step.answer < answer) {
          is_settled(questions, paths, named, arrivals, is_risky, steps, step)
        }
      }

      if not is_risky[to] { continue }
      if asked.content.refuses_consent(asked.content.answers[answer]) {
        if paths.shortest[at] is not none { steps.push(Step { at, answer }) }
      } else if not is_named {
        is_risky[at] = true
        if is_exposed(arrivals, at) { steps.push(Step { at, answer }) }
      }
    }
  }

  prove every route: Route {
    if is_bypass(questions, route, goal) { is_drawn(questions, route, steps) }
  } by {
    none_is_missed(questions, paths, named, arrivals, is_risky, steps, goal, route, goal)
  }

  steps
}

// `steps` has the route's last refusal, if any, and each step after that.
spec fn is_drawn(questions: [Question], route: [Step], steps: [Step]) -> Bool {
  every i, step in route {
    steps.has(step) or any later in i + 1..route.size { is_refusal(questions, route[later]) }
  }
}

// If this step leads toward the goal and can be taken without consent, it's listed.
spec fn is_settled(
  questions: [Question],
  paths: Paths,
  named: [Text],
  arrivals: [Step?],
  is_risky: [Bool],
  steps: [Step],
  step: Step,
) -> Bool {
  if not step.is_in(questions) or is_risky.get(step.destination(questions)) != true { return true }
  if is_refusal(questions, step) {
    paths.shortest.get(step.at) is not some(some(_)) or steps.has(step)
  } else {
    is_named_yes(questions, named, step)
      or (is_risky.get(step.at) == true and (not is_exposed(arrivals, step.at) or steps.has(step)))
  }
}

proof fn none_is_missed(
  questions: [Question],
  paths: Paths,
  named: [Text],
  arrivals: [Step?],
  is_risky: [Bool],
  steps: [Step],
  goal: Size,
  route: Route,
  to: Size,
) {
  require paths.are_of(questions)
  require every at in 0..=goal {
    every other: Route {
      if leads_to(questions, other, at) and not has_consent(questions, named, other) {
        is_exposed(arrivals, at)
      }
    }
  }

  require every step: Step {
    if step.at < goal {
      is_settled(questions, paths, named, arrivals, is_risky, steps, step)
    }
  }

  require to <= goal
    and leads_to(questions, route, to)
    and not has_consent(questions, named, route)
    and is_risky.get(to) == true
  claim is_drawn(questions, route, steps)

  if route.last() is some(last) and not is_refusal(questions, last) {
    earlier = route[..route.size - 1]
    none_is_missed(questions, paths, named, arrivals, is_risky, steps, goal, earlier, last.at)
  }
}
