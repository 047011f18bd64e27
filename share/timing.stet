// Finds the longest or the shortest route to every question. Skips only go forward, so one pass
// down the form does it, however many routes there are.
import ./interview { duration, leads_to, Route, Step }
import ./question { Question }

pub type Goal = longest | shortest
pub data Timed { route: Route, seconds: Int }

fn Goal.prefers(self, seconds: Int, other: Int) -> Bool {
  if self is :longest { seconds > other } else { seconds < other }
}

pub fn Timed.followed_by(self, step: Step, seconds: Int) -> Timed {
  Timed { route: @route + [step], seconds: @seconds + seconds }
}

// Returns the best route to each position, including the end, or none if there's no route there.
pub fn best_routes(questions: [Question], goal: Goal) -> List<Timed?> {
  claim result.size == questions.size + 1

  // Every form has a way to its end.
  claim result[questions.size] is not none

  // Each one is a real route, and takes the time that it says.
  claim are_real(questions, result)

  // No route goes where it says that there's none, and no route is better.
  claim every to in 0..result.size {
    every route: Route {
      if leads_to(questions, route, to) {
        result[to] is some(found) and not is_better(goal, duration(questions, route), found.seconds)
      }
    }
  }

  var best = List<Timed?>.filled(questions.size + 1, none)
  best[0] = Timed { route: [], seconds: 0 }
  for at, asked in questions {
    invariant best.size == questions.size + 1 and are_real(questions, best)
    invariant best[0] is some(start) and start.seconds == 0
    invariant any ahead in at..best.size { best[ahead] is not none }
    invariant every step: Step {
      if step.at < at { is_settled(questions, goal, best, step) }
    }

    so_far = copy best[at] else continue
    for answer in 0..asked.content.answers.size {
      invariant best.size == questions.size + 1 and are_real(questions, best)
      invariant best[0] is some(start) and start.seconds == 0
      invariant best[at] == so_far
      invariant every step: Step {
        if step.at < at or (step.at == at and step.answer < answer) {
          is_settled(questions, goal, best, step)
        }
      }

      step = Step { at, answer }
      to = step.destination(questions)
      if best[to] is some(rival)
          and not goal.prefers(so_far.seconds + asked.content.seconds, rival.seconds) {
        continue
      }

      best[to] = so_far.followed_by(step, asked.content.seconds)
    }
  }

  prove every to in 0..best.size {
    every route: Route {
      if leads_to(questions, route, to) {
        best[to] is some(found) and not is_better(goal, duration(questions, route), found.seconds)
      }
    }
  } by {
    none_is_better(questions, goal, best, route, to)
  }

  best
}

pub spec fn are_real(questions: [Question], best: [Timed?]) -> Bool {
  every to in 0..best.size {
    if best[to] is some(found) {
      leads_to(questions, found.route, to) and found.seconds == duration(questions, found.route)
    }
  }
}

// Taking this step wouldn't improve on the route that's known to where it leads.
spec fn is_settled(questions: [Question], goal: Goal, best: [Timed?], step: Step) -> Bool {
  if best.size == questions.size + 1 and step.is_in(questions) and best[step.at] is some(from) {
    best[step.destination(questions)] is some(to)
      and not is_better(goal, from.seconds + questions[step.at].content.seconds, to.seconds)
  } else {
    true
  }
}

pub spec fn is_better(goal: Goal, seconds: Int, other: Int) -> Bool {
  if goal is :longest { seconds > other } else { seconds < other }
}

proof fn none_is_better(questions: [Question], goal: Goal, best: [Timed?], route: [Step], to: Int) {
  require best.size == questions.size + 1 and best[0] is some(start) and start.seconds == 0
  require every step: Step { is_settled(questions, goal, best, step) }
  require leads_to(questions, route, to)
  claim 0 <= to < best.size
    and best[to] is some(found)
    and not is_better(goal, duration(questions, route), found.seconds)

  if route.last() is some(last) {
    none_is_better(questions, goal, best, route[..route.size - 1], last.at)
  }
}
