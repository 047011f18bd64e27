import ./consent { violations }
import ./model { all_interviews, form_of, Sketch }

test "the findings are those from playing every interview" (sketches: List<Sketch>) {
  questions = form_of(sketches)
  (found, interviews) = (Findings(questions), all_interviews(questions))
  times = interviews.map(route => route.sum(step => Int(questions[step.at].content.seconds)))
  expect found.longest.seconds == times.max() and found.shortest.seconds == times.min()

  asked = Set.of(interviews.flat_map(route => route.map(step => step.at)))
  exposed = Set.of(interviews.flat_map(route => violations(questions, route).map(((_, to)) => to)))
  positions = List<Size>.filled_by(questions.size, at => at)
  expect found.unreachable == positions.filter(at => not asked.has(at))
  expect found.culprits(:consent) == positions.filter(at => exposed.has(at))
}

test "a condition has culprits just when it isn't met" (sketches: List<Sketch>) {
  questions = form_of(sketches)
  found = Findings(questions)
  for condition in [Condition.consent, Condition.skips, Condition.approvals] {
    expect found.culprits(condition).is_empty() == condition.is_met(questions)
  }
}

test "a team's time counts only the questions on the route, however its name is spelled" {
  var questions = form_of([10, 20, 40, 80].map(seconds => Sketch {
    kind: :ordinary,
    seconds,
    exits: [(:next, true); 3],
  }))

  questions[1].content.team = "Water"
  questions[2].content.team = " health"
  route = [0, 1, 2].map(at => Step { at, answer: 0 })
  expect shares_of(questions, route)
    == [Share { team: "Health", seconds: 50 }, Share { team: "Water", seconds: 20 }]
}

test "a team is one team however its accents were typed" {
  var questions = form_of([Sketch { kind: :ordinary, seconds: 10, exits: [(:next, true); 3] }; 2])
  questions[0].content.team = "Sant\u{e9}"
  questions[1].content.team = "Sante\u{301}"
  route = [0, 1].map(at => Step { at, answer: 0 })
  expect shares_of(questions, route) == [Share { team: "Sant\u{e9}", seconds: 20 }]
}
