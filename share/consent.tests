import ./model { all_interviews, form_of, Sketch }

// Plays one interview, and returns the steps before each sensitive question that it asks without
// consent, with that question's position.
pub fn violations(questions: [Question], route: Route) -> List<(Route, Size)> {
  var found = List<(Route, Size)>(), agreed_to = List<Text>()
  for i, step in route {
    content = questions[step.at].content
    if content.kind is :sensitive and not content.consents.any(id => agreed_to.has(id)) {
      found.push((route[..i], step.at))
    }

    if content.kind is not :consent { continue }
    if content.answers[step.answer].gives_consent {
      agreed_to.push(questions[step.at].id)
    } else {
      agreed_to.clear()
    }
  }

  found
}

test "the bypasses are those found by playing every interview" (sketches: List<Sketch>) {
  questions = form_of(sketches)
  expected = all_interviews(questions).flat_map(route => violations(questions, route))
  expect is_always_asked(questions) == expected.is_empty()
  for at, found in bypasses(questions) {
    expect match found {
      some(route) => expected.has((route, at))
      none => expected.all(((_, to)) => to != at)
    }
  }
}

// A form of yes-or-no questions, each with its kind and where a "no" goes.
fn form(rows: [(question.Kind, model.Jump)]) -> List<Question> {
  form_of(rows.map(((kind, no)) => Sketch {
    kind,
    seconds: 20,
    exits: [(:next, true), (no, false), (no, false)],
  }))
}

expect is_always_asked(form([]))
expect is_always_asked(form([(:consent, :end), (:sensitive, :next)]))
expect not is_always_asked(form([(:sensitive, :next), (:consent, :end)]))

test "a refusal that goes on to the sensitive question is a bypass" {
  expect not is_always_asked(form([(:consent, :next), (:sensitive, :next)]))
}

test "a skip over the consent question is a bypass" {
  expect bypasses(form([(:ordinary, :to(2)), (:consent, :end), (:sensitive, :next)]))
    == [none, none, some([Step { at: 0, answer: 1 }])]
}

test "a later refusal takes back an earlier yes" {
  expect not is_always_asked(form([(:consent, :end), (:consent, :next), (:sensitive, :next)]))
}
