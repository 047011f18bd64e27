import ./consent { violations }
import ./model { all_interviews, form_of, Sketch }

test "the steps are those of every bypass, from its last refusal on" (sketches: List<Sketch>) {
  questions = form_of(sketches)
  var expected = Set<Step>()
  for (route, _) in all_interviews(questions).flat_map(route => violations(questions, route)) {
    refusal = route.find_last_where(step => {
      content = questions[step.at].content
      content.kind is :consent and not content.answers[step.answer].gives_consent
    })

    for step in route[(refusal else 0)..] { expected.add(step) }
  }

  expect Set.of(steps_past_consent(questions)) == expected
}
