import ./model { all_interviews, form_of, Sketch }

test "the longest and the shortest are those among every interview" (sketches: List<Sketch>) {
  questions = form_of(sketches)
  interviews = all_interviews(questions)
  times = interviews.map(route => route.sum(step => Int(questions[step.at].content.seconds)))
  for (goal, expected) in [(Goal.longest, times.max()), (Goal.shortest, times.min())] {
    found = copy best_routes(questions, goal)[questions.size] else panic("every interview ends")
    expect found.seconds == expected and interviews.has(found.route)
  }
}

test "a question has a route just if some interview asks it" (sketches: List<Sketch>) {
  questions = form_of(sketches)
  (interviews, best) = (all_interviews(questions), best_routes(questions, :longest))
  for at in 0..questions.size {
    expect (best[at] is not none) == interviews.any(route => route.any(step => step.at == at))
  }
}
