import ./consent { violations }
import ./model { all_interviews, form_of, Sketch }

test "a rehearsal warns just where playing the interview finds no consent" (
  sketches: List<Sketch>,
) {
  questions = form_of(sketches[..min(sketches.size, 5)])
  for route in all_interviews(questions) {
    picks = route.map(step => Pick { question_id: questions[step.at].id, answer_id: step.answer })
    expect replay(questions, picks).route == route
    warned = List
      .filled_by(route.size, count => replay(questions, picks[..count]))
      .filter(it => it.is_bypass)
    expect warned.map(it => (copy it.route, it.at)) == violations(questions, route)
  }
}
