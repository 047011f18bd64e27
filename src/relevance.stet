// Turns a form's skips into what a tablet has instead: a condition on each question.
import ../share/interview { destination, leads_to, Route, Step }
import ../share/question { Column, Question }
import ./column_rules { are_told_apart }

// It holds if the question with this name has the answer with this code.
pub data Comparison { column: Column, code: Int }

pub type Relevance = always | any_of(List<Comparison>)

// A question is shown after any answer that leads straight to it. The rest of the route needn't be
// tested, since a tablet reads a hidden question's answer as empty.
pub fn of_each(questions: [Question]) -> List<Relevance> {
  claim are_of(questions, result)

  steps = steps_to_each(questions)
  List<Relevance>.filled_by(questions.size, at => {
    if at == 0 { return :always }
    :any_of(steps[at].map(step => {
      content = questions[step.at].content
      Comparison { column: content.column, code: content.answers[step.answer].code }
    }))
  })
}

fn steps_to_each(questions: [Question]) -> List<List<Step>> {
  claim result.size == questions.size + 1
  claim every to, steps in result {
    every step: Step {
      steps.has(step) == (step.is_in(questions) and step.destination(questions) == to)
    }
  }

  var found = List<List<Step>>.filled(questions.size + 1, [])
  for at, one in questions {
    for answer, choice in one.content.answers {
      invariant found.size == questions.size + 1
      invariant every to, steps in found {
        every step: Step {
          steps.has(step)
            == (step.is_in(questions)
              and step.destination(questions) == to
              and (step.at < at or (step.at == at and step.answer < answer)))
        }
      }

      found[destination(questions, at, choice.skip)].push(Step { at, answer })
    }
  }

  found
}

// The first question is always shown. Each other one's comparisons are the answers that lead to it.
pub spec fn are_of(questions: [Question], conditions: [Relevance]) -> Bool {
  conditions.size == questions.size and every to, condition in conditions {
    match condition {
      :always => to == 0
      :any_of(ways) => to > 0 and are_ways_to(questions, ways, to) and every step: Step {
        if step.is_in(questions) and step.destination(questions) == to {
          ways.any(it => stands_for(questions, it, step))
        }
      }
    }
  }
}

spec fn are_ways_to(questions: [Question], ways: [Comparison], to: Size) -> Bool {
  every it in ways {
    any step: Step {
      stands_for(questions, it, step) and step.destination(questions) == to
    }
  }
}

spec fn stands_for(questions: [Question], it: Comparison, step: Step) -> Bool {
  step.is_in(questions)
    and it.column == questions[step.at].content.column
    and it.code == questions[step.at].content.answers[step.answer].code
}

// What a tablet holds for one question: whether it's shown, and the index of the answer that was
// last picked, which stays while it's hidden.
pub data Field { is_shown: Bool, picked: Size? }

// How a tablet is taken to work. It knows questions only by name, and answers only by code.
spec fn holds(questions: [Question], fields: [Field], condition: Relevance) -> Bool {
  :any_of(comparisons) = condition else return true
  any it in comparisons {
    any step: Step {
      stands_for(questions, it, step) and is_picked(fields, step) and fields[step.at].is_shown
    }
  }
}

spec fn is_picked(fields: [Field], step: Step) -> Bool {
  step.at < fields.size and fields[step.at].picked == step.answer
}

pub spec fn obeys(questions: [Question], fields: [Field], conditions: [Relevance]) -> Bool {
  fields.size == conditions.size
    and every at, field in fields { field.is_shown == holds(questions, fields, conditions[at]) }
}

// The family has given each answer on this route, and on paper it would bring them to `to`.
pub spec fn is_taken(questions: [Question], fields: [Field], route: [Step], to: Size) -> Bool {
  leads_to(questions, route, to) and every step in route { is_picked(fields, step) }
}

// Whatever a family has answered, changed or left out, a tablet shows just the questions that the
// form's own skips lead them to.
pub proof fn asks_what_the_form_does(questions: [Question], fields: [Field], at: Size) {
  require are_told_apart(questions) and obeys(questions, fields, of_each(questions))
  require at < questions.size
  claim fields[at].is_shown == any route: Route { is_taken(questions, fields, route, at) }

  prove every to in 0..questions.size { follows_a_step(questions, fields, to) } by {
    names_and_codes_find_the_step(questions, of_each(questions), fields, to)
  }

  shown_are_reached(questions, fields, at)
  prove every route: Route {
    if is_taken(questions, fields, route, at) { fields[at].is_shown }
  } by {
    reached_is_shown(questions, fields, route, at)
  }
}

spec fn comes_by(questions: [Question], fields: [Field], step: Step, to: Size) -> Bool {
  step.is_in(questions)
    and step.destination(questions) == to
    and is_picked(fields, step)
    and fields[step.at].is_shown
}

spec fn follows_a_step(questions: [Question], fields: [Field], to: Size) -> Bool {
  to < fields.size
    and fields[to].is_shown == (to == 0 or any step: Step { comes_by(questions, fields, step, to) })
}

proof fn names_and_codes_find_the_step(
  questions: [Question],
  conditions: [Relevance],
  fields: [Field],
  to: Size,
) {
  require are_told_apart(questions) and are_of(questions, conditions)
  require to < questions.size and obeys(questions, fields, conditions)
  claim follows_a_step(questions, fields, to)

  if conditions[to] is :any_of(ways) {
    prove every it in ways {
      every step: Step {
        if stands_for(questions, it, step) { step.destination(questions) == to }
      }
    }
  }
}

proof fn reached_is_shown(questions: [Question], fields: [Field], route: [Step], at: Size) {
  require every to in 0..questions.size { follows_a_step(questions, fields, to) }
  require at < questions.size and is_taken(questions, fields, route, at)
  claim fields[at].is_shown

  if route.last() is some(last) {
    reached_is_shown(questions, fields, route[..route.size - 1], last.at)
    prove comes_by(questions, fields, last, at)
  }
}

proof fn shown_are_reached(questions: [Question], fields: [Field], at: Size) {
  require every to in 0..questions.size { follows_a_step(questions, fields, to) }
  require at < questions.size
  claim every to in 0..=at {
    if fields[to].is_shown { is_reached(questions, fields, to) }
  }

  if at == 0 {
    is_a_way(questions, fields, [], at)
  } else {
    shown_are_reached(questions, fields, at - 1)
  }

  prove every last: Step {
    if comes_by(questions, fields, last, at) { is_reached(questions, fields, at) }
  } by {
    goes_one_further(questions, fields, last, at)
  }
}

spec fn is_reached(questions: [Question], fields: [Field], to: Size) -> Bool {
  any route: Route { route.size <= to and is_taken(questions, fields, route, to) }
}

proof fn goes_one_further(questions: [Question], fields: [Field], last: Step, to: Size) {
  require comes_by(questions, fields, last, to)
  claim if is_reached(questions, fields, last.at) { is_reached(questions, fields, to) }

  prove every route: Route {
    if route.size <= last.at and is_taken(questions, fields, route, last.at) {
      is_reached(questions, fields, to)
    }
  } by {
    is_a_way(questions, fields, route + [last], to)
  }
}

proof fn is_a_way(questions: [Question], fields: [Field], route: [Step], to: Size) {
  require route.size <= to <= questions.size and is_taken(questions, fields, route, to)
  claim is_reached(questions, fields, to)
}
