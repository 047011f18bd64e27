// What an interview is. It starts at the first question, and each answer leads to a later one or to
// the end. A position is a question's index, and the end's is the number of questions.
import ./question { position_of, Question, Skip }

// The answer with the index `answer` is given to the question at the position `at`.
pub data Step { at: Size, answer: Size }

pub type Route = List<Step>

// A skip that can't be followed stops a release. Until it's mended, it goes to the next question.
pub fn destination(questions: [Question], from: Size, skip: Skip) -> Size {
  require from < questions.size
  claim from < result <= questions.size
  claim match skip {
    :next => result == from + 1
    :end => result == questions.size
    :to(id) => if question.can_follow(questions, from, skip) {
      result < questions.size and questions[result].id == id
    } else {
      result == from + 1
    }
  }

  match skip {
    :end => questions.size
    :to(id) if position_of(questions, id) is some(target) and target > from => target
    else => from + 1
  }
}

pub fn Step.is_in(self, questions: [Question]) -> Bool {
  @at < questions.size and @answer < questions[@at].content.answers.size
}

pub fn Step.destination(self, questions: [Question]) -> Size {
  require @is_in(questions)

  destination(questions, @at, questions[@at].content.answers[@answer].skip)
}

// Whether an interview can go this way from the start, and is then at the position `to`. The
// searches use `Step.destination`, so this doesn't, or a slip there would change both.
pub spec fn leads_to(questions: [Question], route: [Step], to: Int) -> Bool {
  last = route.last() else return to == 0
  last.is_in(questions)
    and destination(questions, last.at, questions[last.at].content.answers[last.answer].skip) == to
    and leads_to(questions, route[..route.size - 1], last.at)
}

// How long it takes to ask a route's questions, in seconds.
pub spec fn duration(questions: [Question], route: [Step]) -> Int {
  route.sum(step => if step.at < questions.size {
    Int(questions[step.at].content.seconds)
  } else {
    0
  })
}
