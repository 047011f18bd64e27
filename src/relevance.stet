// Turns a form's skips into what a tablet has instead: a condition on each question.
import ../share/interview { destination }
import ../share/question { Column, Question }

// It holds if the question with this name has the answer with this code.
pub data Comparison { column: Column, code: Int }

pub type Relevance = always | any_of(List<Comparison>)

// A question is shown after any answer that leads straight to it. The rest of the route needn't be
// tested, since a tablet reads a hidden question's answer as empty.
pub fn of_each(questions: [Question]) -> List<Relevance> {
  var ways_in = List<List<Comparison>>.filled(questions.size + 1, [])
  for at, one in questions {
    for answer in one.content.answers {
      to = destination(questions, at, answer.skip)
      ways_in[to].push(Comparison { column: one.content.column, code: answer.code })
    }
  }

  List<Relevance>.filled_by(questions.size, at => if at == 0 { :always } else { :any_of(ways_in[at]) })
}
