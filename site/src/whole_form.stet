// A form as its screens hand it to their views.
import ../../share/findings { Findings }
import ../../share/question { Question }
import ../../src/forms { Item, ShownForm }

// `questions` and `items` are in the same order, so a position in `found` is one in both.
pub type WholeForm {
  pub readonly id: Text,
  pub readonly questions: List<Question>,
  pub readonly items: List<Item>,
  pub readonly found: Findings,
  pub readonly was_sent_back: Bool,  // whether this user has had a question sent back in it
}

// This searches every route, so a screen that needs no findings just calls `questions_of`.
pub fn WholeForm.new(shown: ShownForm) -> WholeForm {
  questions = questions_of(shown)
  found = Findings(questions)
  WholeForm {
    id: shown.id,
    questions,
    items: shown.items,
    found,
    was_sent_back: shown.was_sent_back,
  }
}

pub fn questions_of(shown: ShownForm) -> List<Question> {
  shown.items.map(item => copy item.question)
}
