// What removing a question does to the skips that led to it. The server does it by this, and the
// page tells of it beforehand.
import ./question { Content, Question, Skip }

// A question whose skips are carried, and where they then lead.
pub data Carry { question_id: Text, to: Skip }

// What the remover agrees to. It goes by id, so a question that's added elsewhere doesn't change
// it.
pub fn carries(questions: [Question], at: Size) -> List<Carry> {
  carried(questions, at)
    .map(from => Carry { question_id: questions[from].id, to: new_skip(questions, at) })
}

// The positions of the questions whose skips are carried if the one at `at` is removed.
pub fn carried(questions: [Question], at: Size) -> List<Size> {
  require at < questions.size

  List<Size>.filled_by(at, from => from).filter(from => is_carried(questions[from], questions[at]))
}

// Carrying is an edit, so it's only done to a question that the remover could save themselves. An
// old one may have two answers the same.
fn is_carried(one: Question, removed: Question) -> Bool {
  skips_to(one, removed.id)
    and one.author_id == removed.author_id
    and one.content.has_distinct_answers()
}

pub fn skips_to(one: Question, id: Str) -> Bool {
  one.content.answers.any(answer => answer.skip == :to(id))
}

// This is never `:next`, which wouldn't stay with its question if that moved.
pub fn new_skip(questions: [Question], at: Size) -> Skip {
  if questions.get(at + 1) is some(following) { :to(following.id) } else { :end }
}

pub fn redirected(take content: Content, removed_id: Str, to: Skip) -> Content {
  for i in 0..content.answers.size {
    if content.answers[i].skip == :to(removed_id) { content.answers[i].skip = to }
  }

  content
}
