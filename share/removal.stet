// What removing a question does to the skips that led to it. The server does it by this, and the
// page tells of it beforehand.
import ./question { Answer, can_follow, Content, Question, Skip }

// Takes out the question at `at`, and returns it. `was_sent_back` is whether its author has been.
pub fn remove(edit questions: List<Question>, at: Size, was_sent_back: Bool) -> Question {
  require at < questions.size
  claim result == (old questions)[at] and is_removal(old questions, at, questions)

  // Whatever it changes counts as an edit.
  claim every i in 0..at {
    questions[i] == (old questions)[i]
      or questions[i] == (old questions)[i].edited(questions[i].content, was_sent_back)
  }

  to = new_skip(questions, at)
  removed = questions.remove(at)
  for from in 0..at {
    if is_carried(questions[from], removed) {
      content = redirected(questions[from].content, removed.id, to)
      questions[from] = questions[from].edited(content, was_sent_back)
    }
  }

  removed
}

// The question at `at` has gone. Its author's skips to it lead to the one that followed it, or end
// the interview, and no other answer has changed.
pub spec fn is_removal(was: [Question], at: Size, now: [Question]) -> Bool {
  at < was.size
    and now.size == was.size - 1
    and (every i in at..now.size { now[i] == was[i + 1] })
    and every i in 0..at {
      follows_on(
        was[i],
        was[at],
        if at + 1 == was.size { :end } else { :to(was[at + 1].id) },
        now[i],
      )
    }
}

spec fn follows_on(was: Question, removed: Question, to: Skip, now: Question) -> Bool {
  if has_to_be_carried(was, removed) {
    now.id == was.id
      and now.author_id == was.author_id
      and is_redirected(was.content, removed.id, to, now.content)
  } else {
    now == was
  }
}

spec fn has_to_be_carried(one: Question, removed: Question) -> Bool {
  one.author_id == removed.author_id
    and one.content.has_distinct_answers()
    and any answer in one.content.answers { answer.skip == :to(removed.id) }
}

spec fn is_redirected(was: Content, removed_id: Str, to: Skip, now: Content) -> Bool {
  Content { ..now, answers: was.answers } == was
    and now.answers.size == was.answers.size
    and every i, answer in was.answers {
      now.answers[i]
        == if answer.skip == :to(removed_id) { Answer { ..answer, skip: to } } else { answer }
    }
}

// Whatever skip a removal changes can be followed, so it never sends an interview back or nowhere.
pub proof fn carries_only_forward(was: [Question], at: Size, now: [Question]) {
  require is_removal(was, at, now)
  require every i, one in was {
    every j, other in was { i == j or one.id != other.id }
  }

  claim every from in 0..at {
    every i, answer in now[from].content.answers {
      answer.skip == was[from].content.answers[i].skip or can_follow(now, from, answer.skip)
    }
  }
}

// A question whose skips are carried, and where they then lead.
pub data Carry { question_id: Text, to: Skip }

// What the remover agrees to. It goes by id, so a question that's added elsewhere doesn't change
// it.
pub fn carries(questions: [Question], at: Size) -> List<Carry> {
  carried(questions, at)
    .map(from => Carry { question_id: questions[from].id, to: new_skip(questions, at) })
}

// The positions of the questions whose skips are carried if the one at `at` is removed.
pub fn carried(questions: [Question], at: Size) -> List<Size> {
  require at < questions.size

  // The confirmation and the history go by these, so they have to be the ones that are changed.
  claim every from: Size {
    result.has(from) == (from < at and has_to_be_carried(questions[from], questions[at]))
  }

  List<Size>.filled_by(at, from => from).filter(from => is_carried(questions[from], questions[at]))
}

// Carrying is an edit, so it's only done to a question that the remover could save themselves. An
// old one may have two answers the same.
fn is_carried(one: Question, removed: Question) -> Bool {
  skips_to(one, removed.id)
    and one.author_id == removed.author_id
    and one.content.has_distinct_answers()
}

pub fn skips_to(one: Question, id: Str) -> Bool {
  one.content.answers.any(answer => answer.skip == :to(id))
}

// This is never `:next`, which wouldn't stay with its question if that moved.
fn new_skip(questions: [Question], at: Size) -> Skip {
  if questions.get(at + 1) is some(following) { :to(following.id) } else { :end }
}

fn redirected(take content: Content, removed_id: Str, to: Skip) -> Content {
  claim is_redirected(old content, removed_id, to, result)

  for i in 0..content.answers.size {
    if content.answers[i].skip == :to(removed_id) { content.answers[i].skip = to }
  }

  content
}
