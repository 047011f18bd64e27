// Small generated forms, and a slow way to list every interview that one allows. It shares no code
// with the searches that it checks.
import ./interview { Route, Step }
import ./question { Answer, Answers, Content, Kind, Question, Seconds, Skip }

// A skip may name any question, even an earlier one or one that isn't there.
pub type Jump = next | end | to(Target)
pub type Target = Int where 0 <= it <= 8

// `names` says which questions it names as its consents, whatever their kind and wherever they are.
pub data Sketch {
  kind: Kind,
  seconds: Seconds,
  exits: [(Jump, Bool); 3],
  names: [Bool; 7] = [true; 7],
}

pub fn form_of(sketches: [Sketch]) -> List<Question> {
  List.filled_by(min(sketches.size, 7), at => {
    sketch = sketches[at]
    answers = Answers.of(List.filled_by(3, id => {
      (jump, gives_consent) = sketch.exits[id]
      Answer { id, label: "An answer", gives_consent, skip: skip_of(jump) }
    })) else panic("three answers are allowed")

    content = Content {
      wording: "A question?",
      team: "Health",
      kind: sketch.kind,
      seconds: sketch.seconds,
      answers,
      consents: List.filled_by(7, id => id).filter(id => sketch.names[id]).map(id => "{id}"),
    }

    Question("{at}", "ann", content)
  })
}

fn skip_of(jump: Jump) -> Skip {
  match jump {
    :next => :next
    :end => :end
    :to(target) => :to("{target}")
  }
}

// Every way to go from the position `at` to the end.
pub fn all_interviews(questions: [Question], at: Size = 0) -> List<Route> {
  if at == questions.size { return [[]] }
  var found = List<Route>()
  for answer, choice in questions[at].content.answers {
    next = match choice.skip {
      :end => questions.size
      :next => at + 1
      :to(id) => at + 1 + (questions[at + 1..].find_where(later => later.id == id) else 0)
    }

    for rest in all_interviews(questions, next) { found.push([Step { at, answer }] + rest) }
  }

  found
}
