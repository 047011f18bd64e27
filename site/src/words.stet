// How the screens write numbers, times and skips.
import ../../share/interview { destination, Step }
import ../../share/question { can_follow, covering, position_of, Question, Skip }

// A question goes by its place in the form, so its number changes as others are added.
pub fn number(at: Size) -> Text { "Q{at + 1}" }

pub fn numbers(positions: [Size]) -> Text { positions.map(number).join(", ") }

// Keeps a question short enough for a line in a list of choices.
pub fn shortened(wording: Str) -> Text {
  if wording.size <= 70 { wording } else { "{wording.first_bytes(66).trim()}…" }
}

pub fn time_text(seconds: Int) -> Text {
  match (seconds / 60, seconds % 60) {
    (0, rest) => "{rest} s"
    (minutes, 0) => "{minutes} min"
    (minutes, rest) => "{minutes} min {rest} s"
  }
}

// Returns none for an answer that just goes on to the next question.
pub fn skip_text(questions: [Question], from: Size, skip: Skip) -> Text? {
  require from < questions.size

  // An interviewer follows the paper copy, so it has to send them where the consent check went.
  spec to = destination(questions, from, skip)
  claim if can_follow(questions, from, skip) {
    match result {
      none => to == from + 1
      some(text) => text
        == if to == questions.size { "End the interview" } else { "Go to Q{to + 1}" }
    }
  }

  // An earlier wording may skip to a question that has since moved up, which still has a number.
  claim if skip is :to(id) and not can_follow(questions, from, skip) {
    if questions.any(one => one.id == id) {
      any at, one in questions { one.id == id and result == "Go to Q{at + 1}" }
    } else {
      result == "Skips to a removed question"
    }
  }

  match skip {
    :next => none
    :end => "End the interview"
    :to(id) if position_of(questions, id) is some(target) => "Go to {number(target)}"
    :to(_) => "Skips to a removed question"
  }
}

// Tells which consent the sensitive question at `at` needs, or else why none would do.
pub fn needs_text(questions: [Question], at: Size) -> Text {
  if questions[at].content.names_no_consent() { return "Names no consent" }
  consents = covering(questions, at)
  if consents.is_empty() { return "The consents that it names no longer cover it" }
  "Needs a yes to {consents.map(number).join(" or ")}"
}

// Tells a consent that the question at `at` names, and says why if it doesn't cover that question.
pub fn consent_text(questions: [Question], at: Size, id: Str) -> Text {
  found = position_of(questions, id) else return "A removed question (covers nothing)"
  content = questions[found].content
  fault = if content.kind is not :consent {
    " (covers nothing: it's no longer a consent question)"
  } else if found >= at {
    " (covers nothing: it comes later)"
  } else {
    ""
  }

  "{number(found)}: {content.wording}{fault}"
}

// Tells a route by the answers that decide it, and leaves out the questions that don't branch.
pub fn route_text(questions: [Question], route: [Step], to: Size) -> Text {
  choices = route.filter(step => is_decisive(questions, step.at)).map(step => {
    "{number(step.at)} “{questions[step.at].content.answers[step.answer].label}” → "
  })

  if choices.is_empty() {
    return "Every interview gets to {number(to)} before consent is asked."
  }

  "{choices.join("")}{number(to)}"
}

fn is_decisive(questions: [Question], at: Size) -> Bool {
  content = questions[at].content
  content.kind is :consent or content.answers.any(answer => answer.skip != content.answers[0].skip)
}

expect time_text(0) == "0 s" and time_text(120) == "2 min" and time_text(3_605) == "60 min 5 s"
