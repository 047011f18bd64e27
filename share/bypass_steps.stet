// Finds every way past consent at once, for the diagram. consent.stet gives one example for each
// question, but mending that one may leave another.
import ./consent
import ./interview { Step }
import ./question { Question }
import ./timing

// Returns each step that's taken without consent on the way to a sensitive question. Such a stretch
// begins at the first question, or at a refusal.
pub fn steps_past_consent(questions: [Question]) -> List<Step> {
  exposed = consent.routes_without_consent(questions)
  reached = timing.best_routes(questions, :shortest)

  // Whether a sensitive question can come at or after each position, before consent is asked again.
  var is_risky = List.filled(questions.size + 1, false), steps = List<Step>()
  for at, one in reverse questions {
    is_consent = one.content.kind is :consent
    is_risky[at] = one.content.kind is :sensitive
    for answer, choice in one.content.answers {
      step = Step { at, answer }
      if not is_risky[step.destination(questions)] { continue }
      if is_consent {
        if reached[at] is not none and not choice.gives_consent { steps.push(step) }
      } else {
        is_risky[at] = true
        if exposed[at] is not none { steps.push(step) }
      }
    }
  }

  steps
}
