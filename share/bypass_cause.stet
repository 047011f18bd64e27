// Finds the answer that has to be mended to close a bypass.
import ./interview { Step }
import ./question { covering, Question }

// The last answer on the route that refuses any consent, or skips over one that covers the question
// at `to`. It's none if no consent covers that question, since no answer could then help.
pub fn answer_to_mend(questions: [Question], route: [Step], to: Size) -> Step? {
  consents = covering(questions, to)
  if consents.is_empty() { return none }
  copy route.last_where(step => {
    (content, next) = (questions[step.at].content, step.destination(questions))
    (content.kind is :consent and not content.answers[step.answer].gives_consent)
      or consents.any(at => step.at < at < next)
  })
}
