// Tells an author what their question will do to the whole interview, before they save it.
import icons { Icon }
import ../../share/findings { Findings }
import ../../share/question { position_of, Question }
import ./figures { TimeBar }
import ./words { number, numbers, time_text }

// `proposed` is the form with the author's change in it, or none while their fields aren't valid.
pub view Preview(saved: [Question], proposed: List<Question>?, target_minutes: Int) {
  live was = Findings(saved)

  <div class="card stack preview">
    <h2><Icon name={icons.route}/>"If you save this"</h2>
    if proposed is some(questions) {
      <Effects saved={saved} was={@was} questions={questions} target_minutes={target_minutes}/>
    } else {
      <p class="muted">"Fill in the question to see what it does to the interview."</p>
    }
  </div>
}

view Effects(saved: [Question], was: Findings, questions: [Question], target_minutes: Int) {
  live found = Findings(questions)
  live seconds = @found.longest.seconds
  live exposed = only_new(saved, was.culprits(:consent), questions, @found.culprits(:consent))
  live cut_off = only_new(saved, was.unreachable, questions, @found.unreachable)

  <p>
    if @seconds == was.longest.seconds {
      "The longest interview stays at {time_text(@seconds)}."
    } else {
      "The longest interview goes from {time_text(was.longest.seconds)} to {time_text(@seconds)}."
    }
    if @seconds > target_minutes * 60 { " That's over the {target_minutes} min target." }
  </p>
  <TimeBar seconds={@seconds} target_minutes={target_minutes}/>
  if not @exposed.is_empty() {
    <p class="alert danger">
      "{numbers(@exposed)} could be asked without consent, which stops a release."
      for at in @exposed if questions[at].content.names_no_consent() {
        " {number(at)} names no consent."
      }
    </p>
  } else if @found.bypasses.is_empty() and not was.bypasses.is_empty() {
    <p class="alert success">"No route will bypass consent any more."</p>
  }
  if not @cut_off.is_empty() {
    <p class="alert warning">"{numbers(@cut_off)} would never be asked."</p>
  }
}

// Keeps the positions whose questions didn't already have the problem. It goes by their ids, since
// a new question renumbers those after it.
fn only_new(saved: [Question], had: [Size], questions: [Question], have: [Size]) -> List<Size> {
  have.filter(
    at => not (position_of(saved, questions[at].id) is some(earlier) and had.has(earlier))
  )
}
