// The stop before a sign-off, which is a release or an officer's decision. If the form or the
// question has changed, the first press fails with the code "changed_elsewhere", and the next goes
// through. A press has to pass two checks, and each catches something that the other doesn't.
//
// `Seen` asks whether the value is the one that was shown: the form's revision, or the question.
// The mutation compares it with what's saved, and on the page, `calls.deciding_on` holds a press
// back if it changed while it was shown.
// - Only this catches the person's own change from another tab, and a caller that's out of date
//   but sends no `untold`, such as a script.
// - It forgives a change that reached the page along with a save or a sign-in, or more than ten
//   minutes before another decision. Nor does it see one that brought the button that's pressed,
//   or remember a question's once the officer has looked at another screen.
//
// `untold` asks whether someone else has made a change that the person hasn't been warned of. A
// page can't tell whose change has reached it, so it sends the parts of the history since they
// opened the form or were last stopped, and `check_untold` looks up whose lines are there. For a
// decision, those are just the parts from while the queue was open.
// - Only this catches what `Seen` forgives, however and whenever the change reached the page.
// - It lets the person's own lines through, whichever tab they came from.
//
// The page's half is in site/src/sign_off.stet. Discard, Remove and Hand over have only `Seen`.
import calls
import json { Json }
import server/backend { User }
import ./state { Event, State }

// The lines of a form's history whose ids are above `after`, up to and including any `through`.
pub data Span { after: Text, through: Text? = none }

pub Span is Json

pub fn Span.has(self, line_id: Str) -> Bool {
  line_id > @after and (@through is not some(last) or line_id <= last)
}

// These words and their code are those of `calls.deciding_on`, so either stop looks the same.
const warning =
  "That wasn't saved, because this has changed since you opened it. Please check it and try again."

// `question_id` is that of the question that's being decided on, or none for a release.
pub fn check_untold(db: State, user: User, form_id: Str, question_id: Text?, untold: [Span]) {
  claim succeeds == every line_id: Text {
    if db.history.row((form_id, line_id)) is some(event) and untold.any(it => it.has(line_id)) {
      not is_news(event, user.id, question_id)
    }
  }

  earliest = untold.map(span => copy span.after).min() else return
  for row in db.history.all().under(form_id).after((form_id, earliest)) {
    invariant every line_id: Text {
      if db.history.row((form_id, line_id)) is some(event) and untold.any(it => it.has(line_id)) {
        _rest.rows_left().has((form_id, line_id)) or not is_news(event, user.id, question_id)
      }
    }

    (_, id) = row.key()
    if untold.any(it => it.has(id)) and row.read(event => is_news(event, user.id, question_id)) {
      fail calls.invalid(warning).with_code("changed_elsewhere")
    }
  }
}

// Adding a question or moving it doesn't change it, though both change the form.
fn is_news(event: Event, person_id: Str, question_id: Text?) -> Bool {
  if event.person_id == person_id { return false }
  id = question_id else return true
  event.question?.id == id and event.act is not :added | :moved
}
