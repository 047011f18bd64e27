// Stops a release or a decision if someone else has made a change that the person hasn't been told
// of. A page can't tell whose change has reached it, so it says which lines of the form's history
// they haven't been warned about, and the history says whose those are.
import calls
import json { Json }
import server/backend { User }
import ./state { Event, State }

// The lines of a form's history whose ids are above `after`, up to and including any `through`.
pub data Span { after: Text, through: Text? = none }

pub Span is Json

pub fn Span.has(self, line_id: Str) -> Bool {
  line_id > @after and (@through is not some(last) or line_id <= last)
}

// These words and their code are those of `calls.deciding_on`, so either stop looks the same.
const warning =
  "That wasn't saved, because this has changed since you opened it. Please check it and try again."

// `question_id` is that of the question that's being decided on, or none for a release.
pub fn check_told(db: State, user: User, form_id: Str, question_id: Text?, untold: [Span]) {
  claim succeeds == every line_id: Text {
    if db.history.row((form_id, line_id)) is some(event) and untold.any(it => it.has(line_id)) {
      not is_news(event, user.id, question_id)
    }
  }

  earliest = untold.map(span => copy span.after).min() else return
  for row in db.history.all().under(form_id).after((form_id, earliest)) {
    invariant every line_id: Text {
      if db.history.row((form_id, line_id)) is some(event) and untold.any(it => it.has(line_id)) {
        _rest.rows_left().has((form_id, line_id)) or not is_news(event, user.id, question_id)
      }
    }

    (_, id) = row.key()
    if untold.any(it => it.has(id)) and row.read(event => is_news(event, user.id, question_id)) {
      fail calls.invalid(warning).with_code("changed_elsewhere")
    }
  }
}

// Adding a question or moving it doesn't change it, though both change the form.
fn is_news(event: Event, person_id: Str, question_id: Text?) -> Bool {
  if event.person_id == person_id { return false }
  id = question_id else return true
  event.question?.id == id and event.act is not :added | :moved
}
