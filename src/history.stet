// Who did what to a form, and when.
import fields
import server/backend { User }
import ../share/question { Question }
import ./access
import ./account
import ./state { Act, Event, State }

pub data Entry { key id: Text, at: Moment, person: Text, act: Text, subject: Text, note: Text }

pub Entry is fields.Fields

// The newest is first.
export query list(user: User, db: State, form_id: Text) -> List<Entry> {
  access.history(db, user, form_id).reversed().map(((id, event)) => Entry {
    id,
    at: event.at,
    person: account.name_of(db, event.person_id),
    act: act_text(event.act),
    subject: event.question.map(one => Text(one.content.wording)) else "",
    note: note_on(db, event),
  })
}

// Each question as it stood when an officer last decided on it, in this version or the one before.
export query last_decided(user: User, db: State, form_id: Text) -> List<Question> {
  var latest = Map<Text, Question>()
  if access.form(db, user, form_id).previous_id is some(previous_id) {
    for one in access.form(db, user, previous_id).questions {
      if one.review is :approved(_) { latest[one.id] = one }
    }
  }

  for (_, event) in access.history(db, user, form_id) {
    if event.act is :approved | :sent_back and event.question is some(one) { latest[one.id] = one }
  }

  latest.values()
}

table act_text(act: Act) -> Str {
  :started     => "Started the form"
  :renamed     => "Changed the title or target"
  :added       => "Added"
  :edited      => "Edited"
  :removed     => "Removed"
  :moved       => "Moved"
  :handed_over => "Handed over"
  :approved    => "Approved"
  :sent_back   => "Sent back"
  :released    => "Released the form"
}

fn note_on(db: State, event: Event) -> Text {
  one = event.question else return ""
  match event.act {
    :sent_back => one.review.verdict()?.note else ""
    :handed_over => "To {account.name_of(db, one.author_id)}"
    else => ""
  }
}
