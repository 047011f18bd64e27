// Who did what to a form, and when.
import fields
import server/backend { User }
import ./access
import ./account
import ./state { Act, Event, State }

pub data Entry { key id: Text, at: Moment, person: Text, act: Text, subject: Text, note: Text }

pub Entry is fields.Fields

// The newest is first.
export query list(user: User, db: State, form_id: Text) -> List<Entry> {
  access.history(db, user, form_id).reversed().map(((id, event)) => Entry {
    id,
    at: event.at,
    person: account.name_of(db, event.person_id),
    act: act_text(event.act),
    subject: event.question.map(one => Text(one.content.wording)) else "",
    note: note_on(db, event),
  })
}

table act_text(act: Act) -> Str {
  :started     => "Started the form"
  :renamed     => "Changed the title or target"
  :added       => "Added"
  :edited      => "Edited"
  :removed     => "Removed"
  :moved       => "Moved"
  :handed_over => "Handed over"
  :approved    => "Approved"
  :sent_back   => "Sent back"
  :released    => "Released the form"
}

fn note_on(db: State, event: Event) -> Text {
  one = event.question else return ""
  match event.act {
    :sent_back => one.review.verdict()?.note else ""
    :handed_over => "To {account.name_of(db, one.author_id)}"
    else => ""
  }
}
