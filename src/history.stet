// Who did what to a form, and when.
import fields
import server/backend { User }
import ../share/question { Question }
import ./access
import ./account
import ./state { Act, Event, State }
import ./upgrades { Backfill }

pub data Entry { key id: Text, at: Moment, person: Text, act: Text, subject: Text, note: Text }

pub Entry is fields.Fields

// `earlier` is the cursor of the part before this one, if there is one.
pub data Part { entries: List<Entry>, earlier: Text? }

const part_size = 1_000

// The newest is first. `cursor` is "" for the latest part.
export query list(user: User, db: State, form_id: Text, cursor: Text = "") -> Part {
  page = access.history(db, user, form_id).page(cursor, part_size, ((_, id), event) => some(Entry {
    id,
    at: event.at,
    person: account.name_of(db, event.person_id),
    act: act_text(event.act),
    subject: event.question.map(one => Text(one.content.wording)) else "",
    note: note_on(db, event),
  }))

  Part { entries: page.items, earlier: page.next }
}

// Each of the form's questions as it stood when an officer last decided on it, in this version or
// the one before.
export query last_decided(user: User, db: State, form_id: Text) -> List<Question> {
  form = access.form(db, user, form_id)
  var unfound = Set.of(form.questions.map(one => copy one.id)), decisions = List<Event>()
  var backfill = Backfill()  // A history can be long, so this shares the one walk of it.
  for row in access.history(db, user, form_id) {
    row.read(line => {
      one = line.question else return
      if not unfound.has(one.id) { return }
      backfill.learn_from(line)
      if line.act is :approved | :sent_back {
        _ = unfound.swap_remove(one.id)
        decisions.push(line)
      }
    })
  }

  var decided = List<Question>()
  for line in take decisions {
    decided.push(backfill.of_line(form, line) else panic("a decision is about a question"))
  }

  if form.previous_id is some(previous_id) {
    for one in access.form(db, user, previous_id).questions {
      if one.review is :approved(_) and unfound.has(one.id) {
        decided.push(backfill.of_previous_version(form, one))
      }
    }
  }

  decided
}

table act_text(act: Act) -> Str {
  :started     => "Started the form"
  :renamed     => "Changed the title or target"
  :added       => "Added"
  :edited      => "Edited"
  :removed     => "Removed"
  :carried     => "Carried skips forward"
  :moved       => "Moved"
  :handed_over => "Handed over"
  :approved    => "Approved"
  :sent_back   => "Sent back"
  :released    => "Released the form"
}

fn note_on(db: State, event: Event) -> Text {
  one = event.question else return ""
  match event.act {
    :sent_back => one.review.verdict()?.note else ""
    :handed_over => "To {account.name_of(db, one.author_id)}"
    else => ""
  }
}
