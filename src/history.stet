// Who did what to a form, and when.
import fields
import server/backend { User }
import ../share/question { Content, Question }
import ./access
import ./account
import ./state { Act, Event, Form, State }

pub data Entry { key id: Text, at: Moment, person: Text, act: Text, subject: Text, note: Text }

pub Entry is fields.Fields

// `earlier` is the cursor of the part before this one, if there is one.
pub data Part { entries: List<Entry>, earlier: Text? }

const part_size = 1_000

// The newest is first. `cursor` is "" for the latest part.
export query list(user: User, db: State, form_id: Text, cursor: Text = "") -> Part {
  page = access.history(db, user, form_id).page(cursor, part_size, ((_, id), event) => some(Entry {
    id,
    at: event.at,
    person: account.name_of(db, event.person_id),
    act: act_text(event.act),
    subject: event.question.map(one => Text(one.content.wording)) else "",
    note: note_on(db, event),
  }))

  Part { entries: page.items, earlier: page.next }
}

// Each of the form's questions as it stood when an officer last decided on it, in this version or
// the one before.
export query last_decided(user: User, db: State, form_id: Text) -> List<Question> {
  form = access.form(db, user, form_id)
  var unfound = Set.of(form.questions.map(one => copy one.id)), decided = List<Question>()
  var numbered = Map<Text, List<Int>>()  // each question's answer ids, as an upgrade found them
  for row in access.history(db, user, form_id) {
    row.read(event => {
      one = event.question else return
      if not unfound.has(one.id) { return }
      is_unnamed = one.content.column == ""
      if is_unnamed and not numbered.has(one.id) {
        numbered[one.id] = one.content.answers.map(answer => answer.id)
      }

      if event.act is :approved | :sent_back {
        _ = unfound.swap_remove(one.id)
        seen = if event.has_consents { copy one } else { with_consents(form, one) }
        decided.push(if is_unnamed { with_column(form, numbered, seen) } else { seen })
      }
    })
  }

  if form.previous_id is some(previous_id) {
    for one in access.form(db, user, previous_id).questions {
      if one.review is :approved(_) and unfound.has(one.id) {
        decided.push(with_column(form, numbered, one))
      }
    }
  }

  decided
}

// Otherwise the officer would be told that a question had named no consent when they decided on it.
fn with_consents(form: Form, take one: Question) -> Question {
  naming = form.named_at_upgrade.first_where(it => it.question_id == one.id) else return one
  Question { ..one, content: Content { ..one.content, consents: naming.consents }.tidied() }
}

// Nor are they told that the name and the codes that an upgrade gave it are a change, even if it
// gave the question others in the version before.
fn with_column(form: Form, numbered: Map<Text, List<Int>>, take one: Question) -> Question {
  given = form.columns_at_upgrade.first_where(it => it.question_id == one.id) else return one
  one.content.column = given.column
  ids = numbered.get(one.id) else return one
  for i in 0..one.content.answers.size {
    if ids.find(one.content.answers[i].id) is some(at) { one.content.answers[i].code = at + 1 }
  }

  one
}

table act_text(act: Act) -> Str {
  :started     => "Started the form"
  :renamed     => "Changed the title or target"
  :added       => "Added"
  :edited      => "Edited"
  :removed     => "Removed"
  :carried     => "Carried skips forward"
  :moved       => "Moved"
  :handed_over => "Handed over"
  :approved    => "Approved"
  :sent_back   => "Sent back"
  :released    => "Released the form"
}

fn note_on(db: State, event: Event) -> Text {
  one = event.question else return ""
  match event.act {
    :sent_back => one.review.verdict()?.note else ""
    :handed_over => "To {account.name_of(db, one.author_id)}"
    else => ""
  }
}
