// All that's done about the data that older builds saved. There have been two upgrades:
// - `give_consents` has each sensitive question name the consent questions before it.
// - `give_columns` gives each question a column name, and each answer a code.
//
// A form is upgraded as it's read, and keeps a record of what it was given. Its history is never
// altered, so the older lines there lack all that, and a `Backfill` puts it in from the record.
import server/store
import ../share/form_details { Details }
import ../share/question { Column, Content, Question }
import ./state { Event, Form, Release }

// ## Forms

pub data GivenConsents { question_id: Text, consents: List<Text> }
pub data GivenColumn { question_id: Text, column: Column }

// From before sensitive questions named their consents.
pub data FormV1 {
  details: Details,
  questions: List<Question> = [],
  version: Int = 1,
  previous_id: Text? = none,
  release: Release? = none,
  revision: Int = 1,
}

pub FormV1 is store.Row

// From before questions had column names, and answers had codes.
pub data FormV2 {
  details: Details,
  questions: List<Question> = [],
  version: Int = 1,
  previous_id: Text? = none,
  release: Release? = none,
  revision: Int = 1,
  sent_back_authors: List<Text> = [],
  consents_at_upgrade: List<GivenConsents> = [],
}

pub FormV2 is store.Row {
  version = 2
  fn upgrade(take old: FormV1) -> FormV2 { give_consents(old) }
  consents_at_upgrade as "named_at_upgrade"
}

// Any consent used to cover whatever came after it, so each sensitive question names all of those
// before it. The same routes are then bypasses, and no approval has to be cancelled.
pub fn give_consents(take saved: FormV1) -> FormV2 {
  var earlier = List<Text>(), questions = List<Question>(), given = List<GivenConsents>()
  for one in saved.questions {
    var upgraded = copy one
    match one.content.kind {
      :consent => earlier.push(one.id)
      :sensitive => {
        upgraded.content.consents = earlier.sorted()
        given.push(GivenConsents { question_id: one.id, consents: upgraded.content.consents })
      }
      :ordinary => {}
    }

    questions.push(upgraded)
  }

  FormV2 {
    details: saved.details,
    questions,
    version: saved.version,
    previous_id: saved.previous_id,
    release: saved.release,
    revision: saved.revision,
    consents_at_upgrade: given,
  }
}

// A released form may be read by this at every start, so its download depends on this not changing.
pub fn give_columns(take saved: FormV2) -> Form {
  questions = List.filled_by(saved.questions.size, at => {
    var one = copy saved.questions[at]
    one.content.column = Column("q{at + 1}")
    for i in 0..one.content.answers.size { one.content.answers[i].code = i + 1 }
    one
  })

  Form {
    details: saved.details,
    questions,
    version: saved.version,
    previous_id: saved.previous_id,
    release: saved.release,
    revision: saved.revision,
    sent_back_authors: saved.sent_back_authors,
    consents_at_upgrade: saved.consents_at_upgrade,
    columns_at_upgrade: questions.map(one => GivenColumn {
      question_id: one.id,
      column: one.content.column,
    }),
  }
}

// ## Lines of the history

// When a line was written.
type Vintage = before_consents | before_columns | current

// A line has no version, so this goes by the fields that an older build didn't write, which are
// read as their defaults.
fn vintage_of(line: Event) -> Vintage {
  if not line.has_consents { return :before_consents }
  if line.question?.content.column == "" { :before_columns } else { :current }
}

// Gives a question, as it once stood, what the upgrades have since given it. Otherwise the officer
// would be shown their work as its author's changes.
pub type Backfill {
  // A form has no record of the codes that it was given, but they went by each answer's place. So
  // this has each question's answer ids, from its last line before that upgrade.
  answer_ids: Map<Text, List<Int>> = Map(),
}

pub fn Backfill.new() -> Backfill { Backfill {} }

// Call this with a question's lines from the newest back, as far as the one that's to be filled in.
pub fn Backfill.learn_from(edit self, line: Event) {
  one = line.question else return
  if vintage_of(line) is not :current and not @answer_ids.has(one.id) {
    @answer_ids[one.id] = one.content.answers.map(answer => answer.id)
  }
}

// The question that a line of this form's history is about, if it's about one.
pub fn Backfill.of_line(self, form: Form, take line: Event) -> Question? {
  vintage = vintage_of(line)
  one = try line.question
  match vintage {
    :before_consents => @with_column(form, with_consents(form, one))
    :before_columns => @with_column(form, one)
    :current => one
  }
}

// Each version was upgraded by itself, so the one before may have been given other names and codes.
pub fn Backfill.of_previous_version(self, form: Form, take one: Question) -> Question {
  @with_column(form, one)
}

fn with_consents(form: Form, take one: Question) -> Question {
  given = form.consents_at_upgrade.first_where(it => it.question_id == one.id) else return one
  Question { ..one, content: Content { ..one.content, consents: given.consents }.tidied() }
}

fn Backfill.with_column(self, form: Form, take one: Question) -> Question {
  given = form.columns_at_upgrade.first_where(it => it.question_id == one.id) else return one
  one.content.column = given.column
  ids = @answer_ids.get(one.id) else return one
  for i in 0..one.content.answers.size {
    if ids.find(one.content.answers[i].id) is some(at) { one.content.answers[i].code = at + 1 }
  }

  one
}
