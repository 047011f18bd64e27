// Reads the forms that earlier builds saved.
import server/store
import ../share/form_details { Details }
import ../share/question { Column, Question }
import ./state { Form, GivenColumn, Naming, Release }

// From before sensitive questions named their consents.
pub data FormV1 {
  details: Details,
  questions: List<Question> = [],
  version: Int = 1,
  previous_id: Text? = none,
  release: Release? = none,
  revision: Int = 1,
}

pub FormV1 is store.Row

// From before questions had column names, and answers had codes.
pub data FormV2 {
  details: Details,
  questions: List<Question> = [],
  version: Int = 1,
  previous_id: Text? = none,
  release: Release? = none,
  revision: Int = 1,
  sent_back_authors: List<Text> = [],
  named_at_upgrade: List<Naming> = [],
}

pub FormV2 is store.Row {
  version = 2
  fn upgrade(take old: FormV1) -> FormV2 { name_earlier_consents(old) }
}

// Any consent used to cover whatever came after it, so each sensitive question names all of those
// before it. The same routes are then bypasses, and no approval has to be cancelled.
pub fn name_earlier_consents(take saved: FormV1) -> FormV2 {
  var earlier = List<Text>(), questions = List<Question>(), named_at_upgrade = List<Naming>()
  for one in saved.questions {
    var named = copy one
    match one.content.kind {
      :consent => earlier.push(one.id)
      :sensitive => {
        named.content.consents = earlier.sorted()
        named_at_upgrade.push(Naming { question_id: one.id, consents: named.content.consents })
      }
      :ordinary => {}
    }

    questions.push(named)
  }

  FormV2 {
    details: saved.details,
    questions,
    version: saved.version,
    previous_id: saved.previous_id,
    release: saved.release,
    revision: saved.revision,
    named_at_upgrade,
  }
}

// A released form may be read by this at every start, so its download depends on this not changing.
pub fn name_by_position(take saved: FormV2) -> Form {
  questions = List.filled_by(saved.questions.size, at => {
    var one = copy saved.questions[at]
    one.content.column = Column("q{at + 1}")
    for i in 0..one.content.answers.size { one.content.answers[i].code = i + 1 }
    one
  })

  Form {
    details: saved.details,
    questions,
    version: saved.version,
    previous_id: saved.previous_id,
    release: saved.release,
    revision: saved.revision,
    sent_back_authors: saved.sent_back_authors,
    named_at_upgrade: saved.named_at_upgrade,
    columns_at_upgrade: questions.map(one => GivenColumn {
      question_id: one.id,
      column: one.content.column,
    }),
  }
}
