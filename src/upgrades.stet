// Reads the forms that were saved before sensitive questions named their consents.
import server/store
import ../share/form_details { Details }
import ../share/question { Question }
import ./state { Form, Naming, Release }

pub data FormV1 {
  details: Details,
  questions: List<Question> = [],
  version: Int = 1,
  previous_id: Text? = none,
  release: Release? = none,
  revision: Int = 1,
}

pub FormV1 is store.Row

// Any consent used to cover whatever came after it, so each sensitive question names all of those
// before it. The same routes are then bypasses, and no approval has to be cancelled.
pub fn name_earlier_consents(take saved: FormV1) -> Form {
  var earlier = List<Text>(), questions = List<Question>(), named_at_upgrade = List<Naming>()
  for one in saved.questions {
    var named = copy one
    match one.content.kind {
      :consent => earlier.push(one.id)
      :sensitive => {
        named.content.consents = earlier.sorted()
        named_at_upgrade.push(Naming { question_id: one.id, consents: named.content.consents })
      }
      :ordinary => {}
    }

    questions.push(named)
  }

  Form {
    details: saved.details,
    questions,
    version: saved.version,
    previous_id: saved.previous_id,
    release: saved.release,
    revision: saved.revision,
    named_at_upgrade,
  }
}
