// Releasing a form to the field, after which it never changes, and starting its next version.
import calls { Seen }
import server/backend { Tx, User }
import ../share/consent
import ../share/question { Question }
import ../share/readiness
import ./access
import ./account
import ./sign_offs { Span }
import ./state { Form, Name, Release, State }

// sign_offs.stet explains `seen_revision` and `untold`.
export mutation release(
  user: User,
  edit db: State,
  edit tx: Tx,
  form_id: Text,
  seen_revision: Seen<Int>,
  untold: List<Span> = [],
) {
  claim if succeeds { (old db).forms.row(form_id)?.revision == seen_revision.value }
  claim if succeeds { db.forms.row(form_id)?.release is not none }
  claim db.forms.differs_only_at((old db).forms, form_id)
  claim every line_id: Text {
    if succeeds
        and (old db).history.row((form_id, line_id)) is some(event)
        and untold.any(it => it.has(line_id)) {
      event.person_id == user.id
    }
  }

  var form = access.form_to_change(db, user, form_id, :release)
  seen_revision.check_unchanged(
    form.revision,
    "This form has changed since you opened it. Look it over, and then release it again.",
  )
  sign_offs.check_untold(db, user, form_id, none, untold)
  if readiness.first_unmet(form.questions) is some(unmet) {
    fail calls.invalid("{unmet.refusal}{cause_of_bypass(form.questions)}")
  }

  form.release = Release {
    coordinator_id: user.id,
    at: tx.now,
    names: names_on(db, user.id, form.questions),
  }

  db.save(edit tx, form_id, form, :released)
}

fn names_on(db: State, coordinator_id: Str, questions: [Question]) -> List<Name> {
  claim every it in result { it.name == account.name_of(db, it.person_id) }
  claim result.any(it => it.person_id == coordinator_id)
  claim every one in questions {
    result.any(it => it.person_id == one.author_id)
      and if one.review.verdict() is some(verdict) {
        result.any(it => it.person_id == verdict.officer_id)
      }
  }

  var ids = Set<Text>()
  ids.add(coordinator_id)
  for at, one in questions {
    invariant ids.has(coordinator_id) and every done in questions[..at] {
      ids.has(done.author_id)
        and if done.review.verdict() is some(verdict) { ids.has(verdict.officer_id) }
    }

    ids.add(one.author_id)
    if one.review.verdict() is some(verdict) { ids.add(verdict.officer_id) }
  }

  ids.keys().map(person_id => Name { person_id, name: account.name_of(db, person_id) })
}

fn cause_of_bypass(questions: [Question]) -> Text {
  for at, found in consent.bypasses(questions) {
    if found is not none and questions[at].content.names_no_consent() {
      return " Q{at + 1} names no consent."
    }
  }

  ""
}

// Returns the next version's id. If another coordinator has just started it, that's the one.
export mutation start_next_version(user: User, edit db: State, edit tx: Tx, form_id: Text) -> Text {
  released = access.form_to_change(db, user, form_id, :start_next_version)
  if db.next_version_of(form_id) is some(started) { return started }

  next = Form {
    details: released.details,
    questions: released.questions.map(one => one.for_next_version()),
    version: released.version + 1,
    previous_id: form_id,
  }

  db.start(edit tx, next)
}
