// Starting forms and reading them.
import calls { Edit, Seen }
import server/backend { Tx, User }
import ../share/consent
import ../share/findings { Findings }
import ../share/form_details { Details }
import ../share/interview { duration, leads_to, Route }
import ../share/question { Question }
import ../share/readiness
import ./access { FormAction, QuestionAction }
import ./account
import ./state { Form, Release, State }
import ./xml_text

pub data FormSummary {
  key id: Text,
  details: Details,
  version: Int,
  is_released: Bool,
  is_ready: Bool,
  question_count: Int,
  longest_seconds: Int,
  has_bypass: Bool,
  unapproved: Int,
  for_me: Int,  // how many questions wait for this user to approve or to mend them
}

// A question, with its position, the names of its author and its reviewer, and what this user may
// do to it.
pub data Item {
  question: Question,
  at: Size,
  author: Text,
  officer: Text?,
  is_mine: Bool,
  actions: List<QuestionAction>,
}

pub data ShownRelease { coordinator: Text, at: Moment }

pub data ShownForm {
  id: Text,
  details: Details,
  version: Int,
  previous_id: Text?,
  next_id: Text?,
  revision: Int,
  last_line: Text,  // the id of the newest line in its history
  release: ShownRelease?,
  items: List<Item>,
  actions: List<FormAction>,
  was_sent_back: Bool,  // whether this user has had a question sent back in it
}

export query list(user: User, db: State) -> List<FormSummary> {
  access.form_ids(db, user).map(id => summary_of(db, user, id, access.form(db, user, id)))
}

fn summary_of(db: State, user: User, id: Str, form: Form) -> FormSummary {
  claim any route: Route {
    leads_to(form.questions, route, form.questions.size)
      and duration(form.questions, route) == result.longest_seconds
  }

  claim every route: Route {
    if leads_to(form.questions, route, form.questions.size) {
      duration(form.questions, route) <= result.longest_seconds
    }
  }

  claim result.has_bypass == not consent.is_always_asked(form.questions)
  claim result.is_ready == (readiness.first_unmet(form.questions) is none)

  found = Findings(form.questions)
  FormSummary {
    id,
    details: form.details,
    version: form.version,
    is_released: form.release is not none,
    is_ready: readiness.first_unmet(form.questions) is none,
    question_count: form.questions.size,
    longest_seconds: found.longest.seconds,
    has_bypass: not found.bypasses.is_empty(),
    unapproved: found.unapproved.size,
    for_me: form.questions.count(one => match one.review {
      :waiting => access.question_actions(db, user, form, one).has(:approve)
      :sent_back(_) => access.question_actions(db, user, form, one).has(:update)
      else => false
    }),
  }
}

export query get(user: User, db: State, id: Text) -> ShownForm {
  // A release names this revision, so what's shown with it has to be what's saved under it.
  claim if succeeds {
    db.forms.row(id) is some(saved)
      and result.revision == saved.revision
      and result.details == saved.details
      and result.items.map(item => item.question) == saved.questions
  }

  claim if succeeds and db.forms.row(id)?.release is some(release) { has_names_of(release, result) }

  form = access.form(db, user, id)
  ShownForm {
    id,
    details: form.details,
    version: form.version,
    previous_id: form.previous_id,
    next_id: db.next_version_of(id),
    revision: form.revision,
    last_line: db.history.all().under(id).reversed().limit(1).keys().first()?.1 else "",
    release: form.release.map(release => ShownRelease {
      coordinator: name_on(db, form, release.coordinator_id),
      at: release.at,
    }),
    items: List.filled_by(form.questions.size, at => item_at(db, user, form, at)),
    actions: access.form_actions(user, form),
    was_sent_back: access.was_sent_back(user, form),
  }
}

// Whatever anyone is called now, each name is the one that the release kept for them.
spec fn has_names_of(release: Release, shown: ShownForm) -> Bool {
  is_as_kept(release, release.coordinator_id, shown.release?.coordinator)
    and every item in shown.items {
      is_as_kept(release, item.question.author_id, item.author)
        and if item.question.review is :approved(verdict) {
          is_as_kept(release, verdict.officer_id, item.officer)
        }
    }
}

spec fn is_as_kept(release: Release, person_id: Str, shown: Text?) -> Bool {
  if release.name_of(person_id) is some(kept) { shown == Text(kept) }
}

fn item_at(db: State, user: User, form: Form, at: Size) -> Item {
  one = form.questions[at]
  Item {
    question: one,
    at,
    author: name_on(db, form, one.author_id),
    officer: one.review.verdict().map(verdict => name_on(db, form, verdict.officer_id)),
    is_mine: one.author_id == user.id,
    actions: access.question_actions(db, user, form, one),
  }
}

// A released form has the names that it was released with, and a draft has the current ones.
fn name_on(db: State, form: Form, person_id: Str) -> Text {
  form.release?.name_of(person_id) else account.name_of(db, person_id)
}

// Returns the new form's id.
export mutation create(user: User, edit db: State, edit tx: Tx, details: Details) -> Text {
  access.check_may_start_forms(user)
  xml_text.check("The title", details.title)
  db.start(edit tx, Form { details })
}

export mutation set_details(
  user: User,
  edit db: State,
  edit tx: Tx,
  id: Text,
  change: Edit<Details>,
) -> Details {
  var form = access.form_to_change(db, user, id, :rename)
  details = change.over(form.details)
  if details == form.details { return details }

  if details.title != form.details.title { xml_text.check("The title", details.title) }
  form.details = details
  db.save(edit tx, id, form, :renamed)
  details
}

export mutation discard(user: User, edit db: State, id: Text, seen_revision: Seen<Int>) {
  claim if succeeds { (old db).forms.row(id)?.revision == seen_revision.value }

  form = access.form_to_change(db, user, id, :discard)
  seen_revision.check_unchanged(form.revision)
  db.forms.remove(id)
  for key in db.history.all().under(id).keys() { db.history.remove(key) }
}
