// Releasing a form to the field, after which it never changes.
import calls { Seen }
import server/backend { Now, User }
import ../share/readiness
import ./access
import ./state { Release, State }

// `seen_revision` is the one on the coordinator's screen, so nothing is released unread.
export mutation release(
  user: User,
  edit db: State,
  now: Now,
  form_id: Text,
  seen_revision: Seen<Int>,
) {
  var form = access.form_to_change(db, user, form_id, :release)
  seen_revision.check_unchanged(
    form.revision,
    "Someone has just changed this form. Look it over, and then release it again.",
  )
  if readiness.first_unmet(form.questions) is some(unmet) { fail calls.invalid(unmet.refusal) }

  form.release = Release { coordinator_id: user.id, at: now }
  db.save(form_id, form)
}
