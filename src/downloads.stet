// Taking a released form to tablets.
import server/backend { User }
import ./access
import ./state { State }
import ./xform

// Every version goes by the first one's id.
export query for_tablets(user: User, db: State, form_id: Text) -> Text {
  form = access.form_to_download(db, user, form_id)
  id = "form_{db.versions_before(form.previous_id).last() else form_id}"
  xform.text(id, form.version, form.details.title, form.questions)
}
