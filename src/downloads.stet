// Taking a released form to tablets.
import server/backend { User }
import ./access
import ./state { State }
import ./xform

// Every version goes by the first one's id.
export query for_tablets(user: User, db: State, form_id: Text) -> Text {
  // A released form never changes, nor do its earlier versions, and the file depends on no more.
  claim succeeds == (db.forms.row(form_id)?.release is not none)
  claim if succeeds and db.forms.row(form_id) is some(saved) {
    result == xform.text(
      db.versions_before(saved.previous_id).last() else form_id,
      saved.version,
      saved.details.title,
      saved.questions,
    )
  }

  form = access.form_to_download(db, user, form_id)
  first_id = db.versions_before(form.previous_id).last() else form_id
  xform.text(first_id, form.version, form.details.title, form.questions)
}
