// Starting forms and reading them.
import server/backend { Tx, User }
import ../share/form_details { Details }
import ./access
import ./state { Form, State }

pub data FormSummary { key id: Text, details: Details }

export query list(user: User, db: State) -> List<FormSummary> {
  access.all_forms(db, user).map(((id, form)) => FormSummary { id, details: form.details })
}

// Returns the new form's id.
export mutation create(user: User, edit db: State, edit tx: Tx, details: Details) -> Text {
  access.check_may_start_forms(user)
  id = tx.new_id()
  db.forms.insert(id, Form { details })
  id
}
