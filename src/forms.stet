// Starting forms and reading them.
import calls { Edit }
import server/backend { Tx, User }
import ../share/form_details { Details }
import ../share/question { Question }
import ./access { FormAction, QuestionAction }
import ./account
import ./state { Form, State }

pub data FormSummary { key id: Text, details: Details }

// A question, with its author's name and what this user may do to it.
pub data Item { question: Question, author: Text, is_mine: Bool, actions: List<QuestionAction> }

pub data ShownForm { id: Text, details: Details, items: List<Item>, actions: List<FormAction> }

export query list(user: User, db: State) -> List<FormSummary> {
  access.all_forms(db, user).map(((id, form)) => FormSummary { id, details: form.details })
}

export query get(user: User, db: State, id: Text) -> ShownForm {
  form = access.form(db, user, id)
  items = form.questions.map(one => Item {
    question: one,
    author: account.name_of(db, one.author_id),
    is_mine: one.author_id == user.id,
    actions: access.question_actions(user, form, one),
  })

  ShownForm { id, details: form.details, items, actions: access.form_actions(user, form) }
}

// Returns the new form's id.
export mutation create(user: User, edit db: State, edit tx: Tx, details: Details) -> Text {
  access.check_may_start_forms(user)
  id = tx.new_id()
  db.forms.insert(id, Form { details })
  id
}

export mutation set_details(
  user: User,
  edit db: State,
  id: Text,
  change: Edit<Details>,
) -> Details {
  var form = access.form_to_change(db, user, id, :rename)
  details = change.over(form.details)
  form.details = details
  db.forms.put(id, form)
  details
}
