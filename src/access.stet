// Who may do what. Queries and mutations get their rows from these functions, and don't test the
// user themselves.
import calls
import server/backend { User }
import ../share/roles
import ./state { Form, State }

pub fn check_may_start_forms(user: User) {
  if roles.with_rank(user.role) is not :coordinator {
    fail calls.forbidden("Only a coordinator can start a form.")
  }
}

// Everyone who is signed in may read every form. The newest is first.
pub fn all_forms(db: State, _user: User) -> List<(Text, Form)> {
  db.forms.all().reversed().map(row => (row.key(), row.value()))
}
