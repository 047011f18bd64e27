// Who may do what. Queries and mutations get their rows from these functions, and don't test the
// user themselves. The page is sent the same answers, so it offers only what would be allowed.
import calls
import server/backend { Tx, User }
import server/store
import ../share/question { position_of, Question, Review }
import ../share/roles { Role }
import ./state { Event, Form, State }

pub type FormAction = add_question | rename | discard | release | start_next_version | download
pub type QuestionAction = update | remove | move | hand_over | approve | send_back

const already_released = "This form has been released, so it can't be changed."

// These return why an action is refused, or none if it's allowed. The first row that matches wins.
table form_refusal(action: FormAction, role: Role) -> Str? {
  :add_question       | _            => none
  :download           | _            => none
  _                   | :coordinator => none
  :rename             | _            => "Only a coordinator can change a form's details."
  :discard            | _            => "Only a coordinator can discard a form."
  :release            | _            => "Only a coordinator can release a form."
  :start_next_version | _            => "Only a coordinator can start the next version."
}

table stage_refusal(action: FormAction, is_released: Bool, has_others_questions: Bool) -> Str? {
  :start_next_version | true  | _    => none
  :start_next_version | false | _    => "This form is still a draft, so it can be changed as it is."
  :download           | true  | _    => none
  :download           | false | _    => "A draft can't be downloaded."
  _                   | true  | _    => already_released
  :discard            | false | true => "This form has other people's questions, so it can't be discarded."
  _                   | false | _    => none
}

table question_refusal(action: QuestionAction, role: Role, is_author: Bool) -> Str? {
  :update or :remove     | _            | true  => none
  :update or :remove     | _            | false => "Only its author can change a question."
  :move                  | _            | true  => none
  :move                  | :coordinator | false => none
  :move                  | _            | false => "Only its author or a coordinator can move a question."
  :hand_over             | :coordinator | _     => none
  :hand_over             | _            | _     => "Only a coordinator can hand a question over."
  :approve or :send_back | :officer     | false => none
  :approve or :send_back | :officer     | true  => "Another officer has to review your own question."
  :approve or :send_back | _            | _     => "Only a data protection officer can approve a question or send it back."
}

table review_refusal(action: QuestionAction, review: Review) -> Str? {
  :approve   | :not_needed   => "That question doesn't need approval."
  :approve   | :approved(_)  => "That question has already been approved."
  :send_back | :sent_back(_) => "That question has already been sent back."
  _          | _             => none
}

fn refusal_on_form(user: User, saved: Form, action: FormAction) -> Str? {
  has_others_questions = saved.questions.any(one => one.author_id != user.id)
  form_refusal(action, roles.with_rank(user.role))
    else stage_refusal(action, is_released: saved.release is not none, has_others_questions)
}

fn refusal_on_question(
  db: State,
  user: User,
  saved: Form,
  asked: Question,
  action: QuestionAction,
) -> Str? {
  if saved.release is not none { return already_released }
  if action is :hand_over and not db.leavers.has(asked.author_id) {
    return "Its author still has an account, so the question stays theirs."
  }

  question_refusal(action, roles.with_rank(user.role), is_author: asked.author_id == user.id)
    else review_refusal(action, asked.review)
}

pub fn form_actions(user: User, saved: Form) -> List<FormAction> {
  FormAction.all.filter(action => refusal_on_form(user, saved, action) is none)
}

pub fn question_actions(
  db: State,
  user: User,
  saved: Form,
  asked: Question,
) -> List<QuestionAction> {
  QuestionAction.all.filter(action => refusal_on_question(db, user, saved, asked, action) is none)
}

// If so, whatever this user adds to the form or edits in it needs approval, marked or not.
pub fn was_sent_back(user: User, saved: Form) -> Bool { saved.sent_back_authors.has(user.id) }

pub fn check_may_start_forms(user: User) {
  if roles.with_rank(user.role) is not :coordinator {
    fail calls.forbidden("Only a coordinator can start a form.")
  }
}

// `Staff` lets in any rank from a coordinator's up, which could include a role that's added later.
pub fn check_may_manage_people(tx: Tx) {
  if roles.with_rank(tx.role) is not :coordinator {
    fail calls.forbidden("Only a coordinator can change someone else's account.")
  }
}

// Everyone who is signed in may read every form. The newest is first.
pub fn form_ids(db: State, _user: User) -> List<Text> { db.forms.all().reversed().keys() }

pub fn form(db: State, _user: User, id: Str) -> Form {
  db.forms.get(id) else fail calls.not_found("There's no such form. It may have been discarded.")
}

// Whoever may read a form may read its history. The newest is first. There's no limit to its
// length, so don't copy it into a list.
pub fn history(db: State, user: User, form_id: Str) -> store.Iter<(Text, Text), Event> {
  _ = form(db, user, form_id)
  db.history.all().under(form_id).reversed()
}

pub fn form_to_change(db: State, user: User, id: Str, action: FormAction) -> Form {
  saved = form(db, user, id)
  if refusal_on_form(user, saved, action) is some(reason) { fail calls.forbidden(reason) }
  saved
}

pub fn form_to_download(db: State, user: User, id: Str) -> Form {
  form_to_change(db, user, id, :download)
}

// Returns the question's position in the form, if `user` may do `action` to it.
pub fn question_at(db: State, user: User, saved: Form, id: Str, action: QuestionAction) -> Size {
  at = position_of(saved.questions, id) else fail calls.not_found("That question has been removed.")
  if refusal_on_question(db, user, saved, saved.questions[at], action) is some(reason) {
    fail calls.forbidden(reason)
  }

  at
}
