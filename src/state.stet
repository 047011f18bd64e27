// What the server saves, and the rules that every change has to follow.
import server/members
import server/saved_state
import server/store
import ../share/form_details { Details }
import ../share/question { Question }
import ../share/readiness
import ../share/roles { Role }
import ./form_rules { Actor, questions_in }

pub type UserName = Text
  where not it.is_blank() and it.char_count() <= 100, "Enter a name of up to 100 characters."

// Each change saves and checks a whole form, so there's a limit, far above what a family could sit
// through.
pub const max_questions = 500

pub data Release { coordinator_id: Text, at: Moment }

pub data Form {
  details: Details,
  questions: List<Question> = [],  // in the order that they're asked
  version: Int = 1,
  previous_id: Text? = none,  // the released form that this began as a copy of
  release: Release? = none,   // A form is a draft until it has one.
  revision: Int = 1,          // This goes up with each change.
}

pub data FormIndexes { previous: store.Index<Text> }

pub FormIndexes is store.Indexes<Text, Form> {
  fn add_keys(edit self, _id: Text, form: Form) {
    if form.previous_id is some(id) { @previous.add_unique(id) }
  }
}

pub type Act =
  | started
  | renamed
  | added
  | edited
  | removed
  | moved
  | handed_over
  | approved
  | sent_back
  | released

// One line of a form's history. It has the question that it's about, as that then stood.
pub data Event { at: Moment, person_id: Text, act: Act, question: Question? }

// Everyone who is signed in may see all of these rows. Email addresses are kept with the accounts.
pub type State {
  pub names: store.Table<Text, UserName> = store.Table(),  // by user id
  pub leavers: store.Table<Text, Moment> = store.Table(),  // when each was disabled, by user id
  pub forms: store.Table<Text, Form, store.InMemory, FormIndexes> = store.Table(),  // by id
  pub history: store.Table<(Text, Text), Event> = store.Table(),  // by form id, and then in order
}

pub State is store.Tables

// Adds a form, and returns its id.
pub fn State.start(edit self, edit tx: saved_state.Tx, take form: Form) -> Text {
  id = tx.new_id()
  @forms.insert(id, form)
  @record(edit tx, id, :started, none)
  id
}

// Saves a form, with a line in its history that says what was done.
pub fn State.save(
  edit self,
  edit tx: saved_state.Tx,
  id: Str,
  take form: Form,
  act: Act,
  question: Question? = none,
) {
  form.revision += 1
  @forms.put(id, form)
  @record(edit tx, id, act, question)
}

fn State.record(edit self, edit tx: saved_state.Tx, form_id: Str, act: Act, question: Question?) {
  @history.insert((form_id, tx.new_id()), Event {
    at: tx.now,
    person_id: tx.user_id,
    act,
    question,
  })
}

pub fn State.next_version_of(self, id: Str) -> Text? {
  @forms.find(it => it.previous, id).map(((next_id, _)) => next_id)
}

pub const database = saved_state.Database<State>.new()

// Users sign in with an email address that they've shown is theirs. Their session is in a cookie.
pub const store_options: saved_state.Options = saved_state.Options {
  members: members.Options {
    token_transport: :cookie,
    names: :confirmed_emails,
    top_role: Role.coordinator.rank(),  // so that one who leaves can be removed by another
  },
}

pub State is saved_state.Stored {
  keeps_members = true
  keeps_jobs = true
  staff_role = Role.coordinator.rank()  // The lowest rank for an export that takes `Staff`.

  // This runs after every change, whichever mutation made it. If a rule is broken, nothing is
  // saved.
  fn rules(before: State, after: State, edit tx: saved_state.Tx) {
    State { names, leavers, forms, history } = after
    actor = Actor {
      id: tx.user_id,
      role: roles.with_rank(tx.role),
      leavers: before.leavers.all().keys(),
    }

    is_coordinator = actor.role is :coordinator

    only_own_name = names.all_changes(before.names, (member_id, _, _) => member_id == tx.user_id)
    tx.guard_rule("only a coordinator sets someone else's name", only_own_name or is_coordinator)

    same_leavers = leavers.all_changes(before.leavers, (_, _, _) => false)
    tx.guard_rule("only a coordinator says who has left", same_leavers or is_coordinator)

    only_drafts = forms.all_old_rows(before.forms, form => form.release is none)
    kept_only_drafts = tx.keeps_rule("a released form never changes", only_drafts)
    proved require kept_only_drafts

    is_recorded = forms.all_changes(before.forms, (id, _, now) => {
      now is none or history.count_under(id) > before.history.count_under(id)
    })

    tx.guard_rule("every change to a form is in its history", is_recorded)

    is_added_to = history.all_changes(before.history, ((form_id, _), was, now) => {
      if was is none { now?.person_id == actor.id } else { not forms.has(form_id) }
    })

    tx.guard_rule("a form's history is only added to, by whoever made the change", is_added_to)

    same_forms = forms.all_changes(before.forms, (_, was, now) => was?.details == now?.details)
    tx.guard_rule(
      "only a coordinator starts, renames or discards a form",
      same_forms or is_coordinator,
    )

    by_coordinator = forms.all_changes(before.forms, (_, _, now) => {
      release = now?.release else return true
      is_coordinator and release.coordinator_id == actor.id
    })

    kept_by_coordinator = tx.keeps_rule("only a coordinator releases a form", by_coordinator)
    proved require kept_by_coordinator

    only_own =
      each_form(before, after, (was, now) => form_rules.leaves_others_alone(actor, was, now))
    kept_only_own = tx.keeps_rule("authors change only their own questions", only_own)
    proved require kept_only_own

    in_order =
      each_form(before, after, (was, now) => form_rules.keeps_others_in_order(actor, was, now))
    tx.guard_rule("only a coordinator moves someone else's question", in_order)

    is_cancelled = each_form(before, after, form_rules.approves_no_edit)
    kept_is_cancelled = tx.keeps_rule("an edit cancels a question's approval", is_cancelled)
    proved require kept_is_cancelled

    by_officer =
      each_form(before, after, (was, now) => form_rules.has_only_officers_verdicts(actor, was, now))
    kept_by_officer =
      tx.keeps_rule("only an officer reviews, and never their own question", by_officer)
    proved require kept_by_officer

    still_needed = each_form(before, after, form_rules.still_needs_approval)
    tx.guard_rule("a question that has needed approval always needs it", still_needed)
  }

  // These hold for every form that's stored, and a new build tests them as it starts.
  fn invariants(before: State, after: State, edit checks: saved_state.Checks) {
    are_ready = after.forms.all_changes(before.forms, (_, _, now) => {
      form = now else return true
      form.release is none or readiness.first_unmet(form.questions) is none
    })

    kept_are_ready = checks.keeps_rule(
      "a released form has consent on every route, and all its approvals",
      are_ready,
    )
    proved require kept_are_ready

    are_distinct = after.forms.all_changes(before.forms, (_, _, now) => {
      form_rules.has_distinct_ids(questions_in(now))
    })

    checks.guard_rule("no two questions in a form share an id", are_distinct)
  }
}

// Tests the questions of each form that has changed, as they were and as they are now. A new
// version is compared with the one before it, so it keeps its authors.
fn each_form(before: State, after: State, holds: fn([Question], [Question]) -> Bool) -> Bool {
  after.forms.all_changes(before.forms, (_, was, now) => {
    if was is none and now?.previous_id is some(id) {
      return holds(questions_in(before.forms.get(id)), questions_in(now))
    }

    holds(questions_in(was), questions_in(now))
  })
}
