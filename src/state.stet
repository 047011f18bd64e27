// What the server saves, and the rules that every change has to follow.
import server/members
import server/saved_state { Tx }
import server/store
import ../share/form_details { Details }
import ../share/question { Question }
import ../share/roles { Role }
import ./column_rules
import ./question_rules { Actor }
import ./rules { each_form }
import ./upgrades { FormV2, GivenColumn, GivenConsents }

pub type UserName = Text
  where not it.is_blank() and it.char_count() <= 100, "Enter a name of up to 100 characters."

// Each change saves and checks a whole form, so there's a limit, far above what a family could sit
// through.
pub const max_questions = 500

pub data Name { person_id: Text, name: UserName }

// `names` has its coordinator, authors and officers as they were then called. It's empty if the
// release is from before those were kept.
pub data Release { coordinator_id: Text, at: Moment, names: List<Name> = [] }

pub fn Release.name_of(self, person_id: Str) -> UserName? {
  @names.first_where(it => it.person_id == person_id).map(it => copy it.name)
}

pub data Form {
  details: Details,
  questions: List<Question> = [],  // in the order that they're asked
  version: Int = 1,
  previous_id: Text? = none,           // the released form that this began as a copy of
  release: Release? = none,            // A form is a draft until it has one.
  revision: Int = 1,                   // This goes up with each change.
  sent_back_authors: List<Text> = [],  // Whatever they write in this form needs approval.

  // Only upgrades.stet uses these.
  consents_at_upgrade: List<GivenConsents> = [],
  columns_at_upgrade: List<GivenColumn> = [],
}

pub Form is store.Row {
  version = 3
  fn upgrade(take old: FormV2) -> Form { upgrades.give_columns(old) }
  consents_at_upgrade as "named_at_upgrade"
}

pub data FormIndexes { previous: store.Index<Text> }

pub FormIndexes is store.Indexes<Text, Form> {
  fn add_keys(edit self, _id: Text, form: Form) {
    if form.previous_id is some(id) { @previous.add_unique(id) }
  }
}

pub type Act =
  | started
  | renamed
  | added
  | edited
  | removed
  | carried  // Its skips led to a question that was removed in the same change.
  | moved
  | handed_over
  | approved
  | sent_back
  | released

// One line of a form's history. It has the question that it's about, as that then stood.
pub data Event {
  at: Moment,
  person_id: Text,
  act: Act,
  question: Question?,
  has_consents: Bool = false,  // By this, upgrades.stet knows the oldest build's lines.
}

// Everyone who is signed in may see all of these rows. Email addresses are kept with the accounts.
pub type State {
  pub names: store.Table<Text, UserName> = store.Table(),  // by user id
  pub leavers: store.Table<Text, Moment> = store.Table(),  // when each was disabled, by user id
  pub forms: store.Table<Text, Form, store.InMemory, FormIndexes> = store.Table(),  // by id
  pub history: store.Table<(Text, Text), Event> = store.Table(),  // by form id, and then in order
}

pub State is store.Tables

// Adds a form, and returns its id.
pub fn State.start(edit self, edit tx: Tx, take form: Form) -> Text {
  id = tx.new_id()
  @forms.insert(id, form)
  @record(edit tx, id, :started, none)
  id
}

// Saves a form, with a line in its history that says what was done.
pub fn State.save(
  edit self,
  edit tx: Tx,
  id: Str,
  take form: Form,
  act: Act,
  question: Question? = none,
) {
  form.revision += 1
  @forms.put(id, form)
  @record(edit tx, id, act, question)
}

// Adds a line to the history for each other question that a saved change has touched.
pub fn State.record_each(edit self, edit tx: Tx, form_id: Str, act: Act, questions: [Question]) {
  claim @history.count_in(:under(form_id))
    == (old @history).count_in(:under(form_id)) + questions.size

  for done, one in questions {
    invariant @history.count_in(:under(form_id)) == (old @history).count_in(:under(form_id)) + done

    @record(edit tx, form_id, act, one)
  }
}

fn State.record(edit self, edit tx: Tx, form_id: Str, act: Act, question: Question?) {
  @history.insert((form_id, tx.new_id()), Event {
    at: tx.now,
    person_id: tx.user_id,
    act,
    question,
    has_consents: true,
  })
}

pub fn State.next_version_of(self, id: Str) -> Text? {
  @forms.find(it => it.previous, id).map(((next_id, _)) => next_id)
}

// The ids of all the versions before a form, given its `previous_id`. The latest is first.
pub fn State.versions_before(self, previous_id: Text?) -> List<Text> {
  claim result.first() == previous_id
  claim every i, id in result {
    @forms.row(id) is some(form) and form.previous_id == result.get(i + 1)
  }

  var ids = List<Text>(), next = previous_id
  while next is some(id) {
    invariant if ids.is_empty() { next == previous_id } else { previous_id == ids[0] }
    invariant every i, done in ids {
      @forms.row(done) is some(form)
        and if i + 1 < ids.size { form.previous_id == ids[i + 1] } else { form.previous_id == next }
    }

    ids.push(id)
    next = @read_version(id, form => copy form.previous_id)
  }

  ids
}

// Looks at an earlier version without copying it, since one save may look at all of them.
pub fn State.read_version<R: Owned>(self, id: Str, look: fn(Form) -> R) -> R {
  @forms.read(id, look) else panic("a released form is never removed")
}

// What the proofs may assume of the saved rows. `State.invariants` keeps it true.
spec fn State.is_valid(self) -> Bool {
  every id: Text {
    if @forms.row(id) is some(form) {
      question_rules.are_distinct(form.questions)
        and form.questions.all(question_rules.offers_a_choice)
        and column_rules.are_told_apart(form.questions)
    }
  }
}

fn State.has_valid_forms(self) -> Bool {
  claim if result { @is_valid() }

  for form in @forms.all().values() {
    if not question_rules.has_distinct_ids(form.questions) { return false }
    if not form.questions.all(question_rules.offers_a_choice) { return false }
    if not column_rules.can_tell_apart(form.questions) { return false }
  }

  true
}

pub proof fn new_state_is_valid() { claim State {}.is_valid() }

pub const database = saved_state.Database<State>.new()

// Users sign in with an email address that they've shown is theirs. Their session is in a cookie.
pub const store_options: saved_state.Options = saved_state.Options {
  members: members.Options {
    token_transport: :cookie,
    names: :confirmed_emails,
    top_role: Role.coordinator.rank(),  // so that one who leaves can be removed by another
  },
}

pub State is saved_state.Stored {
  keeps_members = true
  keeps_jobs = true
  staff_role = Role.coordinator.rank()  // The lowest rank for an export that takes `Staff`.

  // This runs after every change, and nothing is saved if a rule is broken. Those that have a
  // `proved require` are also proved of every mutation.
  fn rules(before: State, after: State, edit tx: Tx) {
    // A new table won't compile until it's listed here, so give it a rule.
    State { names: _, leavers: _, forms: _, history: _ } = after
    actor = Actor {
      id: tx.user_id,
      role: roles.with_rank(tx.role),
      leavers: before.leavers.all().keys(),
    }

    // ## Releases
    kept_released =
      tx.keeps_rule("a released form never changes", rules.changes_only_drafts(before, after))
    proved require kept_released

    kept_releaser = tx.keeps_rule(
      "only a coordinator releases a form",
      rules.releases_as_coordinator(actor, before, after),
    )
    proved require kept_releaser

    kept_ready = tx.keeps_rule(
      "a released form has consent on every route, and all its approvals",
      rules.releases_only_ready_forms(before, after),
    )
    proved require kept_ready

    kept_as_seen = tx.keeps_rule(
      "a release changes nothing else in the form",
      rules.releases_drafts_as_they_are(before, after),
    )
    proved require kept_as_seen

    kept_signers = tx.keeps_rule(
      "a release keeps the names of its coordinator, authors and officers",
      rules.releases_with_names(before, after),
    )
    proved require kept_signers

    kept_revisions = tx.keeps_rule(
      "a form's revision goes up with each change",
      rules.raises_revisions(before, after),
    )
    proved require kept_revisions

    // ## Versions
    kept_versions = tx.keeps_rule(
      "a form keeps its version, and the form that it follows",
      rules.keeps_versions(before, after),
    )
    proved require kept_versions

    kept_copies = tx.keeps_rule(
      "a new form is version 1, or the next version of a released one with no approvals",
      rules.starts_versions_in_turn(before, after),
    )
    proved require kept_copies

    // ## Authors
    kept_authors = tx.keeps_rule(
      "authors change only their own questions",
      each_form(before, after, (was, now) => question_rules.leaves_others_alone(actor, was, now)),
    )
    proved require kept_authors

    tx.guard_rule(
      "only a coordinator moves someone else's question",
      each_form(before, after, (was, now) => question_rules.keeps_others_in_order(actor, was, now)),
    )

    // ## Approvals
    kept_approvals = tx.keeps_rule(
      "an edit cancels a question's approval",
      each_form(before, after, question_rules.approves_no_edit),
    )
    proved require kept_approvals

    kept_reviewer = tx.keeps_rule(
      "only an officer reviews, and never their own question",
      each_form(
        before,
        after,
        (was, now) => question_rules.has_only_officers_verdicts(actor, was, now),
      ),
    )
    proved require kept_reviewer

    still_needs_approval = each_form(before, after, question_rules.still_needs_approval)
    tx.guard_rule("a question that has needed approval always needs it", still_needs_approval)

    only_edits_reset = rules.resets_only_edited_questions(before, after)
    tx.guard_rule("a question goes back to waiting just when it's edited", only_edits_reset)

    // These two follow a question by its id, so their proofs rest on the invariants.
    if not tx.skips_proof {
      proved require if before.is_valid() { still_needs_approval }
      proved require if before.is_valid() { only_edits_reset }
    }

    kept_send_backs = tx.keeps_rule(
      "a form remembers just the authors who have been sent back in it",
      rules.remembers_send_backs(actor, before, after),
    )
    proved require kept_send_backs

    kept_watched = tx.keeps_rule(
      "whatever an author writes after being sent back needs approval",
      rules.reviews_after_send_backs(before, after),
    )
    proved require kept_watched

    // ## Answers
    kept_answers = tx.keeps_rule(
      "a question is only written with answers that differ",
      each_form(before, after, question_rules.writes_only_distinct_answers),
    )
    proved require kept_answers

    // ## Column names and codes
    passes_on_none = rules.passes_on_no_name_or_code(before, after)
    tx.guard_rule(
      "no column name passes to another question, nor a code to another answer",
      passes_on_none,
    )
    if not tx.skips_proof {
      proved require if before.is_valid() { passes_on_none }
    }

    // No mutation gets as far as breaking an invariant.
    if not tx.skips_proof {
      proved require if before.is_valid() { after.is_valid() }
    }

    // ## What's left to coordinators
    if actor.role is not :coordinator {
      kept_names = tx.keeps_rule(
        "only a coordinator sets someone else's name",
        rules.sets_only_own_name(actor, before, after),
      )
      proved require kept_names

      kept_leavers =
        tx.keeps_rule("only a coordinator says who has left", rules.keeps_leavers(before, after))
      proved require kept_leavers

      kept_details = tx.keeps_rule(
        "only a coordinator starts, renames or discards a form",
        rules.keeps_details(before, after),
      )
      proved require kept_details
    }

    // ## History
    kept_recorded =
      tx.keeps_rule("every change to a form is in its history", rules.is_recorded(before, after))
    proved require kept_recorded

    kept_history = tx.keeps_rule(
      "a form's history is only added to, by whoever made the change",
      rules.only_adds_to_history(actor, tx.now, before, after),
    )
    proved require kept_history

    only_changes = rules.saves_only_changes(before, after)
    tx.guard_rule("a form is only saved if it has changed", only_changes)
    if not tx.skips_proof {
      proved require if before.is_valid() { only_changes }
    }
  }

  // These run after every change too, and on all the saved rows when a new release starts.
  fn invariants(before: State, after: State, edit checks: saved_state.Checks) {
    has_distinct_ids = rules.has_distinct_ids(before, after)
    checks.guard_rule("no two questions in a form share an id", has_distinct_ids)
    checks.guard_rule(
      "a consent question has an answer that gives consent, and one that doesn't",
      rules.lets_families_choose(before, after),
    )

    checks.guard_rule(
      "each question has a column name of its own, and each of its answers a code",
      rules.has_distinct_names_and_codes(before, after),
    )

    // A start begins from an empty State. Its proof needs this walk of the whole table.
    checks.guard_rule(
      "the saved forms are valid",
      before.forms.size() > 0 or after.has_valid_forms(),
    )
    proved require if before.is_valid() and checks.have_passed() { after.is_valid() }
  }
}
