// What each rule in `State.rules` means. Each function tests one change, which took the State from
// `before` to `after`, and looks only at the rows that it touched. Each asks the store for those
// itself. A shared list would save some copying, but no proof could show that it missed none.
import ../share/question { Question }
import ../share/readiness
import ./column_rules
import ./question_rules { Actor }
import ./state { Form, Release, State }

pub fn sets_only_own_name(actor: Actor, before: State, after: State) -> Bool {
  after.names.all_changes(before.names, (id, _, _) => id == actor.id)
}

pub fn keeps_leavers(before: State, after: State) -> Bool {
  after.leavers.all_changes(before.leavers, (_, _, _) => false)
}

// A form is none before it's started, and after it's discarded.
pub fn keeps_details(before: State, after: State) -> Bool {
  after.forms.all_changes(before.forms, (_, was, now) => was?.details == now?.details)
}

pub fn changes_only_drafts(before: State, after: State) -> Bool {
  after.forms.all_old_rows(before.forms, form => form.release is none)
}

pub fn releases_as_coordinator(actor: Actor, before: State, after: State) -> Bool {
  after.forms.all_new_values(
    before.forms,
    form => copy form.release,
    given => {
      release = given else return true
      actor.role is :coordinator and release.coordinator_id == actor.id
    },
  )
}

pub fn releases_only_ready_forms(before: State, after: State) -> Bool {
  after.forms.all_changes(before.forms, (_, _, now) => {
    form = now else return true
    form.release is none or readiness.first_unmet(form.questions) is none
  })
}

pub fn releases_drafts_as_they_are(before: State, after: State) -> Bool {
  after.forms.all_changes(before.forms, (_, was, now) => {
    form = now else return true
    form.release is none
      or (was is some(draft)
        and draft.questions == form.questions
        and draft.details == form.details)
  })
}

pub fn releases_with_names(before: State, after: State) -> Bool {
  after.forms.all_changes(before.forms, (_, _, now) => {
    form = now else return true
    release = form.release else return true
    keeps_name(before, release, release.coordinator_id) and form.questions.all(one => {
      if not keeps_name(before, release, one.author_id) { return false }
      :approved(verdict) | :sent_back(verdict) = one.review else return true
      keeps_name(before, release, verdict.officer_id)
    })
  })
}

// Someone whose invitation was withdrawn has no name, so whatever is kept for them will do.
fn keeps_name(before: State, release: Release, person_id: Str) -> Bool {
  kept = release.name_of(person_id) else return false
  current = before.names.get(person_id) else return true
  kept == current
}

// A release or a discard names the revision that was seen, so no two states may share one.
pub fn raises_revisions(before: State, after: State) -> Bool {
  after.forms.all_changes(before.forms, (_, earlier, later) => {
    (some(was), some(now)) = (earlier, later) else return true
    now.revision > was.revision
  })
}

// Otherwise its history would tell of a change that never happened.
pub fn saves_only_changes(before: State, after: State) -> Bool {
  after.forms.all_changes(before.forms, (_, earlier, later) => {
    (some(was), some(now)) = (earlier, later) else return true
    now.details != was.details or now.questions != was.questions or now.release != was.release
  })
}

pub fn keeps_versions(before: State, after: State) -> Bool {
  after.forms.all_changes(before.forms, (_, earlier, later) => {
    (some(was), some(now)) = (earlier, later) else return true
    now.version == was.version and now.previous_id == was.previous_id
  })
}

pub fn starts_versions_in_turn(before: State, after: State) -> Bool {
  after.forms.all_changes(before.forms, (_, was, now) => {
    if was is not none { return true }
    form = now else return true
    id = form.previous_id else return form.version == 1
    previous = before.forms.get(id) else return false
    previous.release is not none
      and form.version - 1 == previous.version
      and question_rules.are_copies_to_review(previous.questions, form.questions)
  })
}

// A new version resets every review, so this doesn't compare one with the version before.
pub fn resets_only_edited_questions(before: State, after: State) -> Bool {
  after.forms.all_changes(before.forms, (_, was, now) => {
    question_rules.resets_only_edits(questions_in(was), questions_in(now))
  })
}

pub fn remembers_send_backs(actor: Actor, before: State, after: State) -> Bool {
  after.forms.all_changes(before.forms, (_, was, now) => {
    form = now else return true
    (listed, earlier) = (sent_back_in(was), questions_in(was))
    refused = form.questions.filter(one => one.review is :sent_back(_))
    listed.all(id => form.sent_back_authors.has(id))
      and refused.all(one => {
        form.sent_back_authors.has(one.author_id)
          or earlier.any(other => other.id == one.id and other.review == one.review)
      })
      and form.sent_back_authors.all(id => {
        listed.has(id) or (actor.role is :officer and refused.any(one => one.author_id == id))
      })
  })
}

pub fn reviews_after_send_backs(before: State, after: State) -> Bool {
  after.forms.all_changes(before.forms, (_, was, now) => {
    question_rules.reviews_what_they_write(sent_back_in(was), questions_in(was), questions_in(now))
  })
}

// A new form is left to `starts_versions_in_turn`, which only lets it copy the version before.
pub fn passes_on_no_name_or_code(before: State, after: State) -> Bool {
  after.forms.all_changes(before.forms, (_, earlier, later) => {
    (some(was), some(now)) = (earlier, later) else return true
    changed = now.questions.filter(one => not was.questions.has(one))
    changed.all(one => {
      was.questions.all(other => other.id != one.id or column_rules.keeps_codes(other, one))
        and before.versions_before(was.previous_id)
          .all(id => takes_nothing_from_version(before, id, was.questions, one))
    })
  })
}

fn takes_nothing_from_version(db: State, id: Str, was: [Question], now: Question) -> Bool {
  claim result
    == if db.forms.row(id) is some(version) {
      every released in version.questions { column_rules.takes_nothing_from(released, was, now) }
    }

  db.read_version(id, version => {
    version.questions.all(released => column_rules.takes_nothing_from(released, was, now))
  })
}

pub fn has_distinct_names_and_codes(before: State, after: State) -> Bool {
  after.forms.all_changes(
    before.forms,
    (_, _, now) => column_rules.can_tell_apart(questions_in(now)),
  )
}

pub fn has_distinct_ids(before: State, after: State) -> Bool {
  after.forms.all_changes(before.forms, (_, _, now) => {
    question_rules.has_distinct_ids(questions_in(now))
  })
}

pub fn lets_families_choose(before: State, after: State) -> Bool {
  after.forms.all_changes(before.forms, (_, _, now) => {
    questions_in(now).all(question_rules.offers_a_choice)
  })
}

pub fn is_recorded(before: State, after: State) -> Bool {
  after.forms.all_changes(before.forms, (id, _, now) => {
    now is none or after.history.count_under(id) > before.history.count_under(id)
  })
}

// A discarded draft takes its history with it.
pub fn only_adds_to_history(actor: Actor, time: Moment, before: State, after: State) -> Bool {
  after.history.all_changes(before.history, ((form_id, _), was, now) => {
    event = now else return not after.forms.has(form_id)
    was is none and event.person_id == actor.id and event.at == time
  })
}

// Tests the questions of each form that has changed, as they were and as they are now. A new
// version is compared with the one before it, so it keeps its authors.
pub fn each_form(before: State, after: State, holds: fn([Question], [Question]) -> Bool) -> Bool {
  after.forms.all_changes(before.forms, (_, was, now) => {
    if was is none and now?.previous_id is some(id) {
      return holds(questions_in(before.forms.get(id)), questions_in(now))
    }

    holds(questions_in(was), questions_in(now))
  })
}

fn questions_in(form: read Form?) -> [Question] {
  if form is some(saved) { saved.questions } else { [] }
}

fn sent_back_in(form: read Form?) -> [Text] {
  if form is some(saved) { saved.sent_back_authors } else { [] }
}
