// What one change may do to one form's questions, which `State.rules` applies to every form. This
// shares no code with access.stet, so that one slip can't open both.
import ../share/question { Question }
import ../share/roles { Role }

// Whoever is making the change, and the ids of those who had left before it.
pub data Actor { id: Text, role: Role, leavers: List<Text> }

// Everyone else's questions are still there, unchanged, and there are no new ones in their names.
pub fn leaves_others_alone(actor: Actor, was: [Question], now: [Question]) -> Bool {
  was.all(one => one.author_id == actor.id or now.any(other => is_kept(actor, one, other)))
    and now.all(one => one.author_id == actor.id or was.any(other => is_kept(actor, other, one)))
}

fn is_kept(actor: Actor, was: Question, now: Question) -> Bool {
  was.id == now.id
    and was.content == now.content
    and (was.author_id == now.author_id or may_hand_over(actor, was))
}

fn may_hand_over(actor: Actor, one: Question) -> Bool {
  actor.role is :coordinator and actor.leavers.has(one.author_id)
}

pub fn keeps_others_in_order(actor: Actor, was: [Question], now: [Question]) -> Bool {
  actor.role is :coordinator or ids_of_others(actor, was) == ids_of_others(actor, now)
}

fn ids_of_others(actor: Actor, questions: [Question]) -> List<Text> {
  questions.filter_map(one => if one.author_id == actor.id { none } else { copy one.id })
}

// A question that's approved says just what it said before this change.
pub fn approves_no_edit(was: [Question], now: [Question]) -> Bool {
  now.all(
    one => one.review is not :approved(_)
      or was.any(other => other.id == one.id and other.content == one.content)
  )
}

// Each verdict was already on that question, or is this officer's on someone else's.
pub fn has_only_officers_verdicts(actor: Actor, was: [Question], now: [Question]) -> Bool {
  now.all(one => {
    :approved(verdict) | :sent_back(verdict) = one.review else return true
    was.any(other => other.id == one.id and other.review == one.review)
      or (actor.role is :officer and verdict.officer_id == actor.id and one.author_id != actor.id)
  })
}

pub fn still_needs_approval(was: [Question], now: [Question]) -> Bool {
  was.all(one => {
    one.review is :not_needed
      or now.all(later => later.review is not :not_needed or later.id != one.id)
  })
}

// A question by one of these authors only goes without approval if this change didn't write it.
pub fn reviews_what_they_write(author_ids: [Text], was: [Question], now: [Question]) -> Bool {
  now.all(
    one => one.review is not :not_needed
      or not author_ids.has(one.author_id)
      or was.any(other => other.id == one.id and other.content == one.content)
  )
}

// An edit leaves a question with no verdict. Without one, only a new verdict changes its review.
pub fn resets_only_edits(was: [Question], now: [Question]) -> Bool {
  now.all(one => {
    earlier = was.first_where(other => other.id == one.id) else return true
    has_verdict = one.review is :approved(_) | :sent_back(_)
    if earlier.content == one.content {
      has_verdict or one.review == earlier.review
    } else {
      not has_verdict
    }
  })
}

// The same questions by the same authors, in the same order. Each that was reviewed waits again.
pub fn are_copies_to_review(was: [Question], now: [Question]) -> Bool {
  now == was.map(one => Question {
    ..one,
    review: if one.review is :not_needed { :not_needed } else { :waiting },
  })
}

// If every answer counted as a yes, a family's refusal would get past the consent check.
pub fn offers_a_choice(one: Question) -> Bool {
  answers = one.content.answers
  one.content.kind is not :consent
    or (answers.any(answer => answer.gives_consent)
      and answers.any(answer => not answer.gives_consent))
}

// Comparing labels is slow, so this leaves out the questions that haven't changed.
pub fn writes_only_distinct_answers(was: [Question], now: [Question]) -> Bool {
  now.all(
    one => was.any(other => other.id == one.id and other.content == one.content)
      or one.content.has_distinct_answers()
  )
}

// The other rules tell questions apart by their ids.
pub fn has_distinct_ids(questions: [Question]) -> Bool {
  claim result == are_distinct(questions)

  Set.of(questions.map(one => copy one.id)).size == questions.size
}

pub spec fn are_distinct(questions: [Question]) -> Bool {
  every i, one in questions {
    every j, other in questions { i == j or one.id != other.id }
  }
}
