// These tests break each rule on purpose. The mutations never do, so nothing else would notice if a
// rule were weakened or removed.
import ../share/question { Column, Content, Kind, Review, Skip, Verdict, Wording }
import ./helpers

// As the server would save it, with codes, and with its kind for a column name.
fn yes_or_no(
  wording: Wording,
  kind: Kind = :ordinary,
  no: Skip = :next,
  consents: List<Text> = [],
) -> Content {
  var content = helpers.yes_or_no(wording, kind, no: no, consents: consents)
  content.column = Column(kind.name)
  for at in 0..2 { content.answers[at].code = at + 1 }
  content
}

fn draft(questions: List<Question> = []) -> Form {
  Form { details: Details { title: "Flood survey" }, questions }
}

fn water(author_id: Str = "ann") -> Question { Question("water", author_id, yes_or_no("Water?")) }

fn illness(review: Review = :waiting) -> Question {
  content = yes_or_no("Ill?", :sensitive, consents: ["consent"])
  Question { id: "illness", author_id: "ann", content, review }
}

fn by(officer_id: Str) -> Verdict { Verdict { officer_id, at: Moment.epoch() } }

// Returns the rule that stops this person from turning one form into the other, if any does.
fn broken_rule(user_id: Str, role: Role, was: Form?, now: Form?) -> Text? {
  var before = State {}, after = State {}
  if was is some(form) { before.forms.put("form", form) }
  if now is some(form) { after.forms.put("form", form) }
  broken_between(user_id, role, before, after)
}

// This adds the history and the revision that `State.save` would, so that only the change itself is
// judged.
fn broken_between(user_id: Str, role: Role, before: State, after: State) -> Text? {
  var recorded = copy after
  for id in after.forms.all().keys() {
    if before.forms.get(id) == after.forms.get(id) { continue }
    recorded.history.put((id, "new"), event_by(user_id))
    _ = recorded.forms.update(id, form => { form.revision += 1 })
  }

  broken_as_it_is(user_id, role, before, recorded)
}

fn event_by(person_id: Str) -> Event {
  Event { at: Moment.epoch(), person_id, act: :edited, question: none }
}

fn broken_as_it_is(user_id: Str, role: Role, before: State, after: State) -> Text? {
  var tx = saved_state.fake_tx(user_id, Moment.epoch(), role.rank())
  saved_state.run_rules(before, after, edit tx)
  tx.broken_rule.map(rule => "{rule.text()}")
}

test "only a coordinator sets someone else's name" {
  var named = State {}
  named.names.put("ann", "Ann")
  expect broken_between("ann", :author, State {}, named) is none
  expect broken_between("cora", :coordinator, State {}, named) is none
  expect broken_between("bo", each(:author, :officer), State {}, named) is not none
}

test "only a coordinator starts, renames or discards a form" {
  retitled = Form { ..draft(), details: Details { title: "Other" } }
  (was, now): (Form?, Form?) = each((none, draft()), (draft(), retitled), (draft(), none))
  expect broken_rule("cora", :coordinator, was, now) is none
  expect broken_rule("ann", each(:author, :officer), was, now)
    == "only a coordinator starts, renames or discards a form"
}

test "authors change only their own questions" {
  edited = Question { ..water(), content: yes_or_no("Clean water?") }
  (was, now) = each(
    (draft(), draft([water()])),
    (draft([water()]), draft([edited])),
    (draft([water()]), draft()),
  )
  expect broken_rule("ann", :author, was, now) is none
  expect broken_rule("bo", each(:author, :officer, :coordinator), was, now)
    == "authors change only their own questions"
}

test "nobody takes a question, or gives theirs away" {
  expect broken_rule(each("ann", "bo"), :author, draft([water()]), draft([water("bo")]))
    == "authors change only their own questions"
}

test "only a coordinator moves someone else's question" {
  (was, now) = (draft([water(), illness()]), draft([illness(), water()]))
  expect broken_rule("ann", :author, was, now) is none
  expect broken_rule("cora", :coordinator, was, now) is none
  expect broken_rule("bo", each(:author, :officer), was, now)
    == "only a coordinator moves someone else's question"
}

test "no two questions in a form share an id" {
  expect broken_rule("bo", :author, draft([water()]), draft([water("bo"), water()]))
    == "no two questions in a form share an id"
}

test "an edit cancels a question's approval" {
  approved = illness(:approved(by("omar")))
  reworded = Question { ..approved, content: yes_or_no("HIV?", :sensitive) }
  expect broken_rule("ann", :author, draft([approved]), draft([reworded]))
    == "an edit cancels a question's approval"
  cancelled = Question { ..reworded, review: :waiting }
  expect broken_rule("ann", :author, draft([approved]), draft([cancelled])) is none
}

const only_edits_reset = "a question goes back to waiting just when it's edited"

test "nobody resets the review of a question that hasn't been edited, not even its author" {
  (user_id, role) = each(
    ("bo", Role.author),
    ("ann", Role.author),
    ("omar", Role.officer),
    ("cora", Role.coordinator),
  )
  was = each(illness(:approved(by("omar"))), illness(:sent_back(by("omar"))), water())
  expect broken_rule(user_id, role, draft([was]), draft([Question { ..was, review: :waiting }]))
    == only_edits_reset
}

test "an edit resets that question's review, and no other's" {
  (theirs, mine) =
    (illness(:approved(by("omar"))), Question { ..water("bo"), review: :sent_back(by("omar")) })
  edited = Question { ..mine, content: yes_or_no("Clean water?"), review: :waiting }
  was = draft([theirs, mine])
  expect broken_rule("bo", :author, was, draft([theirs, edited])) is none
  expect broken_rule("bo", :author, was, draft([illness(), edited])) == only_edits_reset
  expect broken_rule("bo", :author, was, draft([
    theirs,
    Question { ..edited, review: mine.review },
  ])) == only_edits_reset
}

test "only an officer reviews, and never their own question" {
  (user_id, role, signed_by) = each(
    ("omar", Role.officer, "olga"),
    ("ann", Role.officer, "ann"),
    ("bo", Role.author, "bo"),
    ("cora", Role.coordinator, "cora"),
  )
  review = each(Review.approved(by(signed_by)), Review.sent_back(by(signed_by)))
  expect broken_rule(user_id, role, draft([illness()]), draft([illness(review)]))
    == "only an officer reviews, and never their own question"
  expect broken_rule("omar", :officer, draft([illness()]), draft([illness(:approved(by("omar")))]))
    is none
}

test "a question that has needed approval always needs it" {
  unmarked = Question("illness", "ann", yes_or_no("Ill?"))
  expect broken_rule("ann", :author, draft([illness()]), draft([unmarked]))
    == "a question that has needed approval always needs it"
}

test "a form remembers just the authors who have been sent back in it" {
  refused = Form { ..draft([illness(:sent_back(by("omar")))]), sent_back_authors: ["ann"] }
  expect broken_rule("omar", :officer, draft([illness()]), refused) is none
  (user_id, role, was, now) = each(
    ("omar", Role.officer, draft([illness()]), Form { ..refused, sent_back_authors: [] }),
    (
      "omar",
      Role.officer,
      draft([illness()]),
      Form { ..refused, sent_back_authors: ["ann", "bo"] },
    ),
    ("ann", Role.author, refused, draft()),
  )
  expect broken_rule(user_id, role, was, now)
    == "a form remembers just the authors who have been sent back in it"
}

test "whatever an author writes after being sent back needs approval" {
  was = Form { ..draft(each([], [water()])), sent_back_authors: ["ann"] }
  written = Question { ..water(), content: yes_or_no("Religion?") }
  expect broken_rule("ann", :author, was, Form { ..was, questions: [written] })
    == "whatever an author writes after being sent back needs approval"
  waiting = Question { ..written, review: :waiting }
  expect broken_rule("ann", :author, was, Form { ..was, questions: [waiting] }) is none
}

fn released(questions: List<Question>, coordinator_id: Str = "cora") -> Form {
  names: List<Name> = ["cora", "ann", "omar"].map(person_id => Name { person_id, name: "Kim" })
  Form { ..draft(questions), release: Release { coordinator_id, at: Moment.epoch(), names } }
}

test "a release keeps the names of its coordinator, authors and officers" {
  questions: List<Question> = [Question { ..water(), review: :approved(by("omar")) }]
  var before = State {}, form = released(questions)
  before.forms.put("form", draft(questions))
  for id in ["cora", "ann", "omar"] { before.names.put(id, "Kim") }
  var after = copy before
  after.forms.put("form", form)
  expect broken_between("cora", :coordinator, before, after) is none

  if edit form.release is some(release) {
    at = each(0..3)
    if each(true, false) { _ = release.names.remove(at) } else { release.names[at].name = "Lee" }
  }

  after.forms.put("form", form)
  expect broken_between("cora", :coordinator, before, after)
    == "a release keeps the names of its coordinator, authors and officers"
}

test "a released form never changes" {
  was = released([water("cora")])
  now: Form? = each(none, draft([water("cora")]), released([]), Form { ..was, revision: 9 })
  expect broken_rule("cora", :coordinator, was, now) == "a released form never changes"
}

test "a released form can't be reworded or removed, whatever its version and revision" (
  version: Int,
  revision: u32,
) {
  was = Form { ..released([water("cora")]), version: each(3, version), revision }
  reworded = Form { ..was, questions: [water("cora").edited(yes_or_no("HIV?"))] }
  now: Form? = each(reworded, none)
  expect broken_rule("cora", :coordinator, was, now) == "a released form never changes"
}

test "only a coordinator releases a form" {
  expect broken_rule("cora", :coordinator, draft([water()]), released([water()])) is none
  expect broken_rule("ann", each(:author, :officer), draft([water()]), released([water()], "ann"))
    == "only a coordinator releases a form"
}

test "a released form has consent on every route, and all its approvals" {
  waiting = Question("consent", "ann", yes_or_no("May we?", :consent, no: :end))
  consent = Question { ..waiting, review: :approved(by("omar")) }
  approved = illness(:approved(by("omar")))
  expect broken_rule(
    "cora",
    :coordinator,
    draft([consent, approved]),
    released([consent, approved]),
  ) is none
  questions: List<Question> =
    each([approved], [approved, consent], [waiting, approved], [consent, illness()])
  expect broken_rule("cora", :coordinator, draft(questions), released(questions))
    == "a released form has consent on every route, and all its approvals"
}

test "a consent question has an answer that gives consent, and one that doesn't" {
  rule = "a consent question has an answer that gives consent, and one that doesn't"
  var content = yes_or_no("May we?", :consent)
  gives_consent = each(true, false)
  for at in 0..2 { content.answers[at].gives_consent = gives_consent }
  waiting = Question("consent", "ann", content)
  expect broken_rule("ann", :author, draft(), draft([waiting])) == rule

  // With two yeses, every route has consent, so no other rule would stop this release.
  if gives_consent {
    questions: List<Question> = [
      Question { ..waiting, review: :approved(by("omar")) },
      illness(:approved(by("omar"))),
    ]
    expect broken_rule("cora", :coordinator, draft(questions), released(questions)) == rule
  }
}

test "a question is only written with answers that differ" {
  var content = yes_or_no("Water?")
  if each(true, false) { content.answers[1].label = " yes" } else { content.answers[1].id = 1 }
  expect broken_rule(
    "ann",
    :author,
    each(draft(), draft([water()])),
    draft([water().edited(content)]),
  ) == "a question is only written with answers that differ"
}

test "a release changes nothing else in the form" {
  (mine, theirs) = (Question { ..water("cora"), id: "mine" }, water())
  was: Form? = each(none, draft([theirs]), draft([mine, theirs]), Form {
    ..draft([theirs, mine]),
    details: Details { title: "Other" },
  })

  expect broken_rule("cora", :coordinator, was, released([theirs, mine]))
    == "a release changes nothing else in the form"
}

test "a form's revision goes up with each change" {
  var before = State {}
  before.forms.put("form", Form { ..draft([water()]), revision: 5 })
  var after = copy before
  revision = each(4, 5, 6)
  after.forms.put("form", Form { ..draft([water().edited(yes_or_no("Clean water?"))]), revision })
  after.history.put(("form", "new"), event_by("ann"))
  expected: Text? = if revision == 6 { none } else { "a form's revision goes up with each change" }
  expect broken_as_it_is("ann", :author, before, after) == expected
}

test "a form is only saved if it has changed" {
  was = draft([water()])
  expect broken_rule("cora", :coordinator, was, Form { ..was, revision: 2 })
    == "a form is only saved if it has changed"
}

test "a next version can't reword anyone's question" {
  var before = State {}
  before.forms.put("first", released([water()]))
  for wording in ["Water?", "Something else?"] {
    var after = copy before
    copied = Question { ..water(), content: yes_or_no(wording) }
    after.forms.put("second", Form { ..draft([copied]), version: 2, previous_id: "first" })
    expect (broken_between("cora", :coordinator, before, after) is none) == (wording == "Water?")
  }
}

test "a form keeps its version, and the form that it follows" {
  was = Form { ..draft([water()]), version: 2, previous_id: "first" }
  now = each(
    Form { ..was, version: 3 },
    Form { ..was, previous_id: "other" },
    Form { ..was, previous_id: none },
  )
  expect broken_rule("ann", each(:author, :officer, :coordinator), was, now)
    == "a form keeps its version, and the form that it follows"
}

fn broken_by_starting(first: Form, next: Form) -> Text? {
  var before = State {}
  before.forms.put("first", first)
  var after = copy before
  after.forms.put("second", next)
  broken_between("cora", :coordinator, before, after)
}

test "a new form is version 1, or the next version of a released one with no approvals" {
  first = released([water(), illness(:approved(by("omar")))])
  next = Form { ..draft([water(), illness()]), version: 2, previous_id: "first" }
  expect broken_by_starting(first, next) is none

  (previous, wrong) = each(
    (first, Form { ..next, questions: first.questions }),
    (first, Form { ..next, questions: [illness(), water()] }),
    (first, Form { ..next, questions: next.questions + [Question { ..water("cora"), id: "new" }] }),
    (first, Form { ..next, version: 1 }),
    (first, Form { ..next, version: 3 }),
    (first, Form { ..draft(), version: 2 }),
    (first, Form { ..draft(), version: 2, previous_id: "missing" }),
    (Form { ..first, release: none }, next),
  )
  expect broken_by_starting(previous, wrong)
    == "a new form is version 1, or the next version of a released one with no approvals"
}

const nothing_passes_on = "no column name passes to another question, nor a code to another answer"

// Ann makes this change in version 3. Only version 1 had Water.
fn broken_in_third_version(was: List<Question>, now: List<Question>) -> Text? {
  var before = State {}
  before.forms.put("first", released([water()]))
  before.forms.put("second", Form { ..released([]), version: 2, previous_id: "first" })
  third = Form { ..draft(was), version: 3, previous_id: "second" }
  before.forms.put("third", third)
  var after = copy before
  after.forms.put("third", Form { ..third, questions: now })
  broken_between("ann", :author, before, after)
}

fn renamed(one: Question, column: Column) -> Question {
  one.edited(Content { ..one.content, column })
}

fn with_second_answer(one: Question, id: Int, code: Int) -> Question {
  var content = copy one.content
  content.answers[1].id = id
  content.answers[1].code = code
  one.edited(content)
}

test "a released name doesn't pass to another question, though its own can have it back" {
  food = Question { ..water(), id: "food" }
  expect broken_in_third_version(each([], [renamed(food, "food")]), [food]) == nothing_passes_on
  expect broken_in_third_version([], [renamed(food, "food")]) is none
  expect broken_in_third_version([renamed(water(), "other")], [water()]) is none
}

test "an answer keeps its code, and a code that's been given up is remembered and not given again" {
  river = with_second_answer(water(), id: 7, code: 3)
  expect broken_in_third_version([water()], [river]) is none
  (was, now) = each(
    (water(), with_second_answer(water(), id: 2, code: 3)),
    (water(), with_second_answer(water(), id: 7, code: 2)),
    (Question { ..water(), highest_past_code: 3 }, river),
    (Question { ..water(), highest_past_code: 3 }, water()),
  )
  expect broken_rule("ann", :author, draft([was]), draft([now])) == nothing_passes_on

  // After an upgrade, a question may not know of the codes in its earlier versions.
  upgraded = Question { ..with_second_answer(water(), id: 7, code: 0), highest_past_code: 0 }
  expect broken_in_third_version([upgraded], [with_second_answer(upgraded, id: 8, code: 2)])
    == nothing_passes_on
}

test "each question has a column name of its own, and each of its answers a code" {
  questions: List<Question> = each(
    [water(), Question { ..water(), id: "food" }],
    [renamed(water(), "")],
    [with_second_answer(water(), id: 2, code: 1)],
  )
  expect broken_rule("ann", :author, draft(), draft(questions))
    == "each question has a column name of its own, and each of its answers a code"
}

test "a question changes hands only by a coordinator, unchanged, and once its author has left" {
  var before = State {}
  before.forms.put("form", draft([water()]))
  var after = copy before
  after.forms.put("form", draft([water("cora")]))
  expect broken_between("cora", :coordinator, before, after) is not none

  before.leavers.put("ann", Moment.epoch())
  after.leavers.put("ann", Moment.epoch())
  expect broken_between("cora", :coordinator, before, after) is none
  expect broken_between("cora", :author, before, after) is not none
  after.forms.put("form", draft([water("cora").edited(yes_or_no("Mine?"))]))
  expect broken_between("cora", :coordinator, before, after) is not none
}

test "only a coordinator says who has left" {
  var after = State {}
  after.leavers.put("ann", Moment.epoch())
  expect broken_between("bo", :officer, State {}, after) == "only a coordinator says who has left"
}

test "every change to a form is in its history, which is only added to" {
  var before = State {}
  before.forms.put("form", draft())
  before.history.put(("form", "1"), event_by("ann"))
  var unrecorded = copy before, erased = copy before, rewritten = copy before, forged = copy before
  unrecorded.forms.put("form", Form { ..draft([water()]), revision: 2 })
  expect broken_as_it_is("ann", :author, before, unrecorded)
    == "every change to a form is in its history"

  erased.history.remove(("form", "1"))
  rewritten.history.put(("form", "1"), event_by("cora"))
  forged.history.put(("form", "2"), event_by("ann"))
  var misdated = copy before
  misdated.history.put(("form", "2"), Event { ..event_by("cora"), at: Moment.epoch() + 1h })
  for after in [erased, rewritten, forged, misdated] {
    expect broken_as_it_is("cora", :coordinator, before, after)
      == "a form's history is only added to, by whoever made the change"
  }
}
