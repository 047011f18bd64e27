import test_tabs { css }
import server/backend { fake_user }
import server/rules
import server/saved_state
import server/scenarios { kill, start }
import ../share/consent
import ../share/model { all_interviews, form_of, Sketch }
import ../share/question { Answer, Answers, Content, Review, Verdict }
import ./account { id_of, signed_in }
import ./helpers { Office, yes_or_no }
import ./history
import ./main
import ./samples { water_from, with_column }
import ./state { Act, Event, State }
import ./tablet { between }

test "giving consents changes nothing else, and the same questions can be asked without consent" (
  sketches: List<Sketch>,
  version: Int,
  revision: Int,
) {
  saved = FormV1 {
    details: Details { title: "Flood survey" },
    questions: form_of(sketches.map(sketch => Sketch { ..sketch, names: [false; 7] })),
    version,
    previous_id: "first",
    release: Release { coordinator_id: "cora", at: Moment.epoch() },
    revision,
  }

  form = give_consents(saved)
  expect (form.details, form.version, form.previous_id, form.release, form.revision)
    == (saved.details, version, saved.previous_id, saved.release, revision)
  var bare = copy form.questions
  for edit one in bare { one.content.consents.clear() }
  expect bare == saved.questions

  // The rule was that the latest answer to a consent question has to be a yes.
  var exposed = Set<Size>()
  for route in all_interviews(saved.questions) {
    var has_agreed = false
    for step in route {
      content = saved.questions[step.at].content
      if content.kind is :sensitive and not has_agreed { exposed.add(step.at) }
      if content.kind is :consent { has_agreed = content.answers[step.answer].gives_consent }
    }
  }

  for at, found in consent.bypasses(form.questions) {
    expect (found is not none) == exposed.has(at)
  }
}

type AnswerId = Int where 0 <= it < 4

fn with_answers(ids: [AnswerId]) -> Question {
  answers = (Set.of(ids.map(id => Int(id))).keys() + [8, 9]).map(id => Answer { id, label: "Yes" })
  Question("hiv", "ann", Content { ..yes_or_no("HIV?", :sensitive), answers: Answers(answers) })
}

test "a decision from before codes has the upgrade's, whatever was edited before or since" (
  decided: [AnswerId; 3],
  at_upgrade: [AnswerId; 3],
  since: [AnswerId; 3],
) {
  var db = State {}
  for (n, act, ids) in [("0", Act.approved, decided), ("1", Act.edited, at_upgrade)] {
    db.history.put(("form", n), Event {
      at: Moment.epoch(),
      person_id: "omar",
      act,
      question: with_answers(ids),
    })
  }

  var form = give_columns(FormV2 {
    details: Details { title: "Flood survey" },
    questions: [with_answers(at_upgrade)],
  })

  upgraded = copy form.questions[0].content
  form.questions[0].content.answers =
    Answers(with_answers(since).content.answers.map(it => Answer { ..it, code: it.id + 10 }))
  db.forms.put("form", form)
  for answer in history.last_decided(fake_user("omar"), db, "form")[0].content.answers {
    expect answer.code == (upgraded.code_of(answer.id) else 0)
  }
}

test "column names are given by position and codes in order, and nothing else changes" (
  sketches: List<Sketch>,
  saved: FormV2,
) {
  questions = form_of(sketches)
  form = give_columns(FormV2 { ..saved, questions })
  expect (form.details, form.version, form.previous_id, form.release, form.revision)
    == (saved.details, saved.version, saved.previous_id, saved.release, saved.revision)
  expect (form.sent_back_authors, form.consents_at_upgrade)
    == (saved.sent_back_authors, saved.consents_at_upgrade)

  var bare = copy form.questions
  for at in 0..bare.size {
    expect bare[at].content.column == "q{at + 1}"
    expect bare[at].content.answers.map(answer => answer.code) == [1, 2, 3]
    bare[at].content.column = ""
    for i in 0..3 { bare[at].content.answers[i].code = 0 }
  }

  expect bare == questions
}

// ## Scenes on a store that an older build wrote

// The builds whose data still has to open, from the oldest.
type Build = before_consents | before_columns | before_carrying

// Stands in for the older build that OLD_BUILD names, or else is today's server.
fn old_or_current_main() -> u8 {
  build = Build.from_name(Env.get("OLD_BUILD") else "") else return main.main()
  save_forms(build) catch e { panic("{e}") }
  0
}

fn save_forms(build: Build) {
  match build {
    :before_consents => save_forms_before_consents()
    :before_columns => save_forms_before_columns()
    :before_carrying => save_forms_before_carrying()
  }
}

fn start_current_build() { start(["OLD_BUILD=none"]) }

// Runs a scene on today's build, with one of the forms that an older one saved.
fn play_upgraded(build: Build, form_id: Str, scene: fn(Office)) {
  settings: [Str] = [
    "OLD_BUILD={build.name}",
    "ADMIN_EMAIL=admin@example.com",
    "ADMIN_PASSWORD=a-password",
  ]
  scenarios.run(old_or_current_main, settings: settings, () => {
    start_current_build()

    // The old stores have no accounts, so the "ann" and "omar" in their forms can't sign in, and
    // anyone who was invited would have another id. Cora stands in for the whole office, which is
    // enough to read a form. To change a question, she first has to `take_over`.
    cora = signed_in("admin")
    scene(Office { cora, omar: cora, ann: cora, bo: cora, form_id })
  })
}

fn take_over(office: Office, id: Str) { office.hand_over(office.cora, id, id_of(office.cora)) }

// ## From before questions named their consents

data EventV1 { at: Moment, person_id: Text, act: Act, question: Question? }

type StateV1 {
  forms: store.Table<Text, FormV1> = store.Table(),
  history: store.Table<(Text, Text), EventV1> = store.Table(),
}

StateV1 is store.Tables

StateV1 is saved_state.Stored {
  keeps_members = true
  keeps_jobs = true
  fn rules(_before: StateV1, _after: StateV1, edit _tx: saved_state.Tx) {}
}

const database_v1 = saved_state.Database<StateV1>.new()

// Saves Health, Photo and HIV, all approved, in a released form and in a draft.
fn save_forms_before_consents() {
  review = Review.approved(Verdict { officer_id: "omar", at: Moment.epoch() })
  all = [
    ("health", yes_or_no("Health?", :consent)),
    ("photo", yes_or_no("Photo?", :consent, no: :end)),
    ("hiv", yes_or_no("HIV?", :sensitive)),
  ].map(((id, content)) => Question { id, author_id: "ann", content, review })
  draft = FormV1 { details: Details { title: "Flood survey" }, questions: all }
  with saved_state.Store = database_v1.open(state.store_options) {
    database_v1.change(rules.no_caller(), (db, _) => {
      db.forms.put("draft", draft)
      db.forms.put("released", FormV1 {
        ..draft,
        release: Release { coordinator_id: "cora", at: Moment.epoch() },
      })

      db.history.put(("draft", "0"), EventV1 {
        at: Moment.epoch(),
        person_id: "omar",
        act: :approved,
        question: all[2],
      })
    })
  }
}

test "a release from before consents were named has no bypass, all its approvals and both consents"
    with scenarios, test_tabs {
  play_upgraded(:before_consents, "released", office => {
    expect office.question("hiv").content.consents == ["health", "photo"]
    tab = office.open(office.cora, "routes")
    expect tab.is_visible("Released") and tab.is_visible("Consent comes first")
    expect tab.is_visible("3 of 3")
  })
}

test "a decision from before consents were named counts as one on those that the upgrade gave"
    with scenarios {
  play_upgraded(:before_consents, "draft", office => {
    upgraded = office.question("hiv")
    _ = office.add(office.cora, yes_or_no("Visit?", :consent), before: "hiv")
    kill()
    start_current_build()
    expect office.question("hiv") == upgraded
    expect office.cora.send(Server.history.last_decided(office.form_id)) == [upgraded]
  })
}

// ## From before column names

type StateV2 {
  forms: store.Table<Text, FormV2> = store.Table(),
  history: store.Table<(Text, Text), Event> = store.Table(),
  leavers: store.Table<Text, Moment> = store.Table(),
}

StateV2 is store.Tables

StateV2 is saved_state.Stored {
  keeps_members = true
  keeps_jobs = true
  fn rules(_before: StateV2, _after: StateV2, edit _tx: saved_state.Tx) {}
}

const database_v2 = saved_state.Database<StateV2>.new()

// Saves Health, HIV and Water as "draft", "released", "first" and "original". Their author has
// left. After "first" comes "second", with only Water and two of its three answers. After
// "original" comes "longer", with Roof in front and no approvals yet.
fn save_forms_before_columns() {
  review = Review.approved(Verdict { officer_id: "omar", at: Moment.epoch() })
  water = Content { ..water_from([(5, "Tap"), (3, "Well\u{1}")]), wording: "Water\u{0}?" }
  all = [
    ("health", yes_or_no("Health?", :consent, no: :to("water"))),
    ("hiv", yes_or_no("HIV?", :sensitive, consents: ["health"])),
  ].map(((id, content)) => Question { id, author_id: "ann", content, review })
    + [Question("water", "ann", water)]
  draft = FormV2 { details: Details { title: "Flood\u{b}survey" }, questions: all }
  released = FormV2 { ..draft, release: Release { coordinator_id: "cora", at: Moment.epoch() } }
  var first = copy released
  first.questions[2].content = water_from([(5, "Tap"), (3, "Well"), (4, "River")])
  with saved_state.Store = database_v2.open(state.store_options) {
    database_v2.change(rules.no_caller(), (db, _) => {
      db.leavers.put("ann", Moment.epoch())
      db.forms.put("draft", draft)
      db.forms.put("released", released)
      db.forms.put("first", first)
      db.forms.put("second", FormV2 {
        ..draft,
        questions: [all[2]],
        version: 2,
        previous_id: "first",
      })

      db.forms.put("original", released)
      db.forms.put("longer", FormV2 {
        ..draft,
        questions: [Question("roof", "ann", yes_or_no("Roof?"))]
          + all.map(one => one.for_next_version()),
        version: 2,
        previous_id: "original",
      })

      db.history.put(("draft", "0"), Event {
        at: Moment.epoch(),
        person_id: "omar",
        act: :approved,
        question: all[1],
        has_consents: true,
      })
    })
  }
}

test "a release from before column names gets them and keeps its approvals, and version 2 matches"
    with scenarios, test_tabs {
  play_upgraded(:before_columns, "released", first => {
    expect first.open(first.cora, "routes").is_visible("2 of 2")
    second = first.next_version()
    for office in [first, second] {
      expect office.columns() == ["q1", "q2", "q3"]
      expect ["health", "hiv", "water"].all(id => office.codes(id) == [1, 2])
    }

    expect second.open(second.cora, "approvals").texts(css(".changes"))
      == ["It's the same as when it was last approved."; 2]
  })
}

test "a release from before column names has U+FFFD for each character that a file can't carry"
    with scenarios {
  play_upgraded(:before_columns, "released", office => {
    file = office.download()
    expect between(file, "<h:title>", "<") == ["Flood\u{fffd}survey"]
    expect between(file, "<label>", "<")[6..] == ["Water\u{fffd}?", "Tap", "Well\u{fffd}"]
    expect file.contains("<q1/><q2/><q3/>")
    kill()
    start_current_build()
    expect office.download() == file
  })
}

test "a decision from before column names counts as one on the name and codes that it was given"
    with scenarios {
  play_upgraded(:before_columns, "draft", office => {
    upgraded = office.question("hiv")
    _ = office.add(office.cora, yes_or_no("Roof?"), before: "health")
    take_over(office, "hiv")
    office.rewrite(office.cora, "hiv", with_column("hiv", upgraded.content))
    kill()
    start_current_build()
    expect office.columns() == ["q4", "q1", "hiv", "q3"]
    expect office.cora.send(Server.history.last_decided(office.form_id)) == [upgraded]
  })
}

test "an answer that's removed after the upgrade is shown with the code that the upgrade gave it"
    with scenarios, test_tabs {
  play_upgraded(:before_columns, "draft", office => {
    take_over(office, "hiv")
    var content = office.question("hiv").content
    content.answers[1].id = 9
    office.rewrite(office.cora, "hiv", content)
    expect office.open(office.cora, "approvals").texts(css(".answer-changes > li"))
      == ["Code 2 Removed No", "Code 1 Yes", "Code 3 Added No"]
  })
}

test "where upgraded versions disagree, the officer is only shown a name that an author has changed"
    with scenarios, test_tabs {
  play_upgraded(:before_columns, "longer", office => {
    same = "It's the same as when it was last approved."
    expect office.question("hiv").content.column == "q3"
    expect office.open(office.cora, "approvals").texts(css(".changes > *")) == [same, same]

    take_over(office, "hiv")
    office.rewrite(office.cora, "hiv", with_column("hiv", office.question("hiv").content))
    expect office.open(office.cora, "approvals").texts(css(".changes > *"))
      == [same, "Changes since it was last approved:", "Column name: was q3, now hiv"]
  })
}

test "where upgraded versions disagree, a question keeps its name, and nothing more is passed on"
    with scenarios {
  play_upgraded(:before_columns, "second", office => {
    take_over(office, "water")
    office.rewrite(office.cora, "water", with_column("q1", water_from([(5, "Tap"), (9, "Rain")])))
    expect office.codes("water") == [1, 4]
    _ = office.add(office.cora, yes_or_no("Food?"))
    expect office.release_and_go_on().columns() == ["q1", "q4"]
  })
}

test "words that a file can't carry don't stop other edits, but can't be written again"
    with scenarios {
  play_upgraded(:before_columns, "draft", office => {
    office.set_details(office.cora, Details { ..office.shown().details, target_minutes: 5 })
    take_over(office, "water")
    content = with_column("water", office.question("water").content)
    office.rewrite(office.cora, "water", content)
    expect office.rewrite(office.cora, "water", Content {
      ..content,
      wording: "Any water\u{0}?",
    }) fails e and e.message.contains("U+0000")

    office.release()
  })
}

// ## From before skips were carried

// In "trimmed", Water has been removed, and Roof's No still skips to it. In "repeated", Roof skips
// to Boil, and has two answers that the first build took to be different. Both are saved in the
// layout from before column names, which also had no carrying.
fn save_forms_before_carrying() {
  var repeated = yes_or_no("Roof?", no: :to("boil"))
  repeated.answers[0].label = "S\u{ed}"
  repeated.answers[1].label = "Si\u{301}"
  rest = [("walls", "Walls?"), ("boil", "Boil?"), ("food", "Food?")].map(
    ((id, wording)) => Question(id, "ann", yes_or_no(wording))
  )
  with saved_state.Store = database_v2.open(state.store_options) {
    database_v2.change(rules.no_caller(), (db, _) => {
      db.leavers.put("ann", Moment.epoch())
      for (id, roof) in [
        ("trimmed", yes_or_no("Roof?", no: :to("water"))),
        ("repeated", repeated),
      ] {
        db.forms.put(id, FormV2 {
          details: Details { title: "Flood survey" },
          questions: [Question("roof", "ann", roof)] + rest,
        })
      }
    })
  }
}

test "a skip that was already broken stays so after another removal, and holds up the release"
    with scenarios, test_tabs {
  play_upgraded(:before_carrying, "trimmed", office => {
    for id in ["roof", "boil"] { take_over(office, id) }
    broken: List<Text> = ["No → Skips to a removed question"]
    expect office.open(office.cora, "questions").texts(css("li.broken")) == broken
    office.remove(office.cora, "boil")
    tab = office.open(office.cora, "questions")
    expect tab.texts(css("li.broken")) == broken and tab.texts(css(".stats dd"))[0] == "1 min"
    expect office.release() fails e and e.message.contains("has been removed")

    office.rewrite(office.cora, "roof", yes_or_no("Roof?", no: :to("food")))
    office.release()
  })
}

test "an old question with two answers the same doesn't stop a removal, and is left to be mended"
    with scenarios {
  play_upgraded(:before_carrying, "repeated", office => {
    for id in ["roof", "boil"] { take_over(office, id) }
    office.remove(office.cora, "boil")
    expect office.wordings() == ["Roof?", "Walls?", "Food?"]
    expect office.skips("roof") == [:next, :to("boil")]
  })
}
