import test_tabs
import server/rules
import server/saved_state
import server/scenarios { kill, start }
import ../share/consent
import ../share/model { all_interviews, form_of, Sketch }
import ../share/question { Review, Verdict }
import ./account { signed_in }
import ./helpers { Office, yes_or_no }
import ./history
import ./main
import ./state { Act, Event }

test "an upgrade changes only what's named, and the same questions can be asked without consent" (
  sketches: List<Sketch>,
  version: Int,
  revision: Int,
) {
  saved = FormV1 {
    details: Details { title: "Flood survey" },
    questions: form_of(sketches.map(sketch => Sketch { ..sketch, names: [false; 7] })),
    version,
    previous_id: "first",
    release: Release { coordinator_id: "cora", at: Moment.epoch() },
    revision,
  }

  form = name_earlier_consents(saved)
  expect (form.details, form.version, form.previous_id, form.release, form.revision)
    == (saved.details, version, saved.previous_id, saved.release, revision)
  var unnamed = copy form.questions
  for edit one in unnamed { one.content.consents.clear() }
  expect unnamed == saved.questions

  // The rule was that the latest answer to a consent question has to be a yes.
  var exposed = Set<Size>()
  for route in all_interviews(saved.questions) {
    var has_agreed = false
    for step in route {
      content = saved.questions[step.at].content
      if content.kind is :sensitive and not has_agreed { exposed.add(step.at) }
      if content.kind is :consent { has_agreed = content.answers[step.answer].gives_consent }
    }
  }

  for at, found in consent.bypasses(form.questions) {
    expect (found is not none) == exposed.has(at)
  }
}

// ## On a store that the earlier build wrote

data EventV1 { at: Moment, person_id: Text, act: Act, question: Question? }

type StateV1 {
  forms: store.Table<Text, FormV1> = store.Table(),
  history: store.Table<(Text, Text), EventV1> = store.Table(),
}

StateV1 is store.Tables

StateV1 is saved_state.Stored {
  keeps_members = true
  keeps_jobs = true
  fn rules(_before: StateV1, _after: StateV1, edit _tx: saved_state.Tx) {}
}

const earlier_database = saved_state.Database<StateV1>.new()

// Saves Health, Photo and HIV, all approved, in a released form and in a draft.
fn save_earlier_forms() {
  review = Review.approved(Verdict { officer_id: "omar", at: Moment.epoch() })
  all = [
    ("health", yes_or_no("Health?", :consent)),
    ("photo", yes_or_no("Photo?", :consent, no: :end)),
    ("hiv", yes_or_no("HIV?", :sensitive)),
  ].map(((id, content)) => Question { id, author_id: "ann", content, review })
  draft = FormV1 { details: Details { title: "Flood survey" }, questions: all }
  with saved_state.Store = earlier_database.open(state.store_options) {
    earlier_database.change(rules.no_caller(), (db, _) => {
      db.forms.put("draft", draft)
      db.forms.put("released", FormV1 {
        ..draft,
        release: Release { coordinator_id: "cora", at: Moment.epoch() },
      })

      db.history.put(("draft", "0"), EventV1 {
        at: Moment.epoch(),
        person_id: "omar",
        act: :approved,
        question: all[2],
      })
    })
  }
}

fn either_build() -> u8 {
  if Env.get("BUILD") != "earlier" { return main.main() }
  save_earlier_forms() catch e { panic("{e}") }
  0
}

// Runs a scene on the new build, with the forms that the earlier one saved.
fn play_upgraded(form_id: Str, scene: fn(Office)) {
  settings: [Str] = ["BUILD=earlier", "ADMIN_EMAIL=admin@example.com", "ADMIN_PASSWORD=a-password"]
  scenarios.run(either_build, settings: settings, () => {
    start(["BUILD=new"])
    cora = signed_in("admin")
    scene(Office { cora, omar: cora, ann: cora, bo: cora, form_id })
  })
}

test "a form that was released earlier has no bypass and all its approvals, and names both consents"
    with scenarios, test_tabs {
  play_upgraded("released", office => {
    expect office.question("hiv").content.consents == ["health", "photo"]
    tab = office.open(office.cora, "routes")
    expect tab.is_visible("Released") and tab.is_visible("Consent comes first")
    expect tab.is_visible("3 of 3")
  })
}

test "an earlier decision counts as one on the consents that the upgrade named" with scenarios {
  play_upgraded("draft", office => {
    upgraded = office.question("hiv")
    _ = office.add(office.cora, yes_or_no("Visit?", :consent), before: "hiv")
    kill()
    start(["BUILD=new"])
    expect office.question("hiv") == upgraded
    expect office.cora.send(Server.history.last_decided(office.form_id)) == [upgraded]
  })
}
