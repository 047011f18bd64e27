// Nobody releases a form, or decides on a question, without being told once that it has changed.
// Cy is a second coordinator, and Olga a second officer.
import test_tabs { becomes_true, BrowserTab, css, wait }
import server/scenarios { kill, start, TestClient }
import ../share/form_details { Details }
import ../share/question { Content, Kind, position_of, Wording }
import ./account { sign_in_by_form, signed_in }
import ./helpers { go_to_remove, new_office, Office, yes_or_no }
import ./main { play }
import ./people { invited }
import ./samples { fill_and_approve }

with scenarios, test_tabs

fn cy() -> TestClient { invited("cy", :coordinator).0 }
fn olga() -> TestClient { invited("olga", :officer).0 }

const usual_warning = "That wasn't saved, because this has changed since you opened it."

fn expect_stop(office: Office, tab: BrowserTab, warning: Str = usual_warning, press: fn()) {
  revision = office.shown().revision
  press()
  expect office.shown().revision == revision and tab.has_text(css("body"), warning)
}

fn expect_save(office: Office, tab: BrowserTab, press: fn()) {
  revision = office.shown().revision
  press()
  expect office.shown().revision == revision + 1
    and not tab.has_text(css("body"), "has changed since")
}

fn press_release(tab: BrowserTab) {
  if not tab.is_visible("Release") { tab.click(css("a.back")) }
  tab.click("Release")
  tab.click("Release form")
  tab.click("Release it")
}

// What someone else does to the form. The first four are done to one of Ann's questions.
type Change = reword | reword_and_undo | move | remove | add | rename

// Returns whether that edited the question with this id.
fn make_change(office: Office, id: Str, change: Change) -> Bool {
  content = office.question(id).content
  match change {
    :reword | :reword_and_undo => {
      office.rewrite(office.ann, id, Content { ..content, wording: Wording("{content.wording}?") })
      if change is :reword_and_undo { office.rewrite(office.ann, id, content) }
    }
    :move => {
      first = office.questions()[0].id
      office.move(office.ann, id, if first == id { none } else { first })
    }
    :remove => office.remove(office.ann, id)
    :add => _ = office.add(office.bo, yes_or_no("HIV?"))
    :rename => office.set_details(invited("dee", :coordinator).0, Details { title: "Other" })
  }

  change is :reword | :reword_and_undo
}

// A change of password on another device ends the tab's session. It then shows the dialog, though
// in Chromium a page that nobody has touched reloads itself, and shows a visitor's form.
fn while_signed_out(tab: BrowserTab, name: Str, meanwhile: fn()) {
  signed_in(name).send(Server.account.change_password("a-password", "a-password"))
  expect becomes_true(1m, () => tab.is_visible("Sign in"))
  meanwhile()
  sign_in_by_form(tab, name, "a-password")
}

type Connection = slow_request | slow_reply | lost_reply | offline

// Presses a button that saves, and does `meanwhile` before the page hears that it has.
fn save_badly(tab: BrowserTab, button: Str, connection: Connection, meanwhile: fn()) {
  tab.set_network(match connection {
    :slow_request => :late_request(5s)
    :slow_reply => :late_reply(5s)
    :lost_reply => :lost_reply(1)
    :offline => :offline
  })

  tab.click(button)
  wait(if connection is :lost_reply { 1s } else { 2s })
  meanwhile()
  tab.set_network(:ok)
  wait(20s)
}

fn type_title(tab: BrowserTab, title: Str) {
  tab.click("More for this form")
  tab.click("Change title or target")
  tab.type("Title", title)
}

// ## Changes that stop a press, and changes that don't

// When the page hears of a change.
type Arrival = while_reading | while_pressing | with_next_screen

test "wherever the coordinator was in a form, any change since they opened it stops a release once" {
  set_time_limit(2m)
  play(() => {
    office = new_office()
    water = office.add(office.ann, yes_or_no("Water?"))
    _ = office.add(office.bo, yes_or_no("Roof?"))
    screen =
      each("questions", "routes", "rehearse", "approvals", "release", "history", "paper", "new")
    tab = office.open(office.cora, screen)
    arrival = each(Arrival.all)
    if arrival is :with_next_screen { tab.set_network(:offline) }
    _ = make_change(office, water, each(Change.all))
    if arrival is not :while_pressing { wait(5s) }
    tab.set_network(:ok)

    // Going to Release fetches the form. A page that's already there hasn't had the change yet.
    is_behind = screen == "release" and arrival is :while_pressing
    warning = if is_behind { "This form has changed since you opened it." } else { usual_warning }
    expect_stop(office, tab, warning: warning, () => press_release(tab))
    expect_save(office, tab, () => press_release(tab))
    expect office.shown().release is not none
  })
}

test "a question that's added while the coordinator is confirming stops the release" {
  play(() => {
    office = new_office()
    _ = fill_and_approve(office)
    tab = office.open(office.cora, "release")
    tab.click("Release form")
    _ = office.add(office.bo, yes_or_no("One more?"))
    expect becomes_true(15s, () => tab.texts(css(".stats dd")).has("3"))
    expect_stop(office, tab, () => tab.click("Release it"))
  })
}

test "a coordinator's own change doesn't stop their release, nor does one to another form" {
  play(() => {
    office = new_office()
    _ = office.add(office.cora, yes_or_no("Water?"))
    other = office.another_form()
    tab = other.open(office.cora, "questions")
    _ = other.add(office.ann, yes_or_no("Roof?"))
    expect becomes_true(15s, () => tab.is_visible("Roof?"))

    tab.click("Forms")
    tab.click("Flood survey")
    reword_first(tab, "Clean water?")
    expect_save(office, tab, () => press_release(tab))
    expect office.shown().release is not none and office.wordings() == ["Clean water?"]
  })
}

// The history lets a person's own lines through, so it's `Seen` alone that stops these.
test "a change of their own from another tab stops a release or a decision once" {
  play(() => {
    office = new_office()
    water = office.add(office.cora, yes_or_no("Water?"))
    (coras, omars) = (office.open(office.cora, "questions"), office.open(office.omar, "approvals"))
    if each(true, false) {
      office.rewrite(office.cora, water, yes_or_no("Clean water?"))
      wait(5s)
      expect_stop(office, coras, () => press_release(coras))
      expect_save(office, coras, () => press_release(coras))
    } else {
      office.send_back(water, "Why ask?")
      office.approve(water)
      wait(5s)
      expect_stop(office, omars, () => decide(office, omars, water, false))
      expect_save(office, omars, () => decide(office, omars, water, false))
    }
  })
}

test "a coordinator's own edit doesn't hide an earlier change by someone else" {
  play(() => {
    office = new_office()
    _ = office.add(office.cora, yes_or_no("Water?"))
    tab = office.open(office.cora, "questions")
    _ = office.add(office.ann, yes_or_no("HIV?"))
    wait(each(5s, 20m))
    reword_first(tab, "Clean water?")
    expect_stop(office, tab, () => press_release(tab))
  })
}

fn reword_first(tab: BrowserTab, wording: Str) {
  tab.click("Edit Q1")
  tab.type("Question, as it's read aloud", wording)
  tab.click("Save")
}

test "a coordinator goes straight from one version's release to the next's" {
  play(() => {
    office = new_office()
    _ = office.add(office.ann, yes_or_no("Water?"))
    tab = office.open(office.cora, "questions")
    press_release(tab)
    tab.click("Start version 2")
    tab.click("Start it")
    press_release(tab)
    expect tab.texts(css(".form-facts > *")) == ["Released", "Version 2", "See version 1"]
  })
}

type Standing = unmarked | waiting | sent_back | approved

fn add_standing(office: Office, standing: Standing) -> Text {
  kind: Kind = if standing is :unmarked { :ordinary } else { :sensitive }
  id = office.add(office.ann, yes_or_no("Ill?", kind))
  if standing is :sent_back { office.send_back(id, "Why ask?") }
  if standing is :approved { office.approve(id) }
  id
}

test "wherever a question stood, an edit stops the decision that the officer was about to make" {
  play(() => {
    office = new_office()
    if each(true, false) { _ = add_standing(office, :waiting) }
    is_approving = each(true, false)
    standing: Standing = if is_approving {
      each(:waiting, :sent_back)
    } else {
      each(:unmarked, :waiting, :approved)
    }

    id = add_standing(office, standing)
    tab = office.open(office.omar, "approvals")
    deciding = last_button(office, tab, id, is_approving)
    office.rewrite(office.ann, id, yes_or_no("HIV?", each(Kind.all)))
    expect becomes_true(15s, () => tab.is_visible(css("h3", text: "HIV?")))
    if each(true, false) { wait(1s) }
    expect_stop(office, tab, () => tab.click(deciding))
    if is_approving { expect office.question(id).review is :waiting }

    // They've been told now, and their note is still there.
    expect_save(office, tab, () => tab.click(deciding))
    review = office.question(id).review
    expect (review is :approved(_)) == is_approving
    expect review.verdict()?.note == if is_approving { "" } else { "Let them decline." }
  })
}

test "an edit stops a decision once, even if it's what brought the Approve button" {
  play(() => {
    office = new_office()
    id = office.add(office.ann, yes_or_no("Ill?", each(:ordinary, :sensitive)))
    office.approve_all()
    tab = office.open(olga(), "approvals")
    office.rewrite(office.ann, id, yes_or_no("HIV?", :sensitive))
    wait(5s)
    expect_stop(office, tab, () => decide(office, tab, id, each(true, false)))
    expect_save(office, tab, () => decide(office, tab, id, each(true, false)))
  })
}

test "a look at another screen doesn't get a decision past the warning" {
  play(() => {
    office = new_office()
    id = office.add(office.ann, yes_or_no("Ill?", :sensitive))
    tab = office.open(olga(), "approvals")
    if each(true, false) {
      office.rewrite(office.ann, id, yes_or_no("HIV?", :sensitive))
    } else {
      office.send_back(id, "Why ask?")
    }

    tab.click("Routes")
    if each(true, false) { tab.click("Approvals") } else { tab.back() }
    expect_stop(office, tab, () => tab.click("Approve Q1"))
    expect_save(office, tab, () => tab.click("Approve Q1"))
  })
}

test "a question that's added while the queue is open hasn't changed" {
  play(() => {
    office = new_office()
    tab = office.open(olga(), "approvals")
    _ = office.add(office.ann, yes_or_no("Ill?", :sensitive))
    wait(5s)
    expect_save(office, tab, () => tab.click("Approve Q1"))
  })
}

test "a reload, or opening the form again from the list, begins afresh" {
  play(() => {
    office = new_office()
    roof = office.add(office.ann, yes_or_no("Roof?"))
    tab = office.open(cy(), "release")
    if each(true, false) { while_signed_out(tab, "cy", () => tab.reload()) }
    office.rewrite(office.ann, roof, yes_or_no("Walls?"))
    wait(5s)
    if each(true, false) {
      tab.reload()
    } else {
      tab.click("Forms")
      tab.click("Flood survey")
    }

    expect_save(office, tab, () => press_release(tab))
  })
}

test "following the link to the next version opens that afresh" {
  play(() => {
    first = new_office()
    roof = first.add(first.ann, yes_or_no("Roof?"))
    second = first.release_and_go_on()
    tab = first.open(cy(), "questions")
    second.rewrite(second.ann, roof, yes_or_no("Walls?"))
    tab.click("See version 2")
    if each(true, false) {
      second.rewrite(second.ann, roof, yes_or_no("Doors?"))
      expect_stop(second, tab, () => press_release(tab))
    }

    expect_save(second, tab, () => press_release(tab))
    expect second.shown().release is not none
  })
}

// ## Sign-ins, waits and slow saves

test "signing in again doesn't get a release past the warning" {
  play(() => {
    office = new_office()
    roof = office.add(office.ann, yes_or_no("Is your roof sound?"))
    tab = office.open(cy(), "questions")
    tab.click("Release")
    is_reworded = each(true, false)
    while_signed_out(tab, "cy", () => {
      if is_reworded {
        office.rewrite(office.ann, roof, yes_or_no("Is anyone here HIV positive?"))
      }
    })

    if is_reworded { expect_stop(office, tab, () => press_release(tab)) }
    expect_save(office, tab, () => press_release(tab))
    expect tab.is_visible("Released")
  })
}

test "signing in again doesn't get Approve or Send back past the warning" {
  play(() => {
    office = new_office()
    id = office.add(office.ann, yes_or_no("Is anyone ill?", :sensitive))
    tab = office.open(olga(), "approvals")
    while_signed_out(tab, "olga", () => {
      office.rewrite(office.ann, id, yes_or_no("Who here has HIV?", :sensitive))
    })

    is_approving = each(true, false)
    if not is_approving {
      tab.click("Send back Q1")
      tab.type("What has to change?", "Let them decline.")
    }

    deciding = if is_approving { "Approve Q1" } else { "Send it back" }
    expect_stop(office, tab, () => tab.click(deciding))
    expect_save(office, tab, () => tab.click(deciding))
    expect office.question(id).review.verdict()?.note
      == if is_approving { "" } else { "Let them decline." }
  })
}

test "signing in again doesn't get past the warning if the page has become a visitor's" {
  play(() => {
    office = new_office()
    id = office.add(office.ann, yes_or_no("Is anyone ill?", :sensitive))
    tab = office.open(olga(), "approvals")
    is_reworded = each(true, false)
    while_signed_out(tab, "olga", () => {
      tab.reload()
      if is_reworded {
        office.rewrite(office.ann, id, yes_or_no("Who here has HIV?", :sensitive))
      }
    })

    if is_reworded { expect_stop(office, tab, () => tab.click("Approve Q1")) }
    expect_save(office, tab, () => tab.click("Approve Q1"))
  })
}

test "waiting, and then removing their own question, doesn't get a release past the warning" {
  play(() => {
    office = new_office()
    roof = office.add(office.ann, yes_or_no("Is your roof sound?"))
    coordinator = cy()
    _ = office.add(coordinator, yes_or_no("Water?"))
    tab = office.open(coordinator, "questions")
    tab.click("Release")
    is_reworded = each(true, false)
    if is_reworded {
      office.rewrite(office.ann, roof, yes_or_no("Is anyone here HIV positive?"))
    }

    wait(each(11m, 24h))
    tab.click("Questions")
    _ = go_to_remove(tab, "Q2")
    tab.click("Remove question")
    if is_reworded { expect_stop(office, tab, () => press_release(tab)) }
    expect_save(office, tab, () => press_release(tab))
    expect tab.is_visible("Released")
  })
}

test "waiting, and then approving another question, doesn't get a decision past the warning" {
  play(() => {
    office = new_office()
    ids = ["Hurt?", "Hungry?", "Ill?"].map(it => office.add(office.ann, yes_or_no(it, :sensitive)))
    tab = office.open(olga(), "approvals")
    office.rewrite(office.ann, ids[2], yes_or_no("Who here has HIV?", :sensitive))
    wait(11m)
    expect_save(office, tab, () => tab.click("Approve Q2"))
    expect_stop(office, tab, () => tab.click("Approve Q3"))
    expect_save(office, tab, () => tab.click("Approve Q3"))
    expect office.waiting() == ["Hurt?"]
  })
}

test "a title that's slow to save doesn't get a release past the warning" {
  play(() => {
    office = new_office()
    roof = office.add(office.ann, yes_or_no("Roof?"))
    tab = office.open(cy(), "release")
    type_title(tab, "Storm survey")
    is_reworded = each(true, false)
    save_badly(tab, "Save", each(Connection.all), () => {
      if is_reworded { office.rewrite(office.ann, roof, yes_or_no("HIV?")) }
    })

    expect tab.texts(css("h1")) == ["Storm survey"]
    if is_reworded { expect_stop(office, tab, () => press_release(tab)) }
    expect_save(office, tab, () => press_release(tab))
    expect tab.is_visible("Released")
  })
}

// ## Whatever happens in between

// What can befall a tab while somebody else makes a change.
type Spell = moment | minutes | day | signed_out | made_a_visitor | offline | restart

fn sit_through(tab: BrowserTab, name: Str, spell: Spell, meanwhile: fn()) {
  match spell {
    :moment | :minutes | :day => meanwhile()
    :signed_out => while_signed_out(tab, name, meanwhile)
    :made_a_visitor => while_signed_out(tab, name, () => {
      tab.reload()
      meanwhile()
    })
    :offline => {
      tab.set_network(:offline)
      meanwhile()
      wait(1m)
      tab.set_network(:ok)
    }
    :restart => {
      kill()
      start([])
      meanwhile()
    }
  }

  wait(match spell {
    :minutes => 11m
    :day => 24h
    else => 20s
  })
}

type Screen = questions | routes | approvals | release | history

fn go_to(tab: BrowserTab, screen: Screen) {
  tab.click(css("[role=tab]", text: "{screen.name[..1].upper_ascii()}{screen.name[1..]}"))
}

// These can be made again and again, and leave the form with the same questions.
type Repeatable = Change where it is :reword | :reword_and_undo | :move

type CoordinatorStep =
  | sit(Spell)
  | go(Screen)
  | go_offline(Screen)
  | go_and_come_back(Screen)
  | rename(Connection)
  | add_and_remove
  | press_if_changed

test "a release is stopped once just if someone else has changed the form, whatever else happens" (
  steps: [(CoordinatorStep, Repeatable?); 4],
) {
  set_time_limit(5m)
  play(() => {
    office = new_office()
    ids = ["Roof?", "Water?"].map(it => office.add(office.ann, yes_or_no(it)))
    tab = office.open(cy(), "questions")
    var is_untold = false
    for n, (step, change) in steps {
      if step is :press_if_changed and is_untold {
        expect_stop(office, tab, () => press_release(tab))
        is_untold = false
      }

      take_step(tab, step, "Title {n}", () => {
        if change is some(made) {
          _ = make_change(office, ids[0], made)
          is_untold = true
        }
      })
    }

    if is_untold { expect_stop(office, tab, () => press_release(tab)) }
    expect_save(office, tab, () => press_release(tab))
  })
}

fn take_step(tab: BrowserTab, step: CoordinatorStep, words: Str, meanwhile: fn()) {
  match step {
    :sit(spell) => sit_through(tab, "cy", spell, meanwhile)
    :go(screen) => {
      meanwhile()
      go_to(tab, screen)
    }
    :go_offline(screen) => sit_through(tab, "cy", :offline, () => {
      go_to(tab, screen)
      meanwhile()
    })
    :go_and_come_back(screen) => {
      go_to(tab, screen)
      tab.click("Paper copy")
      meanwhile()
      tab.back()
    }
    :rename(connection) => {
      type_title(tab, words)
      save_badly(tab, "Save", connection, meanwhile)
    }
    :add_and_remove => {
      tab.click("Add a question")
      tab.type("Question, as it's read aloud", words)
      tab.type("Team that's asking", "Health")
      tab.press_in("Add question", "enter")
      tab.click("Questions")
      _ = go_to_remove(tab, "Q3")
      tab.click("Remove question")
      meanwhile()
    }
    :press_if_changed => meanwhile()
  }

  wait(2s)
}

type Which = Int where 0 <= it <= 1
type OfficerStep = sit(Spell) | leave_queue | decide(Which, Bool) | decide_badly(Which, Connection)

test "a decision is stopped once just if its question changed while the queue was open" (
  kind: Kind,
  steps: [(OfficerStep, Which, Repeatable?); 4],
) {
  set_time_limit(5m)
  play(() => {
    office = new_office()
    ids = [
      office.add(office.ann, yes_or_no("Ill?", :sensitive)),
      office.add(office.ann, yes_or_no("Roof?", kind)),
    ]
    tab = office.open(olga(), "approvals")
    var is_untold = [false, false]
    for (step, target, change) in steps {
      if step is :decide(which, _) | :decide_badly(which, _) and is_untold[which] {
        expect_stop(office, tab, () => decide(office, tab, ids[which], true))
        is_untold[which] = false
      }

      var is_changed = false
      match step {
        :sit(spell) => sit_through(tab, "olga", spell, () => {
          is_changed = change is some(made) and make_change(office, ids[target], made)
        })
        :leave_queue => {
          go_to(tab, :routes)
          if change is some(made) { _ = make_change(office, ids[target], made) }
          go_to(tab, :approvals)
        }
        :decide(which, would_approve) => {
          expect_save(office, tab, () => decide(office, tab, ids[which], would_approve))
          is_changed = change is some(made) and make_change(office, ids[target], made)
        }
        :decide_badly(which, connection) => {
          save_badly(tab, last_button(office, tab, ids[which], true), connection, () => {
            is_changed = change is some(made) and make_change(office, ids[target], made)
          })

          // The change may have overtaken the press, which was then the one to be stopped.
          if tab.has_text(css("body"), "has changed since") {
            expect is_changed and which == target
            is_changed = false
          }
        }
      }

      if is_changed { is_untold[target] = true }
      close_dialog(tab)
      wait(2s)
    }

    for which, id in ids {
      if is_untold[which] {
        expect_stop(office, tab, () => decide(office, tab, id, false))
      }

      expect_save(office, tab, () => decide(office, tab, id, false))
    }
  })
}

fn decide(office: Office, tab: BrowserTab, id: Str, would_approve: Bool) {
  tab.click(last_button(office, tab, id, would_approve))
}

// Gets as far as the last press of a decision. If only the other decision is offered, it's that.
fn last_button(office: Office, tab: BrowserTab, id: Str, would_approve: Bool) -> Text {
  close_dialog(tab)
  number = "Q{(position_of(office.questions(), id) else panic("it's in the form")) + 1}"
  if tab.is_visible("Approve {number}")
      and (would_approve or not tab.is_visible("Send back {number}")) {
    return "Approve {number}"
  }

  tab.click("Send back {number}")
  tab.type("What has to change?", "Let them decline.")
  "Send it back"
}

// A Send back that's stopped leaves its dialog open.
fn close_dialog(tab: BrowserTab) {
  if tab.is_visible("Cancel") { tab.click("Cancel") }
}
