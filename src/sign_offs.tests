// Nobody releases a form, or decides on a question, without being told once that it has changed.
// The tab is that of Cy, a second coordinator, or Olga, a second officer.
import test_tabs { becomes_true, BrowserTab, css, wait }
import server/scenarios { TestClient }
import ./account { sign_in_by_form, signed_in }
import ./helpers { new_office, Office, yes_or_no }
import ./main { play }
import ./people { invited }
import ./releases { press_release }

with scenarios, test_tabs

const warning =
  "That wasn't saved, because this has changed since you opened it. Please check it and try again."

fn cy() -> TestClient { invited("cy", :coordinator).0 }
fn olga() -> TestClient { invited("olga", :officer).0 }

fn expect_stop(office: Office, tab: BrowserTab, press: fn()) {
  revision = office.shown().revision
  press()
  expect office.shown().revision == revision and tab.has_text(css("body"), warning)
}

fn expect_save(office: Office, tab: BrowserTab, press: fn()) {
  revision = office.shown().revision
  press()
  expect office.shown().revision == revision + 1 and not tab.has_text(css("body"), warning)
}

// A change of password on another device ends the tab's session.
fn while_signed_out(tab: BrowserTab, name: Str, meanwhile: fn()) {
  signed_in(name).send(Server.account.change_password("a-password", "a-password"))
  expect becomes_true(1m, () => tab.is_visible("Your session has ended."))
  meanwhile()
  sign_in_by_form(tab, name, "a-password")
}

fn remove_own(tab: BrowserTab, number: Str) {
  tab.click("Questions")
  tab.click("More for {number}")
  tab.click("Remove")
  tab.click("Remove question")
}

type Connection = slow_request | slow_reply | lost_reply | offline

// Presses a button that saves, and does `meanwhile` before the page hears that it has.
fn save_badly(tab: BrowserTab, button: Str, connection: Connection, meanwhile: fn()) {
  tab.set_network(match connection {
    :slow_request => :late_request(5s)
    :slow_reply => :late_reply(5s)
    :lost_reply => :lost_reply(1)
    :offline => :offline
  })

  tab.click(button)
  wait(if connection is :lost_reply { 1s } else { 2s })
  meanwhile()
  tab.set_network(:ok)
  wait(20s)
}

fn type_title(tab: BrowserTab, title: Str) {
  tab.click("More for this form")
  tab.click("Change title or target")
  tab.type("Title", title)
}

test "signing in again doesn't get a release past the warning" {
  play(() => {
    office = new_office()
    roof = office.add(office.ann, yes_or_no("Is your roof sound?"))
    tab = office.open(cy(), "questions")
    tab.click("Release")
    is_reworded = each(true, false)
    while_signed_out(tab, "cy", () => {
      if is_reworded {
        office.rewrite(office.ann, roof, yes_or_no("Is anyone here HIV positive?"))
      }
    })

    if is_reworded { expect_stop(office, tab, () => press_release(tab)) }
    expect_save(office, tab, () => press_release(tab))
    expect tab.is_visible("Released")
  })
}

test "signing in again doesn't get Approve or Send back past the warning" {
  play(() => {
    office = new_office()
    id = office.add(office.ann, yes_or_no("Is anyone ill?", :sensitive))
    tab = office.open(olga(), "approvals")
    while_signed_out(tab, "olga", () => {
      office.rewrite(office.ann, id, yes_or_no("Who here has HIV?", :sensitive))
    })

    is_approving = each(true, false)
    if not is_approving {
      tab.click("Send back Q1")
      tab.type("What has to change?", "Let them decline.")
    }

    deciding = if is_approving { "Approve Q1" } else { "Send it back" }
    expect_stop(office, tab, () => tab.click(deciding))
    expect_save(office, tab, () => tab.click(deciding))
    expect office.question(id).review.verdict()?.note
      == if is_approving { "" } else { "Let them decline." }
  })
}

test "waiting, and then removing their own question, doesn't get a release past the warning" {
  play(() => {
    office = new_office()
    roof = office.add(office.ann, yes_or_no("Is your roof sound?"))
    coordinator = cy()
    _ = office.add(coordinator, yes_or_no("Water?"))
    tab = office.open(coordinator, "questions")
    tab.click("Release")
    is_reworded = each(true, false)
    if is_reworded {
      office.rewrite(office.ann, roof, yes_or_no("Is anyone here HIV positive?"))
    }

    wait(each(11m, 24h))
    remove_own(tab, "Q2")
    if is_reworded { expect_stop(office, tab, () => press_release(tab)) }
    expect_save(office, tab, () => press_release(tab))
    expect tab.is_visible("Released")
  })
}

test "waiting, and then approving another question, doesn't get a decision past the warning" {
  play(() => {
    office = new_office()
    ids = ["Hurt?", "Hungry?", "Ill?"].map(it => office.add(office.ann, yes_or_no(it, :sensitive)))
    tab = office.open(olga(), "approvals")
    office.rewrite(office.ann, ids[2], yes_or_no("Who here has HIV?", :sensitive))
    wait(11m)
    expect_save(office, tab, () => tab.click("Approve Q2"))
    expect_stop(office, tab, () => tab.click("Approve Q3"))
    expect_save(office, tab, () => tab.click("Approve Q3"))
    expect office.waiting() == ["Hurt?"]
  })
}

test "a title that's slow to save doesn't get a release past the warning" {
  play(() => {
    office = new_office()
    roof = office.add(office.ann, yes_or_no("Roof?"))
    tab = office.open(cy(), "release")
    type_title(tab, "Storm survey")
    is_reworded = each(true, false)
    save_badly(tab, "Save", each(Connection.all), () => {
      if is_reworded { office.rewrite(office.ann, roof, yes_or_no("HIV?")) }
    })

    expect tab.texts(css("h1")) == ["Storm survey"]
    if is_reworded { expect_stop(office, tab, () => press_release(tab)) }
    expect_save(office, tab, () => press_release(tab))
    expect tab.is_visible("Released")
  })
}
