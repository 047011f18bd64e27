// Starting the next version of a released form, and discarding a draft.
import calls { Seen }
import tasks
import test_tabs { css }
import server/scenarios
import ./forms
import ./helpers { new_office, yes_or_no }
import ./history
import ./main { play }
import ./samples { fill_and_approve }
import ../share/question
import ./releases

with scenarios

test "the next version has the same questions and authors, but needs approving again" {
  play(() => {
    first = new_office()
    (_, illness) = fill_and_approve(first)
    first.release()
    released = first.questions()
    second = first.next_version()
    expect second.questions() == released.map(one => question.Question { ..one, review: :waiting })
    expect second.release() fails e and e.message.contains("the officer's approval")

    expect second.rewrite(second.cora, illness, yes_or_no("Mine?")) fails e and e.kind is :forbidden
    second.rewrite(second.bo, illness, yes_or_no("Unwell?", :sensitive))
    expect first.questions() == released
  })
}

test "only a coordinator starts a next version, only of a released form, and only one" {
  play(() => {
    office = new_office()
    _ = fill_and_approve(office)
    call = Server.releases.start_next_version(office.form_id)
    expect office.cora.send(call) fails e and e.message.contains("still a draft")
    office.release()
    expect office.ann.send(call) fails e and e.kind is :forbidden
    simulate(only: [], () => {
      ids = tasks.map_index(3, _ => office.cora.send(call))
      expect Set.of(ids).size == 1 and office.ann.send(Server.forms.list()).size == 2
    })
  })
}

test "a coordinator can't discard a draft that has someone else's question" {
  play(() => {
    office = new_office()
    discard = Server.forms.discard(office.form_id, Seen.of(office.shown().revision))
    expect office.ann.send(discard) fails e and e.kind is :forbidden
    _ = office.add(office.cora, yes_or_no("Roof?"))
    expect office.cora.send(discard) fails e and e.code == "changed_elsewhere"
    _ = office.add(office.ann, yes_or_no("Water?"))
    expect office.discard() fails e
      and e.message == "This form has other people's questions, so it can't be discarded."
  })
}

test "a coordinator discards an empty draft" with test_tabs {
  play(() => {
    office = new_office()
    tab = office.open(office.cora, "routes")
    tab.click("More for this form")
    tab.click("Discard this draft")
    tab.click("Discard")
    expect tab.address() == "/" and tab.has_text(css("main"), "There are no forms yet.")
    expect office.open(office.ann, "routes").has_text(css("h1"), "It may have been discarded.")
  })
}

test "a coordinator starts the next version, and the two link to each other" with test_tabs {
  play(() => {
    office = new_office()
    _ = fill_and_approve(office)
    office.release()
    tab = office.open(office.cora, "release")
    tab.click("Start version 2")
    tab.click("Start it")
    expect tab.texts(css(".form-facts > *")) == ["Draft", "Version 2", "See version 1"]
    tab.click("Approvals")
    expect tab.count(css("p", text: "It's the same as when it was last approved.")) == 2
    tab.click("See version 1")
    expect tab.texts(css(".form-facts > *")) == ["Released", "Version 1", "See version 2"]
    tab.click("Release")
    expect not tab.is_visible("Start version 2")
  })
}

test "a decision in the next version replaces the approval in the one before" {
  play(() => {
    first = new_office()
    (consent, illness) = fill_and_approve(first)
    second = first.release_and_go_on()
    second.send_back(illness, "Not this time.")
    expect second.omar.send(Server.history.last_decided(second.form_id))
      == [second.question(illness), first.question(consent)]
  })
}
