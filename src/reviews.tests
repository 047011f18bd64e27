import tasks
import test_tabs { becomes_true, css, wait }
import server/scenarios
import ./account { id_of }
import ./helpers { new_office, yes_or_no }
import ./main { play }
import ./people { invited }

with scenarios

test "sensitive and consent questions wait for approval, and ordinary ones don't" {
  play(() => {
    office = new_office()
    for kind in question.Kind.all { _ = office.add(office.ann, yes_or_no("Well?", kind)) }
    expect office.questions().map(one => copy one.review) == [:not_needed, :waiting, :waiting]
  })
}

test "any edit cancels that question's approval, and no other's" {
  play(() => {
    office = new_office()
    original = yes_or_no("Ill?", :sensitive)
    (id, other) = (office.add(office.ann, original), office.add(office.ann, original))
    office.approve(other)
    for edited in [
      yes_or_no("Unwell?", :sensitive),
      yes_or_no("Ill?", :sensitive, no: :end),
      yes_or_no("Ill?", :sensitive, seconds: 21),
      yes_or_no("Ill?", :sensitive, team: "Water"),
      yes_or_no("Ill?", :ordinary),
    ] {
      office.approve(id)
      office.rewrite(office.ann, id, original)
      expect office.question(id).review is :approved(_)
      office.rewrite(office.ann, id, edited)
      expect office.question(id).review is :waiting
      office.rewrite(office.ann, id, original)
      expect office.question(id).review is :waiting
    }

    expect office.question(other).review is :approved(_)
  })
}

test "only an officer decides, and not on their own question" {
  play(() => {
    office = new_office()
    seen = Seen.of(office.question(office.add(office.omar, yes_or_no("Ill?", :sensitive))))
    call = each(
      Server.reviews.approve(office.form_id, seen),
      Server.reviews.send_back(office.form_id, seen, "Why?"),
    )
    for other in [copy office.ann, copy office.cora] {
      expect other.send(call) fails e
        and e.message == "Only a data protection officer can approve a question or send it back."
    }

    expect office.omar.send(call) fails e
      and e.message == "Another officer has to review your own question."
    invited("olga", :officer).0.send(call)
  })
}

test "a second officer can't approve a question that's already approved" {
  play(() => {
    office = new_office()
    id = office.add(office.ann, yes_or_no("Ill?", :sensitive))
    office.approve(id)
    approved = office.shown()
    call = Server.reviews.approve(office.form_id, Seen.of(office.question(id)))
    expect invited("olga", :officer).0.send(call) fails e
      and e.message == "That question has already been approved."
    expect office.shown() == approved and approved.items[0].officer == "omar"
  })
}

test "an officer who has lost the role can't approve" {
  play(() => {
    office = new_office()
    id = office.add(office.ann, yes_or_no("Ill?", :sensitive))
    office.cora.send(Server.people.set_role(id_of(office.omar), :author))
    expect office.approve(id) fails e and e.kind is :forbidden
  })
}

test "an unmarked question that's sent back needs approval from then on" {
  play(() => {
    office = new_office()
    id = office.add(office.ann, yes_or_no("Religion?"))
    expect office.approve(id) fails e and e.message == "That question doesn't need approval."
    office.send_back(id, "This is sensitive.")
    expect office.question(id).review is :sent_back(verdict)
      and verdict.note == "This is sensitive."
    office.rewrite(office.ann, id, yes_or_no("Faith?"))
    expect office.question(id).review is :waiting
  })
}

test "if an edit and an approval race, the new wording is never approved" {
  play(() => {
    office = new_office()
    seen = office.question(office.add(office.ann, yes_or_no("Ill?", :sensitive)))
    simulate(only: [], () => {
      _ = tasks.map_index(2, i => if i == 0 {
        office.rewrite(office.ann, seen.id, yes_or_no("HIV?", :sensitive))
      } else {
        _ = office.omar.post_call(Server.reviews.approve(office.form_id, Seen.of(seen)))
      })

      saved = office.question(seen.id)
      expect saved.content.wording == "HIV?" and saved.review is :waiting
    })
  })
}

// ## Through the page

test "the officer approves one question and sends one back, which its author mends" with test_tabs {
  play(() => {
    office = new_office()
    _ = office.add(office.bo, yes_or_no("May we?", :consent))
    _ = office.add(office.bo, yes_or_no("Roof?"))
    _ = office.add(office.ann, yes_or_no("Ill?", :sensitive))
    tab = office.open(office.omar, "approvals")
    expect tab.texts(css(".pile-waiting h3")) == ["May we?", "Ill?"]
    tab.click("Approve Q1")
    tab.click("Send back Q3")
    tab.type("What has to change?", "Let them decline.")
    tab.click("Send it back")
    expect tab.texts(css(".pile h2"))
      == ["Sent back (1)", "Approved (1)", "Not marked as sensitive (1)"]
    expect tab.has_text(css(".pile-approved"), "Approved by omar")

    anns = office.open(office.ann, "approvals")
    expect anns.is_visible("omar: Let them decline.")
    expect not anns.is_visible("Approve Q3") and not anns.is_visible("Send back Q1")
    anns.click("Edit Q3")
    anns.click("Add an answer")
    anns.type("Answer 3", "Prefers not to say")
    anns.click("Save")
    expect becomes_true(15s, () => tab.texts(css(".pile-waiting h3")) == ["Ill?"])
    tab.click("Approve Q3")
    expect tab.has_text(css("body"), "has changed since")
    tab.click("Approve Q3")
    expect tab.is_visible("No question is waiting for approval.")
  })
}

test "a question is only sent back with a note of up to 1,000 characters" with test_tabs {
  play(() => {
    office = new_office()
    id = office.add(office.ann, yes_or_no("Ill?", :sensitive))
    tab = office.open(office.omar, "approvals")
    tab.click("Send back Q1")
    tab.type("What has to change?", "a".repeat(1_001))
    tab.click("Send it back")
    expect tab.has_text(css("dialog"), "Say what has to change, in up to 1,000 characters.")
    expect office.question(id).review is :waiting

    tab.type("What has to change?", "a".repeat(1_000))
    tab.click("Send it back")
    expect office.question(id).review is :sent_back(verdict) and verdict.note == "a".repeat(1_000)
  })
}

test "the officer sees what has changed since their latest decision" with test_tabs {
  play(() => {
    office = new_office()
    id = office.add(office.ann, yes_or_no("Is anyone here ill today?", :sensitive))
    office.approve(id)
    office.rewrite(office.ann, id, yes_or_no("Is anyone here hurt today?", :sensitive))
    office.send_back(id, "Be precise.")
    office.rewrite(office.ann, id, yes_or_no("Is anyone here bleeding today?", :sensitive))
    tab = office.open(office.omar, "approvals")
    expect tab.texts(css(".changes > p"))
      == ["Changes since it was last sent back:", "The note was: “Be precise.”"]
    expect tab.has_text(css(".changes del"), "hurt")
      and tab.has_text(css(".changes ins"), "bleeding")
  })
}

test "after a decision, the keyboard goes on to the next question that's waiting" with test_tabs {
  play(() => {
    office = new_office()
    for _ in 0..2 { _ = office.add(office.ann, yes_or_no("Ill?", :sensitive)) }
    tab = office.open(office.omar, "approvals")
    if each(true, false) {
      tab.press_in("Approve Q1", "enter")
    } else {
      tab.press_in("Send back Q1", "enter")
      tab.type("What has to change?", "Let them decline.")
      tab.press_in("Send it back", "enter")
    }

    tab.press("tab")
    expect tab.is_focused("Send back Q2")
  })
}

test "the officer isn't told that a question has been removed when it has only moved"
    with test_tabs {
  play(() => {
    office = new_office()
    roof = office.add(office.bo, yes_or_no("Roof?"))
    id = office.add(office.ann, yes_or_no("May we?", :consent, no: :to(roof)), before: roof)
    office.approve(id)
    office.rewrite(office.ann, id, yes_or_no("May we?", :consent, no: :end))
    office.move(office.bo, roof, id)
    tab = office.open(office.omar, "approvals")
    expect tab.texts(css(".changes del")).join(" ") == "Go to Q1"
  })
}
