import tasks
import test_tabs { becomes_true, css }
import server/scenarios { kill, start }
import ../share/form_details { Details }
import ./helpers { new_office, yes_or_no }
import ./main { play }
import ./questions { NewQuestion }
import ./samples { example_office, fill_and_approve }

with scenarios

test "an empty form isn't released" {
  play(() => {
    expect new_office().release() fails e and e.message == "This form has no questions yet."
  })
}

test "another team's skip over the consent question stops the release, until it's mended" {
  play(() => {
    office = new_office()
    (consent, illness) = fill_and_approve(office)
    met = office.add(office.bo, yes_or_no("Met before?", yes: :to(illness)), before: consent)
    expect office.release() fails e
      and e.message.contains("without a yes to a consent that it names")
    office.rewrite(office.bo, met, yes_or_no("Met before?", yes: :to(consent)))
    office.release()
    expect office.shown().release is not none
  })
}

test "a refusal that carries on, or a consent question that's removed, stops the release" {
  play(() => {
    office = new_office()
    (consent, _) = fill_and_approve(office)
    office.rewrite(office.ann, consent, yes_or_no("May we?", :consent))
    office.approve(consent)
    expect office.release() fails e
      and e.message.contains("without a yes to a consent that it names")
    office.remove(office.ann, consent)
    expect office.release() fails e
      and e.message.contains("without a yes to a consent that it names")
  })
}

test "a question that's waiting or sent back stops the release" {
  play(() => {
    office = new_office()
    (consent, _) = fill_and_approve(office)
    office.rewrite(office.ann, consent, yes_or_no("May we, please?", :consent, no: :end))
    expect office.release() fails e and e.message.contains("the officer's approval")
    office.approve(consent)
    office.send_back(office.add(office.bo, yes_or_no("Religion?")), "This is sensitive.")
    expect office.release() fails e and e.message.contains("the officer's approval")
  })
}

test "a skip to a removed question stops the release" {
  play(() => {
    office = new_office()
    roof = office.add(office.bo, yes_or_no("Roof?"))
    _ = office.add(office.ann, yes_or_no("Water?", no: :to(roof)), before: roof)
    office.remove(office.bo, roof)
    expect office.release() fails e and e.message.contains("has been removed")
  })
}

test "only a coordinator releases, and only the form that they saw" {
  play(() => {
    office = new_office()
    _ = fill_and_approve(office)
    call = Server.releases.release(office.form_id, Seen.of(office.shown().revision))
    for other in [copy office.ann, copy office.omar] {
      expect other.send(call) fails e and e.message == "Only a coordinator can release a form."
    }

    _ = office.add(office.bo, yes_or_no("One more?"))
    expect office.cora.send(call) fails e
      and e.message.contains("This form has changed since you opened it.")
  })
}

test "a released form refuses every change, even after a restart" {
  play(() => {
    office = new_office()
    (_, illness) = fill_and_approve(office)
    office.release()
    released = office.shown()
    kill()
    start([])

    refusal = "This form has been released, so it can't be changed."
    expect office.add(office.bo, yes_or_no("Late?")) fails e and e.message == refusal
    expect office.rewrite(office.bo, illness, yes_or_no("HIV?")) fails e and e.message == refusal
    expect office.remove(office.bo, illness) fails e and e.message == refusal
    expect office.send_back(illness, "Too late.") fails e and e.message == refusal
    expect office.set_details(office.cora, Details { title: "Other" }) fails e
      and e.message == refusal
    expect office.release() fails e and e.message == refusal
    expect office.shown() == released
  })
}

test "of a release and an unsafe question that race, exactly one is saved" {
  play(() => {
    office = new_office()
    (consent, _) = fill_and_approve(office)
    releasing = Server.releases.release(office.form_id, Seen.of(office.shown().revision))
    adding = Server.questions.add(office.form_id, NewQuestion {
      before: consent,
      content: yes_or_no("HIV?", :sensitive),
    })

    simulate(only: [], () => {
      replies = tasks.map_index(2, i => if i == 0 {
        office.cora.post_call(releasing)
      } else {
        office.bo.post_call(adding)
      })

      expect replies.count(reply => reply.status() == 200) == 1
      expect (office.shown().release is none) == office.wordings().has("HIV?")
    })
  })
}

test "a release is saved once, even if the server crashes or its disk fails" {
  play(() => {
    office = new_office()
    _ = fill_and_approve(office)
    call = Server.releases.release(office.form_id, Seen.of(office.shown().revision))
    same_call = office.cora.with_header("idempotency-key", "release")
    _ = simulate(() => same_call.post_call(call))
    same_call.send(call)
    expect office.shown().release is not none and office.wordings() == ["May we?", "Ill?"]
  })
}

// ## Through the page

test "the checklist names what's holding a form up, and the coordinator then releases it"
    with test_tabs {
  play(() => {
    office = example_office()
    tab = office.open(office.cora, "release")
    expect tab.texts(css(".met h3")) == ["The form has questions", "Every skip leads somewhere"]
    expect tab.texts(css(".unmet p a")) == ["Q6", "Q7", "Q8", "Q3", "Q4", "Q6", "Q7", "Q8"]
    expect tab.texts(css(".unmet > a")) == ["See the routes", "See the queue"]
    expect tab.is_visible("2 checks have still to pass.") and tab.is_disabled("Release form")

    office.rewrite(office.cora, "example-2", yes_or_no("Registered?"))
    for number in [3, 4, 6, 7, 8] { office.approve("example-{number}") }
    tab.reload()
    expect not office.open(office.ann, "release").is_visible("Release form")
    expect office.ann.open_tab("/").count(css(".badge", text: "Ready to release")) == 1
    tab.click("Release form")
    expect tab.has_text(css("dialog"), "is 35 s over its target. Q11 will never be asked.")
    tab.click("Release it")
    expect tab.has_text(css("aside"), "Coordinator released this form on Mar 1, 2027")

    tab.click("Questions")
    expect not tab.is_visible("Edit Q1") and not tab.is_visible("Add a question")
    expect not office.open(office.omar, "approvals").is_visible("Send back Q3")
    expect office.open(office.ann, "new").has_text(css("main"), "has been released")
  })
}

test "a paper copy has every skip, and says that it's a draft until it's released" with test_tabs {
  play(() => {
    office = new_office()
    (_, illness) = fill_and_approve(office)
    roof = office.add(office.bo, yes_or_no("Roof?"))
    _ = office.add(office.bo, yes_or_no("Anyone else?", no: :to(roof)), before: illness)
    tab = office.open(office.ann, "questions")
    tab.click("Paper copy")
    expect tab.is_visible("Draft. Don't use this to interview anyone.")
    office.release()
    expect becomes_true(
      15s,
      () => tab.has_text(css(".paper"), "Version 1, released by Coordinator"),
    )
    expect tab.count(css(".draft-mark")) == 0
    expect tab.texts(css(".paper h2")) == ["May we?", "Anyone else?", "Ill?", "Roof?"]
    expect tab.texts(css(".tick:has(b)")) == ["[2] No → End the interview", "[2] No → Go to Q4"]
    expect tab.texts(css(".paper li:has(small) > b")) == ["Q1", "Q3"]
  })
}
