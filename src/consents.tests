// Consent for one thing isn't consent for another.
import test_tabs { becomes_true, css }
import server/scenarios
import ../share/findings { Findings }
import ../share/question { Content }
import ./helpers { new_office, Office, yes_or_no }
import ./main { play }

with scenarios

fn hiv_naming(consents: List<Text>) -> Content { yes_or_no("HIV?", :sensitive, consents: consents) }

// The answers on each bypass that's found.
fn bypasses(office: Office) -> List<Text> {
  all = office.questions()
  Findings(all).bypasses.map(
    bypass => bypass.route
      .map(step => {
        "{all[step.at].content.wording} {all[step.at].content.answers[step.answer].label}"
      })
      .join(", ")
  )
}

test "a family that refuses health questions, and agrees to a photo, isn't asked about HIV" {
  play(() => {
    office = new_office()
    health = office.add(office.ann, yes_or_no("Health?", :consent))
    photo = office.add(office.bo, yes_or_no("Photo?", :consent, no: :end))
    hiv = office.add(office.ann, hiv_naming([health]))
    for id in [health, photo, hiv] { office.approve(id) }
    expect office.release() fails e
      and e.message.contains("without a yes to a consent that it names")
    expect bypasses(office) == ["Health? No, Photo? Yes"]

    office.rewrite(office.ann, health, yes_or_no("Health?", :consent, no: :end))
    expect bypasses(office).is_empty() and office.waiting() == ["Health?"]
    office.approve(health)
    office.release()
  })
}

test "refusing any consent takes back an earlier yes, until that consent is moved out of the way" {
  play(() => {
    office = new_office()
    health = office.add(office.ann, yes_or_no("Health?", :consent, no: :end))
    photo = office.add(office.bo, yes_or_no("Photo?", :consent))
    hiv = office.add(office.ann, hiv_naming([health]))
    for id in [health, photo, hiv] { office.approve(id) }
    expect bypasses(office) == ["Health? Yes, Photo? No"]
    office.move(office.bo, photo, none)
    expect bypasses(office).is_empty() and office.waiting().is_empty()
    office.release()
  })
}

test "a yes to either of two named consents is enough, and the next version names both" {
  play(() => {
    office = new_office()
    hiv = office.add(office.ann, hiv_naming([]))
    guardian = office.add(office.bo, yes_or_no("Guardian?", :consent, no: :end), before: hiv)
    adults_consent = yes_or_no("Adult?", :consent, yes: :to(hiv), no: :end)
    adult = office.add(office.bo, adults_consent, before: guardian)
    var who = yes_or_no("Who is answering?", no: :to(guardian))
    who.answers[0].label = "Adult"
    who.answers[1].label = "Child"
    _ = office.add(office.bo, who, before: adult)

    office.rewrite(office.ann, hiv, hiv_naming([adult]))
    expect bypasses(office) == ["Who is answering? Child, Guardian? Yes"]
    office.rewrite(office.ann, hiv, hiv_naming([adult, guardian]))
    expect bypasses(office).is_empty()
    for id in [adult, guardian, hiv] {
      expect office.release() fails e and e.message.contains("the officer's approval")
      office.approve(id)
    }

    office.release()
    next = office.next_version()
    expect next.question(hiv).content.consents == [adult, guardian].sorted()
    expect bypasses(next).is_empty()
  })
}

type Lapse = removed | written_again | unmarked | moved

test "a named consent that's removed, unmarked or moved later covers nothing, and cancels no other approval" {
  play(() => {
    office = new_office()
    asking = yes_or_no("Health?", :consent, no: :end)
    health = office.add(office.ann, asking)
    hiv = office.add(office.bo, hiv_naming([health]))
    for id in [health, hiv] { office.approve(id) }
    expect bypasses(office).is_empty()
    match each(Lapse.all) {
      :removed => office.remove(office.ann, health)
      :written_again => {
        office.remove(office.ann, health)
        office.approve(office.add(office.ann, asking, before: hiv))
        expect bypasses(office) == ["Health? Yes"]
      }
      :unmarked => office.rewrite(office.ann, health, Content { ..asking, kind: :ordinary })
      :moved => office.move(office.ann, health, none)
    }

    expect office.question(hiv).review is :approved(_)
    expect office.release() fails e
      and e.message.contains("without a yes to a consent that it names")
  })
}

test "changing which consents a question names is an edit, but changing their order isn't" {
  play(() => {
    office = new_office()
    adult = office.add(office.bo, yes_or_no("Adult?", :consent))
    guardian = office.add(office.omar, yes_or_no("Guardian?", :consent))
    hiv = office.add(office.ann, hiv_naming([adult, guardian]))
    office.approve(hiv)
    office.rewrite(office.ann, hiv, hiv_naming([guardian, adult, guardian]))
    expect office.question(hiv).review is :approved(_)
    office.rewrite(office.ann, hiv, hiv_naming([guardian]))
    expect office.question(hiv).review is :waiting
    expect office.question(hiv).content.consents == [guardian]

    office.rewrite(office.ann, hiv, yes_or_no("HIV?", :ordinary, consents: [guardian]))
    expect office.question(hiv).content.consents.is_empty()
  })
}

test "only an earlier consent question can be named, though one that has gone may stay named" {
  play(() => {
    office = new_office()
    health = office.add(office.ann, yes_or_no("Health?", :consent))
    roof = office.add(office.bo, yes_or_no("Roof?"))
    hiv = office.add(office.ann, hiv_naming([health]))
    later = office.add(office.bo, yes_or_no("Photo?", :consent))
    refusal = "A question can only name consent questions that come before it."
    for id in [roof, later, hiv, "unknown"] {
      wrong = hiv_naming([health, id])
      expect office.rewrite(office.ann, hiv, wrong) fails e and e.message == refusal
      expect office.add(office.ann, wrong, before: hiv) fails e and e.message == refusal
    }

    office.remove(office.ann, health)
    office.rewrite(office.ann, hiv, Content { ..hiv_naming([health]), seconds: 30 })
    expect office.add(office.ann, hiv_naming([health])) fails e and e.message == refusal
  })
}

// ## Through the page

test "a yes to the wrong consent is a bypass in the diagram and in a rehearsal, until it's mended"
    with test_tabs {
  play(() => {
    office = new_office()
    health = office.add(office.ann, yes_or_no("Health?", :consent))
    photo = office.add(office.bo, yes_or_no("Photo?", :consent, no: :end))
    hiv = office.add(office.ann, hiv_naming([health]))
    tab = office.open(office.omar, "routes")
    expect tab.texts(css(".bypasses small")) == ["Q1 “No” → Q2 “Yes” → Q3"]
    expect tab.texts(css(".bypasses .needs")) == ["Needs a yes to Q1"]
    expect tab.texts(css(".exit.lit")) == ["No → Q2", "Yes ✓ consent"]

    warning = "This is sensitive, and the family hasn't given consent."
    tab.click("Rehearse")
    for answer in ["No", "Yes"] { tab.click(answer) }
    expect tab.is_visible(warning)
    for answer in ["Start again", "Yes", "Yes"] { tab.click(answer) }
    expect tab.is_visible("HIV?") and not tab.is_visible(warning)

    office.rewrite(office.ann, health, yes_or_no("Health?", :consent, no: :end))
    for id in [health, photo, hiv] { office.approve(id) }
    office.release()
    paper = office.open(office.ann, "paper")
    expect paper.texts(css(".tick")) == [
      "[1] Yes (gives consent)", "[2] No → End the interview",
      "[1] Yes (gives consent)", "[2] No → End the interview",
      "[1] Yes", "[2] No",
    ]
    expect paper.texts(css(".paper li:last-child small"))
      == ["Sensitive. Needs a yes to Q1, with no consent refused since."]
  })
}

test "every screen, and a refused release, says that a question names no consent" with test_tabs {
  play(() => {
    office = new_office()
    health = office.add(office.ann, yes_or_no("Health?", :consent, no: :end))
    hiv = office.add(office.ann, hiv_naming([]))
    for id in [health, hiv] { office.approve(id) }
    expect bypasses(office) == ["Health? Yes"]
    expect office.release() fails e and e.message.ends_with("that it names. Q2 names no consent.")
    for screen in ["questions", "routes", "rehearse", "approvals", "release", "questions/{hiv}"] {
      tab = office.open(office.ann, screen)
      if screen == "rehearse" { tab.click("Yes") }
      expect tab.texts(css(".needs")) == ["Names no consent"]
    }

    expect office.open(office.ann, "paper")
      .is_visible("Sensitive. Names no consent, so don't ask it.")
    editor = office.open(office.ann, "new")
    editor.type("Question, as it's read aloud", "Pregnant?")
    editor.click("Sensitive")
    expect editor.texts(css(".preview .alert"))
      == ["Q3 could be asked without consent, which stops a release. Q3 names no consent."]
  })
}

test "the paper copy gives only the named consents that still cover a question" with test_tabs {
  play(() => {
    office = new_office()
    consents = List.filled_by(4, _ => office.add(office.ann, yes_or_no("May we?", :consent)))
    _ = office.add(office.bo, hiv_naming(consents[1..]))
    _ = office.add(office.bo, hiv_naming(consents[2..3]))
    office.move(office.ann, consents[2], none)
    expect office.open(office.ann, "paper").texts(css(".paper small"))[3..5] == [
      "Sensitive. Needs a yes to Q2 or Q3, with no consent refused since.",
      "Sensitive. The consents that it names no longer cover it, so don't ask it.",
    ]
  })
}

test "the officer sees which consents a question has begun or ceased to name" with test_tabs {
  play(() => {
    office = new_office()
    asking = yes_or_no("Health?", :consent, no: :end)
    health = office.add(office.ann, asking)
    hiv = office.add(office.ann, hiv_naming([]))
    for id in [health, hiv] { office.approve(id) }
    office.rewrite(office.ann, hiv, hiv_naming([health]))
    expect bypasses(office).is_empty() and office.waiting() == ["HIV?"]
    tab = office.open(office.omar, "approvals")
    since = "Changes since it was last approved:"
    expect tab.texts(css(".changes > *")) == [since, "Now names: Q1: Health?"]
    tab.click("Approve Q2")

    office.remove(office.ann, health)
    again = office.add(office.ann, asking, before: hiv)
    expect bypasses(office) == ["Health? Yes"] and office.waiting() == ["Health?"]
    tab.reload()
    expect tab.texts(css(".coverage p")) == [
      "It covers no question.",
      "The consents that it names:",
      "A removed question (covers nothing)",
    ]

    office.rewrite(office.ann, hiv, Content { ..hiv_naming([again]), wording: "TB?" })
    tab.reload()
    expect tab.texts(css(".changes > p"))
      == [since, "Now names: Q1: Health?", "No longer names: A removed question (covers nothing)"]
    expect tab.has_text(css(".changes ins"), "TB")
  })
}

test "the officer reads each named consent in full, and what each consent covers" with test_tabs {
  play(() => {
    office = new_office()
    wording =
      "We would like to ask about health. Saying no won't affect the help that you get. May we?"
    health = office.add(office.bo, yes_or_no(wording, :consent, no: :end))
    photo = office.add(office.bo, yes_or_no("Photo?", :consent))
    office.approve(office.add(office.ann, hiv_naming([health, photo])))
    for _ in 0..10 { _ = office.add(office.ann, hiv_naming([health])) }
    office.approve(health)
    office.send_back(photo, "Of what?")
    tab = office.open(office.omar, "approvals")
    expect tab.texts(css(".pile-sent_back .coverage li")) == ["Q3: HIV?"]
    named = ".pile-approved .review:has(.kind-sensitive) .coverage"
    expect tab.texts(css("{named} li p"))
      == ["Q1: {wording} Approved by omar", "Q2: Photo? Sent back"]
    expect tab.texts(css("{named} .answers li"))
      == ["Yes ✓ Gives consent", "No → End the interview", "Yes ✓ Gives consent", "No"]

    tab.click("Show the other 1")
    expect tab.texts(css(".pile-approved .review:has(.kind-consent) .coverage li"))
      == List.filled_by(11, n => "Q{n + 3}: HIV?")
  })
}

test "a reworded consent waits alone, and the officer is shown what it covers" with test_tabs {
  play(() => {
    office = new_office()
    health = office.add(office.ann, yes_or_no("Health?", :consent, no: :end))
    _ = office.add(office.bo, hiv_naming([health]))
    office.approve_all()
    office.rewrite(office.ann, health, yes_or_no("Photo?", :consent, no: :end))
    expect office.waiting() == ["Photo?"]
    expect office.open(office.omar, "approvals").texts(css(".pile-waiting .coverage p"))
      == ["The questions that it covers:", "Q2: HIV?"]
  })
}

test "an officer's open queue follows the consents as they're dropped and removed" with test_tabs {
  play(() => {
    office = new_office()
    consents = List.filled_by(4, _ => office.add(office.bo, yes_or_no("May we?", :consent)))
    hiv = office.add(office.ann, hiv_naming(consents))
    tab = office.open(office.omar, "approvals")
    named = css(".review:has(.kind-sensitive) .coverage bdi:not(.answers *)")
    expect tab.count(named) == 3
    tab.click("Show the other 1")
    expect tab.texts(named) == ["Q1: May we?", "Q2: May we?", "Q3: May we?", "Q4: May we?"]

    office.rewrite(office.ann, hiv, hiv_naming(consents[2..]))
    office.remove(office.bo, consents[2])
    expect becomes_true(
      15s,
      () => tab.texts(named) == ["Q3: May we?", "A removed question (covers nothing)"],
    )
    expect tab.count(css("p", text: "It covers no question.")) == 2
  })
}
