// Writing questions through the page.
import test_tabs { becomes_true, css, wait }
import server/scenarios
import ./helpers { new_office, yes_or_no }
import ./main { play }
import ./samples { example_office }

with scenarios, test_tabs

test "an author writes a consent question, with skips, ahead of the others" {
  play(() => {
    office = new_office()
    _ = office.add(office.bo, yes_or_no("Ill?", :sensitive))
    roof = office.add(office.bo, yes_or_no("Roof?"))
    tab = office.open(office.ann, "questions")
    tab.click("Add a question")
    tab.type("Place in the form", "Before Q1: Ill?")
    tab.type("Question, as it's read aloud", "May we ask about health?")
    tab.click("Consent")
    tab.type("Team that's asking", "Protection")
    tab.type("Seconds to ask and answer", "45")
    tab.type("After answer 2", "Go to Q2: Roof?")
    tab.click("Add an answer")
    tab.type("Answer 3", "Stop now")
    tab.type("After answer 3", "End the interview")
    tab.click("Add question")

    expect tab.texts(css(".question h3")) == ["May we ask about health?", "Ill?", "Roof?"]
    saved = copy office.questions()[0].content
    expect (saved.kind, saved.team, saved.seconds) == (:consent, "Protection", 45)
    expect saved.answers.map(answer => (Text(answer.label), answer.gives_consent, copy answer.skip))
      == [("Yes", true, :next), ("No", false, :to(roof)), ("Stop now", false, :end)]
  })
}

test "a mistake is explained, and what was typed stays, even through a reload" {
  play(() => {
    office = new_office()
    tab = office.open(office.ann, "new")
    tab.type("Question, as it's read aloud", "Water?")
    tab.type("Seconds to ask and answer", "0")
    tab.click("Add question")
    expect tab.has_text(css("form"), "Enter a number of seconds from 1 to 900.")
    expect tab.has_text(css("form"), "Enter a team's name")

    tab.type("Seconds to ask and answer", "10")
    tab.type("Team that's asking", "Water")
    tab.type("Answer 2", "yes")
    tab.click("Add question")
    expect tab.is_visible("Two of the answers are the same.")
    wait(5s)
    tab.reload()
    expect tab.value("Question, as it's read aloud") == "Water?" and tab.value("Answer 2") == "yes"
  })
}

test "a question is added once, whatever the network does" {
  play(() => {
    office = new_office()
    _ = office.add(office.ann, yes_or_no("Water?"))
    tab = office.open(office.ann, "new")
    expect tab.value("Team that's asking") == "Health"
    tab.type("Question, as it's read aloud", "Soap?")
    tab.set_network(each(:lost_request(1), :lost_reply(1), :repeat(5s)))
    tab.click("Add question")
    wait(45s)
    expect office.wordings() == ["Water?", "Soap?"]
  })
}

test "an author has to mend a broken skip when they edit, and is offered only later questions" {
  play(() => {
    office = new_office()
    _ = office.add(office.bo, yes_or_no("First?"))
    gone = office.add(office.bo, yes_or_no("Gone?"))
    _ = office.add(office.bo, yes_or_no("Last?"))
    water = office.add(office.ann, yes_or_no("Water?", no: :to(gone)), before: gone)
    office.remove(office.bo, gone)

    tab = office.open(office.ann, "questions")
    tab.click("Edit Q2")
    tab.click("Save")
    expect office.question(water).content.answers[1].skip == :to(gone)
    tab.click("Edit Q2")
    expect tab.texts(css("select[aria-label='After answer 1'] option"))
      == ["Next question", "Go to Q3: Last?", "End the interview"]
    tab.type("Question, as it's read aloud", "Clean water?")
    tab.click("Save")
    expect tab.is_visible("“No” has to skip to a question that comes later in the form.")
    tab.type("After answer 2", "Go to Q3: Last?")
    tab.click("Save")
    expect tab.is_visible("No → Go to Q3") and tab.is_visible("Clean water?")

    expect office.open(office.bo, "questions/{water}")
      .is_visible("Only its author can change a question.")
  })
}

test "the editor says that a question is approved, and then why it was sent back" {
  play(() => {
    office = new_office()
    id = office.add(office.ann, yes_or_no("Ill?", :sensitive))
    office.approve(id)
    approved = "This question is approved. Saving any change cancels that."
    tab = office.open(office.ann, "questions/{id}")
    expect tab.is_visible(approved)
    office.send_back(id, "Say why we ask.")
    expect becomes_true(15s, () => tab.is_visible("The officer sent this back: Say why we ask."))
    expect not tab.is_visible(approved)
  })
}

test "an author sees what an edit would do before they save it" {
  play(() => {
    office = example_office()
    tab = office.open(office.cora, "questions/example-2")
    over = "That's over the 6 min target."
    expect tab.texts(css(".preview p")) == ["The longest interview stays at 6 min 30 s. {over}"]
    tab.type("After answer 1", "Next question")
    expect tab.texts(css(".preview .alert")) == ["No route will bypass consent any more."]

    // This leaves out Q3, which takes 55 s, and exposes Q4 as well as those that were exposed.
    for answer in ["After answer 1", "After answer 2"] {
      tab.type(answer, "Go to Q4: Does every adult here have an identity document?")
    }

    expect tab.texts(css(".preview p")) == [
      "The longest interview goes from 6 min 30 s to 5 min 35 s.",
      "Q4 could be asked without consent, which stops a release.",
      "Q3 would never be asked.",
    ]
  })
}

test "a new question's preview depends on where it goes" {
  play(() => {
    office = example_office()
    tab = office.open(office.cora, "new")
    expect tab.has_text(css(".preview"), "Fill in the question")
    tab.type("Question, as it's read aloud", "Ill?")
    tab.click("Sensitive")
    expect tab.has_text(css(".preview"), "to 6 min 50 s.")
      and tab.has_text(css(".preview"), "Q15 could be asked")
    tab.type("Place in the form", "Before Q4: Does every adult here have an identity document?")
    expect tab.has_text(css(".preview"), "Q4 could be asked")
    tab.click(css(".consent-fields input"))
    expect tab.count(css(".preview .alert")) == 0
  })
}

test "a new question keeps its place through a reload" {
  play(() => {
    office = new_office()
    _ = office.add(office.ann, yes_or_no("Ill?", :sensitive))
    tab = office.open(office.ann, "new")
    tab.type("Place in the form", "Before Q1: Ill?")
    tab.type("Question, as it's read aloud", "May we?")
    tab.type("Team that's asking", "Protection")
    wait(5s)
    tab.reload()
    tab.click("Add question")
    expect office.wordings() == ["May we?", "Ill?"]
  })
}

type Interruption = reload | back | link | closed_tab

test "whatever interrupts an author, the question that they add is the one that they wrote" {
  play(() => {
    office = new_office()
    _ = office.add(office.bo, yes_or_no("Ill?", :sensitive))
    roof = office.add(office.bo, yes_or_no("Roof?"))
    var tab = office.open(office.ann, "new")
    tab.type("Place in the form", "Before Q1: Ill?")
    tab.type("Question, as it's read aloud", "May we?")
    tab.click("Consent")
    tab.type("Team that's asking", "Protection")
    tab.type("Seconds to ask and answer", "45")
    tab.type("After answer 2", "Go to Q2: Roof?")
    tab.click("Add an answer")
    tab.type("Answer 3", "Gladly")
    tab.click("Answer 3 gives consent")
    wait(5s)
    match each(Interruption.all) {
      :reload => tab.reload()
      :back => {
        tab.click("Flood survey")
        tab.back()
      }
      :link => {
        tab.click("Flood survey")
        tab.click("Add a question")
      }
      :closed_tab => {
        tab.close()
        tab = office.open(office.ann, "new")
      }
    }

    tab.click("Add question")
    expect office.wordings() == ["May we?", "Ill?", "Roof?"]
    saved = copy office.questions()[0].content
    expect (saved.kind, saved.team, saved.seconds) == (:consent, "Protection", 45)
    expect saved.answers.map(answer => (Text(answer.label), answer.gives_consent, copy answer.skip))
      == [("Yes", true, :next), ("No", false, :to(roof)), ("Gladly", true, :next)]
  })
}

test "an author can still read their unsaved question once its form has been discarded" {
  play(() => {
    office = new_office()
    tab = office.open(office.ann, "new")
    tab.type("Question, as it's read aloud", "How far is the well?")
    wait(5s)
    tab.close()
    office.discard()
    expect office.open(office.ann, "new").has_text(css("main"), "How far is the well?")
  })
}

test "an author names the consents before their question, whoever wrote them, and drops those that have lapsed" {
  play(() => {
    office = new_office()
    [adult, guardian, photo, visit] = ["Adult?", "Guardian?", "Photo?", "Visit?"].map(
      wording => office.add(office.bo, yes_or_no(wording, :consent))
    ) else panic("four")
    _ = office.add(office.bo, yes_or_no("Roof?"), before: visit)
    tab = office.open(office.ann, "new")
    expect not tab.is_visible("Consents that cover it")
    tab.type("Place in the form", "Before Q5: Visit?")
    tab.type("Question, as it's read aloud", "HIV?")
    tab.type("Team that's asking", "Health")
    tab.click("Sensitive")
    offered: List<Text> = ["Q1: Adult?", "Q2: Guardian?", "Q3: Photo?"]
    expect tab.texts(css(".consent-fields label")) == offered
    for consent in offered { tab.click(consent) }
    wait(5s)
    tab.reload()
    tab.click("Add question")
    expect office.questions()[4].content.consents == [adult, guardian, photo]

    office.rewrite(office.bo, adult, yes_or_no("Adult?"))
    office.move(office.bo, guardian, none)
    office.remove(office.bo, photo)
    tab.reload()
    tab.click("Edit Q3")
    lapsed: List<Text> = [
      "Q1: Adult? (covers nothing: it's no longer a consent question)",
      "Q5: Guardian? (covers nothing: it comes later)",
      "A removed question (covers nothing)",
    ]
    expect tab.texts(css(".consent-fields label")) == lapsed
    for consent in lapsed { tab.click(consent) }
    tab.click("Save")
    expect office.questions()[2].content.consents.is_empty()
  })
}
