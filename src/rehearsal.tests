import test_tabs { becomes_true, css }
import server/scenarios
import ../share/question { Kind }
import ./helpers { new_office, yes_or_no }
import ./main { play }
import ./samples { example_office }

with scenarios, test_tabs

const warning = "This is sensitive, and the family hasn't given consent."

test "a refusal skips the sensitive questions, and the time adds up" {
  play(() => {
    office = example_office()
    tab = office.open(office.ann, "rehearse")
    for answer in ["Yes", "No", "No", "Outside", "A tap or tanker"] { tab.click(answer) }
    expect tab.texts(css(".so-far b")) == ["Yes", "No", "No", "Outside", "A tap or tanker"]
    expect tab.is_visible("2 min 15 s so far")  // 15 + 15 + 55 + 25 + 25
    tab.click("One")
    expect tab.is_visible("The family answered 6 questions in about 2 min 50 s.")
    tab.click("Start again")
    expect tab.texts(css(".question-number")) == ["Q1"]
  })
}

test "an answer that ends the interview ends the rehearsal" {
  play(() => {
    office = new_office()
    _ = office.add(office.ann, yes_or_no("Roof?", no: :end))
    _ = office.add(office.ann, yes_or_no("Water?"))
    tab = office.open(office.ann, "rehearse")
    tab.click("No")
    expect tab.is_visible("That's the end of the interview.")
    expect tab.is_visible("The family answered 1 question in about 20 s.")
  })
}

test "a sensitive question has a warning only on a route that missed consent" {
  play(() => {
    office = example_office()
    tab = office.open(office.ann, "rehearse")
    for answer in ["Yes", "Yes", "1 to 3"] { tab.click(answer) }
    expect tab.texts(css(".question-number")) == ["Q6"] and tab.is_visible(warning)
    for step in ["Back", "Back", "No", "Yes"] { tab.click(step) }
    expect tab.texts(css(".question-number")) == ["Q4"] and not tab.is_visible(warning)
  })
}

test "a sensitive question that follows a refusal has the warning" {
  play(() => {
    office = new_office()
    for kind in [Kind.consent, Kind.sensitive] {
      _ = office.add(office.ann, yes_or_no("Well?", kind))
    }

    tab = office.open(office.ann, "rehearse")
    tab.click("No")
    expect tab.is_visible(warning)
  })
}

test "a rehearsal goes back to where the form has changed under it" {
  play(() => {
    office = example_office()
    tab = office.open(office.ann, "rehearse")
    for answer in ["Yes", "No", "Yes"] { tab.click(answer) }
    _ = office.add(office.bo, yes_or_no("New?"), before: "example-2")
    expect becomes_true(15s, () => tab.texts(css(".prompt h2")) == ["New?"])
    tab.click("No")
    expect tab.texts(css(".so-far b")) == ["Yes", "No"] and tab.is_visible("35 s so far")
  })
}

test "a rehearsal's answers aren't saved with the form, or kept after a reload" {
  play(() => {
    office = example_office()
    saved = office.shown()
    tab = office.open(office.ann, "rehearse")
    for answer in ["Yes", "No", "Yes"] { tab.click(answer) }
    expect tab.count(css(".so-far b")) == 3
    tab.reload()
    expect tab.count(css(".so-far b")) == 0 and tab.texts(css(".question-number")) == ["Q1"]
    expect office.shown() == saved
  })
}
