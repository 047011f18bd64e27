// Changing the order of a form's questions.
import test_tabs { css }
import server/scenarios
import ./helpers { new_office, yes_or_no }
import ./main { play }
import ./samples { fill_and_approve }

with scenarios

test "an author moves their own question, and a coordinator anyone's" {
  play(() => {
    office = new_office()
    [a, b, c] = ["A?", "B?", "C?"].map(wording => office.add(office.ann, yes_or_no(wording)))
      else panic("three")
    office.move(office.ann, a, c)
    expect office.wordings() == ["B?", "A?", "C?"]
    office.move(office.cora, b, none)
    office.move(office.cora, c, c)
    expect office.wordings() == ["A?", "C?", "B?"]
    expect office.move(each(office.bo, office.omar), a, none) fails e
      and e.message == "Only its author or a coordinator can move a question."
    expect office.move(office.ann, a, "gone") fails e and e.message.contains("has been removed")
  })
}

test "no move makes a skip go backward" {
  play(() => {
    office = new_office()
    roof = office.add(office.bo, yes_or_no("Roof?"))
    water = office.add(office.ann, yes_or_no("Water?", no: :to(roof)), before: roof)
    refusal = "“Water?” skips to “Roof?”, so it has to come before that."
    expect office.move(office.bo, roof, water) fails e and e.message == refusal
    expect office.move(office.ann, water, none) fails e and e.message == refusal
  })
}

test "a question that's moved ahead of consent keeps its approval, but stops the release" {
  play(() => {
    office = new_office()
    (consent, illness) = fill_and_approve(office)
    office.move(office.bo, illness, consent)
    expect office.question(illness).review is :approved(_)
    expect office.release() fails e
      and e.message.contains("without a yes to a consent that it names")
    office.move(office.bo, illness, none)
    office.release()
    expect office.move(office.cora, illness, consent) fails e
      and e.message.contains("has been released")
  })
}

test "an author chooses a new place, and a coordinator drags" with test_tabs {
  play(() => {
    office = new_office()
    _ = office.add(office.bo, yes_or_no("Roof?"))
    _ = office.add(office.ann, yes_or_no("Water?"))
    anns = office.open(office.ann, "questions")
    expect not anns.is_visible("More for Q1")
    anns.click("More for Q2")
    anns.click("Move")
    anns.type("Place in the form", "Before Q1: Roof?")
    anns.click("Move it")
    expect anns.texts(css(".question h3")) == ["Water?", "Roof?"]

    coras = office.open(office.cora, "questions")
    coras.click("Move Q1")
    coras.press("arrowdown")
    coras.press("enter")
    expect office.wordings() == ["Roof?", "Water?"]
    expect coras.texts(css(".question h3")) == ["Roof?", "Water?"]
  })
}
