// The routes screen, on the example form.
import test_tabs { becomes_true, BrowserTab, css }
import server/scenarios
import ./helpers { new_office, Office, yes_or_no }
import ./main { play }
import ./samples { example_office }

with scenarios, test_tabs

test "the diagram has every skip, and marks the questions that have a problem" {
  play(() => {
    office = example_office()
    tab = office.open(office.ann, "routes")
    expect tab.texts(css(".box .exit")) == [
      "No → End",
      "Yes → Q5",
      "No → Q9",
      "No / Prefers not to say → Q8",
      "With relatives / In a shelter / Outside → Q12",
      "Any answer → Q12",
      "A tap or tanker → Q14",
    ]

    // Each question but Q10 also has a line straight down.
    expect tab.count(css(".diagram > svg path")) == 7 + 13
    expect tab.texts(css(".node.kind-consent .down")) == ["Yes ✓ consent"]
    expect tab.texts(css(".unreachable .question-number")) == ["Q11"]
    expect tab.texts(css(".node:has(.badge.danger) .question-number")) == ["Q6", "Q7", "Q8"]
  })
}

test "in a real browser, the boxes are where the lines expect them" {
  play(() => {
    office = example_office()
    tab = office.open(office.ann, "routes")
    tab.resize(each(1280, 390), 900)
    (boxes, lines) =
      (tab.bounding_boxes(css(".node .box")), tab.bounding_box(css(".diagram > svg")))

    // Q1 to Q3 have a skip each, so they're 74 high, and Q4 is 48. Each has a gap of 32 after it.
    expect boxes[..5].map(box => box.y - lines.y) == [0.0, 106.0, 212.0, 318.0, 398.0]
    expect boxes[14].y + boxes[14].height == lines.y + lines.height
    expect not tab.overflows_horizontally(css("main"))
  })
}

test "on a phone, all six tabs and the top of the diagram are in sight" {
  play(() => {
    office = example_office()
    tab = office.open(office.ann, "routes")
    width = each(320, 390, 520)
    tab.resize(width, 800)
    boxes = tab.bounding_boxes(css("[role=tab]"))
    expect boxes.size == 6 and boxes.all(box => box.x >= 0.0 and box.x + box.width <= F64(width))
    expect not tab.overflows_horizontally(css("[role=tablist]"))
    expect is_in_sight(tab, ".node:first-child") and not is_in_sight(tab, ".bypasses")

    tab.click("Consent and length")
    expect becomes_true(5s, () => is_in_sight(tab, ".bypasses"))
    tab.click(css(".choice b", text: "One route to Q8"))
    tab.click("Back to the diagram")
    expect becomes_true(5s, () => is_in_sight(tab, ".node:first-child"))
    expect lit_questions(tab) == "Q1 Q2 Q5 Q6 Q8"
  })
}

fn is_in_sight(tab: BrowserTab, selector: Str) -> Bool {
  0.0 <= tab.bounding_box(css(selector)).y < 700.0
}

test "an empty form has nothing to draw" {
  play(() => {
    office = new_office()
    expect office.open(office.ann, "routes").has_text(css("main"), "once there are questions")
  })
}

fn lit_questions(tab: BrowserTab) -> Text { tab.texts(css(".node.lit .question-number")).join(" ") }

test "each way past consent is spelled out and lit, until its author mends it" {
  play(() => {
    office = example_office()
    tab = office.open(office.omar, "routes")
    expect tab.texts(css(".bypasses small")) == [
      "Q1 “Yes” → Q2 “Yes” → Q6",
      "Q1 “Yes” → Q2 “Yes” → Q6 “Yes” → Q7",
      "Q1 “Yes” → Q2 “Yes” → Q6 “No” → Q8",
    ]
    expect lit_questions(tab) == "Q1 Q2 Q5 Q6 Q7 Q8" and tab.count(css(".is-danger path.lit")) == 6
    tab.click(css(".choice b", text: "One route to Q8"))
    expect lit_questions(tab) == "Q1 Q2 Q5 Q6 Q8"
    expect tab.texts(css(".box .exit.lit")) == ["Yes → Q5", "No / Prefers not to say → Q8"]

    office.rewrite(office.cora, "example-2", yes_or_no("Registered?"))
    expect becomes_true(15s, () => tab.is_visible("Consent comes first"))
    expect tab.count(css(".is-danger")) == 0 and tab.count(css(".node .badge.danger")) == 0
  })
}

test "the longest and shortest interviews are lit, with each team's part of the longest" {
  play(() => {
    office = example_office()
    tab = office.open(office.ann, "routes")
    expect tab.texts(css(".lengths .choice small"))
      == ["6 min 30 s, 13 questions", "15 s, 1 question"]
    expect tab.texts(css(".shares span"))
      == ["Protection", "Shelter", "Health", "Registration", "Water", "Food"]
    expect tab.texts(css(".shares small"))
      == ["2 min 20 s", "1 min 5 s", "55 s", "50 s", "45 s", "35 s"]

    // 140 of 390
    expect tab.attribute(css(".shares li:first-child .bar > div"), "style") == "width: 35%;"
    expect tab.has_text(css(".unreached"), "leads to Q11.")

    tab.click(css(".choice b", text: "Longest interview"))
    expect lit_questions(tab) == "Q1 Q2 Q3 Q4 Q5 Q6 Q7 Q8 Q9 Q10 Q12 Q13 Q14"
    tab.click(css(".choice b", text: "Shortest interview"))
    expect lit_questions(tab) == "Q1" and tab.count(css(".finish.lit")) == 1
  })
}

test "a sensitive question with no consent question before it is explained" {
  play(() => {
    office = new_office()
    _ = office.add(office.ann, yes_or_no("Ill?", :sensitive))
    expect office.open(office.ann, "routes")
      .is_visible("Every interview gets to Q1 before consent is asked.")
  })
}

fn menders(office: Office) -> List<Text> {
  office.open(office.omar, "routes").texts(css(".mender"))
}

test "each of the example's bypasses names the answer that skips the consent, and its author" {
  play(() => {
    expect menders(example_office()) == ["To mend: Q2 “Yes”, by Coordinator"; 3]
  })
}

test "a bypass names a refusal of any consent, unless no consent covers the question" {
  play(() => {
    office = new_office()
    health = office.add(office.ann, yes_or_no("Health?", :consent, no: :end))
    _ = office.add(office.bo, yes_or_no("Photo?", :consent))
    hiv = office.add(office.ann, yes_or_no("HIV?", :sensitive, consents: [health]))
    expect menders(office) == ["To mend: Q2 “No”, by bo"]

    if each(true, false) {
      office.rewrite(office.ann, hiv, yes_or_no("HIV?", :sensitive))
    } else {
      office.rewrite(office.ann, health, yes_or_no("Health?"))
    }

    expect menders(office) == ["To mend: Q3, by ann"]
  })
}

test "a bypass names the last skip over a consent that covers the question, and no other skip" {
  play(() => {
    office = new_office()
    first = office.add(office.ann, yes_or_no("Health?", :consent, yes: :end, no: :end))
    second = office.add(office.ann, yes_or_no("Again?", :consent, yes: :end, no: :end))
    photo = office.add(office.ann, yes_or_no("Photo?", :consent, yes: :end, no: :end))
    hiv = office.add(office.ann, yes_or_no("HIV?", :sensitive, consents: [first, second]))
    fuel = office.add(office.cora, yes_or_no("Fuel?", no: :to(hiv)), before: photo)
    soap = office.add(office.bo, yes_or_no("Soap?", no: :to(fuel)), before: second)
    _ = office.add(office.cora, yes_or_no("Roof?", no: :to(soap)), before: first)
    expect menders(office) == ["To mend: Q3 “No”, by bo"]
  })
}
