// The routes screen, on the example form.
import test_tabs { css }
import server/scenarios
import ./example { example_office }
import ./helpers { new_office }
import ./main { play }

with scenarios, test_tabs

test "the diagram has every skip, and marks the questions that have a problem" {
  play(() => {
    office = example_office()
    tab = office.open(office.ann, "routes")
    expect tab.texts(css(".box .exit")) == [
      "No → End",
      "Yes → Q5",
      "No → Q9",
      "No / Prefers not to say → Q8",
      "With relatives / In a shelter / Outside → Q12",
      "Any answer → Q12",
      "A tap or tanker → Q14",
    ]

    // Each question but Q10 also has a line straight down.
    expect tab.count(css(".diagram > svg path")) == 7 + 13
    expect tab.texts(css(".node.kind-consent .down")) == ["Yes ✓ consent"]
    expect tab.texts(css(".unreachable .question-number")) == ["Q11"]
    expect tab.texts(css(".node:has(.badge.danger) .question-number")) == ["Q6", "Q7", "Q8"]
  })
}

test "an empty form has nothing to draw" {
  play(() => {
    office = new_office()
    expect office.open(office.ann, "routes").has_text(css("main"), "once there are questions")
  })
}
