// The example's figures are worked out here by hand.
import test_tabs { css }
import server/scenarios
import ./helpers { new_office, yes_or_no }
import ./main { play }
import ./samples { example_office }

with scenarios, test_tabs

// The longest asks all but Q11: 15 + 15 + 55 + 25 + 20 + 25 + 30 + 60 + 25 + 40 + 25 + 20 + 35
// = 390. Q2's skip misses the consent question, and goes on to Q6, Q7 and Q8, but not to Q4.
test "a form's figures count its time, its mistakes and its approvals" {
  play(() => {
    office = example_office()
    office.approve("example-3")
    office.send_back("example-9", "Ask this more gently.")
    expect office.open(office.ann, "questions").texts(css(".stats dd")) == [
      "6 min 30 s", "30 s over the 6 min target",
      "14", "1 can't be reached",
      "4", "3 can be asked without consent",
      "1 of 6", "5 to go",
    ]
  })
}

test "the list of forms says what each person has waiting" {
  play(() => {
    office = example_office()
    office.send_back("example-4", "Is this needed?")
    shared: List<Text> = ["Consent can be bypassed", "5 not approved"]
    for (person, own) in [
      (copy office.omar, "4 waiting for you"),
      (copy office.cora, "1 waiting for you"),
    ] {
      expect person.open_tab("/").texts(css(".to-do .badge")) == [Text(own)] + shared
    }

    tab = office.ann.open_tab("/")
    expect tab.texts(css(".to-do .badge")) == shared
    expect tab.texts(css(".form-cards .muted"))
      == ["14 questions · up to 6 min 30 s", "0 questions · up to 0 s"]
  })
}

test "only a coordinator loads the example" {
  play(() => {
    office = new_office()
    tab = office.cora.open_tab("/")
    tab.click("Load an example")
    expect tab.count(css(".question")) == 14
    expect not office.ann.open_tab("/").is_visible("Load an example")
    expect office.ann.send(Server.example.load()) fails e and e.kind is :forbidden
  })
}

test "an interview that just meets its target is within it, and its bar fills as it nears that" {
  play(() => {
    office = new_office()  // The target is 2 minutes.
    _ = office.add(office.ann, yes_or_no("May we?", :consent, seconds: 30))
    home = office.ann.open_tab("/")
    expect home.attribute(css(".bar > div"), "style") == "width: 25%;"
    expect not home.is_visible("Ready to release")

    _ = office.add(office.ann, yes_or_no("Roof?", seconds: 90))
    expect office.open(office.ann, "questions").is_visible("Within the 2 min target")
    expect office.open(office.ann, "release").count(css(".caution")) == 0
  })
}
