// The example's figures are worked out here by hand.
import test_tabs { css, open_tab }
import server/scenarios { checkpoint }
import ./account { mailed_code, sign_in_by_form }
import ./helpers { new_office, yes_or_no }
import ./main { play }
import ./samples { example_office }
import ./tablet { shown }

with scenarios, test_tabs

// The longest asks all but Q11: 15 + 15 + 55 + 25 + 20 + 25 + 30 + 60 + 25 + 40 + 25 + 20 + 35
// = 390. Q2's skip misses the consent question, and goes on to Q6, Q7 and Q8, but not to Q4.
test "a form's figures count its time, its mistakes and its approvals" {
  play(() => {
    office = example_office()
    office.approve("example-3")
    office.send_back("example-9", "Ask this more gently.")
    expect office.open(office.ann, "questions").texts(css(".stats dd")) == [
      "6 min 30 s", "30 s over the 6 min target",
      "14", "1 can't be reached",
      "4", "3 can be asked without consent",
      "1 of 6", "5 to go",
    ]
  })
}

test "the list of forms says what each person has waiting" {
  play(() => {
    office = example_office()
    office.send_back("example-4", "Is this needed?")
    shared: List<Text> = ["Consent can be bypassed", "5 not approved"]
    for (person, own) in [
      (copy office.omar, "4 waiting for you"),
      (copy office.cora, "1 waiting for you"),
    ] {
      expect person.open_tab("/").texts(css(".to-do .badge")) == [Text(own)] + shared
    }

    tab = office.ann.open_tab("/")
    expect tab.texts(css(".to-do .badge")) == shared
    expect tab.texts(css(".form-cards .muted"))
      == ["14 questions · up to 6 min 30 s", "0 questions · up to 0 s"]
  })
}

test "only a coordinator loads the example" {
  play(() => {
    office = new_office()
    tab = office.cora.open_tab("/")
    tab.click("Load an example")
    expect tab.count(css(".question")) == 14
    expect not office.ann.open_tab("/").is_visible("Load an example")
    expect office.ann.send(Server.example.load()) fails e and e.kind is :forbidden
  })
}

test "an interview that just meets its target is within it, and its bar fills as it nears that" {
  play(() => {
    office = new_office()  // The target is 2 minutes.
    _ = office.add(office.ann, yes_or_no("May we?", :consent, seconds: 30))
    home = office.ann.open_tab("/")
    expect home.attribute(css(".bar > div"), "style") == "width: 25%;"
    expect not home.is_visible("Ready to release")

    _ = office.add(office.ann, yes_or_no("Roof?", seconds: 90))
    expect office.open(office.ann, "questions").is_visible("Within the 2 min target")
    expect office.open(office.ann, "release").count(css(".caution")) == 0
  })
}

// Keep this and README.md's steps the same.
test "the README's example goes from a bypass to a download, as it's written" {
  play(() => {
    (you, officer, since) = (open_tab("/"), open_tab("/", browser: "private"), checkpoint())
    sign_in_by_form(you, "admin", "a-password")
    you.click("People")
    you.type("Their name", "Omar")
    you.type("Their email", "omar@example.com")
    you.type("Their role", "Data protection officer")
    you.click("Invite")
    officer.visit("/reset#{mailed_code("omar", since)}")
    officer.type("Password", "another-long-password")
    for button in ["Set password", "Sign in with it"] { officer.click(button) }
    sign_in_by_form(officer, "omar", "another-long-password")

    for control in ["Forms", "Load an example", "Routes"] { you.click(control) }
    expect you.is_visible("Consent can be bypassed")
    expect you.texts(css(".mender")) == ["To mend: Q2 “Yes”, by Coordinator"; 3]
    for control in ["Questions", "Edit Q2"] { you.click(control) }
    you.type("After answer 1", "Next question")
    for control in ["Save", "Routes"] { you.click(control) }
    expect you.is_visible("Consent comes first")

    for control in ["Example: flood needs assessment", "Approvals"] { officer.click(control) }
    for number in [3, 4, 6, 7, 8] { officer.click("Approve Q{number}") }
    expect officer.is_visible("No question is waiting for approval.")

    you.click("Release")
    expect you.texts(css(".caution h3"))
      == ["The longest interview is 30 s over its target.", "Q11 will never be asked."]
    for button in ["Release form", "Release it"] { you.click(button) }
    expect you.has_text(css("body"), "this has changed since you opened it")
    for button in ["Release form", "Release it", "Download for tablets"] { you.click(button) }
    expect you.downloads().map(file => shown(file.text(), [("q1", "1"), ("q2", "1")]))
      == [["q1", "q2", "q3"]]
  })
}
