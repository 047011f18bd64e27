import test_tabs { css }
import server/scenarios { anonymous }
import ./account { signed_in }
import ./helpers { new_office }
import ./main { play }
import ./people { invited }

with scenarios

test "a coordinator starts forms, which everyone sees with the newest first" with test_tabs {
  play(() => {
    (tab, theirs) = (signed_in("admin").open_tab("/"), invited("ann").0.open_tab("/"))
    expect tab.has_text(css("main"), "There are no forms yet.")
    for title in ["Flood survey", "Winter survey"] {
      tab.click("New form")
      tab.type("Title", title)
      tab.click("Start form")
      expect tab.texts(css("h1")) == [title] and tab.has_text(css("main"), "no questions yet")
      tab.click("Forms")
    }

    theirs.reload()
    expect theirs.texts(css(".form-cards h2")) == ["Winter survey", "Flood survey"]
    expect not theirs.is_visible("New form")
  })
}

test "nobody else can start a form, and a visitor sees none" {
  play(() => {
    (other, _) = invited("ann", each(:author, :officer))
    expect other.send(Server.forms.create(Details { title: "Mine" })) fails e
      and e.message == "Only a coordinator can start a form."
    expect anonymous().send(Server.forms.list()) fails e and e.kind is :signed_out
  })
}

test "a coordinator renames a form, and nobody else can" with test_tabs {
  play(() => {
    office = new_office()
    tab = office.open(office.cora, "questions")
    tab.click("More for this form")
    tab.click("Change title or target")
    tab.type("Title", "Storm survey")
    tab.click("Save")
    expect tab.texts(css("h1")) == ["Storm survey"]

    expect not office.open(office.ann, "questions").is_visible("More for this form")
    longer = Details { ..office.shown().details, target_minutes: 90 }
    expect office.set_details(office.ann, longer) fails e and e.kind is :forbidden
  })
}

test "saving a form's details unchanged isn't a change" with test_tabs {
  play(() => {
    office = new_office()
    (tab, was) = (office.open(office.cora, "history"), office.shown())
    tab.click("More for this form")
    tab.click("Change title or target")
    tab.click("Save")
    expect tab.texts(css("tbody td:first-child")) == ["Started the form"] and office.shown() == was
  })
}
