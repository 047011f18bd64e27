// The names on a released form.
import calls { Edit }
import test_tabs { css }
import server/scenarios { kill, start, TestClient }
import ./account
import ./helpers { new_office, yes_or_no }
import ./main { play }
import ./people

with scenarios, test_tabs

fn rename(person: TestClient, name: account.UserName) {
  _ = person.send(Server.account.rename(Edit.of(person.send(Server.account.me()).name, name)))
}

test "a released form keeps its names, though its history and its next version have the new ones" {
  play(() => {
    office = new_office()
    consent = office.add(office.ann, yes_or_no("May we?", :consent, no: :end))
    hiv = office.add(office.ann, yes_or_no("HIV?", :sensitive, consents: [consent]))
    for id in [consent, hiv] { office.approve(id) }
    rename(office.cora, "Cora")
    rename(office.ann, "Ann")
    rename(office.omar, "Omar")
    office.release()
    rename(office.cora, "Kim")
    rename(office.ann, "Lee")
    rename(office.omar, "Max")
    kill()
    start([])

    expect office.open(office.bo, "paper").has_text(css(".paper"), "released by Cora on")
    expect office.open(office.bo, "release").has_text(css("aside"), "Cora released this form")
    for screen in ["questions", "approvals"] {
      facts =
        office.open(office.bo, screen).texts(css(".question-facts > :not(.primary, .sensitive)"))
      expect facts
        == ["Approved by Omar", "Health · Ann · 20 s", "Approved by Omar", "Health · Ann · 20 s"]
    }

    expect Set.of(office.open(office.bo, "history").texts(css("tbody td:nth-child(3)")))
      == Set.of(["Kim", "Lee", "Max"].map(name => Text(name)))
    expect office.next_version().shown().items.map(item => copy item.author) == ["Lee", "Lee"]
  })
}

test "a released form keeps the name of an author whose invitation is then withdrawn" {
  play(() => {
    office = new_office()
    water = office.question(office.add(office.ann, yes_or_no("Water?")))
    office.cora.send(Server.people.set_disabled(water.author_id, true))
    office.cora.send(Server.people.invite("Cy", "cy@example.com", :author))
    cy = copy office.cora.send(Server.people.list()).filter(person => person.name == "Cy")[0]
    office.hand_over(office.cora, water.id, cy.id)
    office.release()
    released = office.shown()
    office.cora.send(Server.people.withdraw(cy.id))
    expect office.shown() == released and released.items[0].author == "Cy"
  })
}
