import calls { Seen }
import test_tabs { css }
import server/scenarios
import ./helpers { new_office, yes_or_no }
import ./main { play }
import ./questions

with scenarios, test_tabs

test "the history has each change with who made it, and none that was refused" {
  play(() => {
    office = new_office()
    roof = office.add(office.bo, yes_or_no("Roof?"))
    water = office.add(office.ann, yes_or_no("Water?"))
    office.cora.send(Server.questions.move(office.form_id, water, roof))
    office.send_back(water, "Too vague.")
    expect office.rewrite(office.bo, water, yes_or_no("Mine?")) fails _
    office.rewrite(office.ann, water, yes_or_no("Clean water?"))
    office.approve(water)
    office.bo.send(Server.questions.remove(office.form_id, Seen.of(office.question(roof))))
    office.release()

    expect office.ann.send(Server.history.list(office.form_id))
        .map(it => "{it.person}: {it.act} {it.subject}")
      == [
        "Coordinator: Released the form ",
        "bo: Removed Roof?",
        "omar: Approved Clean water?",
        "ann: Edited Clean water?",
        "omar: Sent back Water?",
        "Coordinator: Moved Water?",
        "ann: Added Water?",
        "bo: Added Roof?",
        "Coordinator: Started the form ",
      ]

    tab = office.open(office.ann, "history")
    expect tab.count(css("tbody tr")) == 9 and tab.texts(css(".entry-note")) == ["Too vague."]
    expect tab.texts(css("tbody tr:nth-child(2) td"))[..3] == ["Removed", "Roof?", "bo"]
  })
}
