// Handing over the questions of someone who has left.
import test_tabs { css }
import server/scenarios
import ./account { id_of }
import ./helpers { new_office, yes_or_no }
import ./main { play }
import ./people

with scenarios

test "only a coordinator hands a question over, and only while its author's account is disabled" {
  play(() => {
    office = new_office()
    (ann_id, bo_id) = (id_of(office.ann), id_of(office.bo))
    water = office.add(office.ann, yes_or_no("Water?"))
    still_here = "Its author still has an account, so the question stays theirs."
    expect office.hand_over(office.cora, water, bo_id) fails e and e.message == still_here

    office.cora.send(Server.people.set_disabled(ann_id, true))
    expect office.hand_over(each(office.bo, office.omar), water, bo_id) fails e
      and e.kind is :forbidden
    for nobody in [copy ann_id, "unknown"] {
      expect office.hand_over(office.cora, water, nobody) fails e
        and e.message.contains("Choose someone")
    }

    office.cora.send(Server.people.set_disabled(ann_id, false))
    expect office.hand_over(office.cora, water, bo_id) fails e and e.message == still_here
  })
}

test "a coordinator hands a leaver's question to someone, who can then edit it" with test_tabs {
  play(() => {
    office = new_office()
    water = office.add(office.ann, yes_or_no("Water?"))
    office.cora.send(Server.people.set_disabled(id_of(office.ann), true))
    tab = office.open(office.cora, "questions")
    tab.click("More for Q1")
    tab.click("Hand over")
    expect tab.texts(css("dialog option")) == ["Coordinator", "omar", "bo"]
    tab.type("New author", "bo")
    tab.click("Hand it over")
    expect tab.is_visible("Health · bo · 20 s")
    office.rewrite(office.bo, water, yes_or_no("Clean water?"))
  })
}
