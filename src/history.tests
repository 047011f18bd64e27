import sim
import test_tabs { css }
import server/backend { fake_user }
import server/scenarios
import ../share/form_details { Details }
import ./forms
import ./helpers { new_office, yes_or_no }
import ./main { play }
import ./state { Form }

test "the history has each change with who made it, and none that was refused"
    with scenarios, test_tabs {
  play(() => {
    office = new_office()
    roof = office.add(office.bo, yes_or_no("Roof?"))
    water = office.add(office.ann, yes_or_no("Water?"))
    office.move(office.cora, water, roof)
    office.send_back(water, "Too vague.")
    expect office.rewrite(office.bo, water, yes_or_no("Mine?")) fails _
    office.rewrite(office.ann, water, yes_or_no("Clean water?"))
    office.approve(water)
    office.remove(office.bo, roof)
    office.release()

    expect office.history_lines() == [
      "Coordinator: Released the form ",
      "bo: Removed Roof?",
      "omar: Approved Clean water?",
      "ann: Edited Clean water?",
      "omar: Sent back Water?",
      "Coordinator: Moved Water?",
      "ann: Added Water?",
      "bo: Added Roof?",
      "Coordinator: Started the form ",
    ]

    tab = office.open(office.ann, "history")
    expect tab.count(css("tbody tr")) == 9 and tab.texts(css(".entry-note")) == ["Too vague."]
    expect tab.texts(css("tbody tr:nth-child(2) td"))[..3] == ["Removed", "Roof?", "bo"]
  })
}

// A form with one question, whose history repeats these acts. Each is on that question, or on one
// that has since been removed.
fn state_after(acts: [(Act, Bool)], line_count: Int) -> State {
  var db = State {}
  kept = Question("kept", "ann", yes_or_no("Ill?", :sensitive))
  db.forms.put("form", Form { details: Details { title: "Flood survey" }, questions: [kept] })
  for n in 0..line_count {
    (act, is_removed) = acts[n % acts.size]
    question = if is_removed { Question { ..kept, id: n.zero_pad(6) } } else { copy kept }
    db.history.put(("form", n.zero_pad(6)), Event {
      at: Moment.epoch(),
      person_id: "ann",
      act,
      question,
    })
  }

  db
}

fn memory_to_show(db: State) -> Int {
  user = fake_user("omar")
  sim.bytes_allocated(() => {
    _ = forms.list(user, db)
    _ = forms.get(user, db, "form")
    _ = last_decided(user, db, "form")
    _ = list(user, db, "form")
  })
}

// Anyone can lengthen a history, and nobody can shorten it.
test "a form's screens need no more memory as its history grows" (acts: [(Act, Bool); 4]) {
  expect memory_to_show(state_after(acts, 2_400)) <= memory_to_show(state_after(acts, 1_200))
}

test "a long history is shown in parts, down to its first line" with scenarios, test_tabs {
  set_time_limit(2m)
  play(() => {
    office = new_office()
    roof = office.add(office.bo, yes_or_no("Roof?"))
    water = office.add(office.ann, yes_or_no("Water?"))
    for n in 0..part_size - 1 {
      before: Text? = if n % 2 == 0 { copy roof } else { none }
      office.move(office.ann, water, before)
    }

    tab = office.open(office.ann, "history")
    expect not tab.is_visible("Latest changes")
    tab.click("Earlier changes")
    expect tab.texts(css("tbody td:first-child")) == ["Added", "Started the form"]
    expect not tab.is_visible("Earlier changes")
    tab.click("Latest changes")
    expect tab.texts(css("tbody td:first-child"))[0] == "Moved"
  })
}
