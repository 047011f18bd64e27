// What removing a question does to the skips that led to it.
import calls { Seen }
import tasks
import test_tabs { css, wait }
import server/scenarios { kill, start }
import ../share/question { Kind, Skip }
import ./helpers { go_to_remove, new_office, Office, yes_or_no }
import ./main { play }
import ./questions
import ./samples { example_office }
import ./tablet { shown }

with scenarios

data ShortForm { roof: Text, walls: Text, water: Text, boil: Text, food: Text }

// Ann's Roof, whose No skips to Water, then Walls, Water, whose Yes skips to Food, Boil and Food.
fn fill_short_form(office: Office) -> ShortForm {
  [roof, walls, water, boil, food] = ["Roof?", "Walls?", "Water?", "Boil?", "Food?"].map(
    wording => office.add(office.ann, yes_or_no(wording))
  ) else panic("five")
  office.rewrite(office.ann, roof, yes_or_no("Roof?", no: :to(water)))
  office.rewrite(office.ann, water, yes_or_no("Water?", yes: :to(food)))
  ShortForm { roof, walls, water, boil, food }
}

test "a skip is carried to whatever followed the removed question, again and again, and then ends" {
  play(() => {
    office = new_office()
    ShortForm { roof, water, boil, food, .. } = fill_short_form(office)
    office.remove(office.ann, water)
    expect office.skips(roof) == [:next, :to(boil)]
    office.remove(office.ann, boil)
    expect office.skips(roof) == [:next, :to(food)]
    office.remove(office.ann, food)
    expect office.skips(roof) == [:next, :end]
  })
}

test "a carried skip stays with its new question, which can't then be moved before it" {
  play(() => {
    office = new_office()
    ShortForm { roof, water, boil, .. } = fill_short_form(office)
    office.remove(office.ann, water)
    _ = office.add(office.ann, yes_or_no("Soap?"), before: boil)
    expect office.skips(roof) == [:next, :to(boil)]
    office.move(office.ann, boil, none)
    expect office.wordings() == ["Roof?", "Walls?", "Soap?", "Food?", "Boil?"]
    expect office.skips(roof) == [:next, :to(boil)]
    expect office.move(office.ann, boil, roof) fails e
      and e.message == "“Roof?” skips to “Boil?”, so it has to come before that."
  })
}

test "a removal that nothing skipped to changes nothing else, and a skip to the next stays a skip"
    with test_tabs {
  play(() => {
    office = new_office()
    ShortForm { roof, walls, water, boil, .. } = fill_short_form(office)
    (others, lines) = (office.questions().filter(one => one.id != walls), office.history_lines())
    office.remove(office.ann, walls)
    expect office.questions() == others
    expect office.history_lines() == [Text("ann: Removed Walls?")] + lines

    office.remove(office.ann, water)
    _ = office.add(office.ann, yes_or_no("Soap?"), before: boil)
    expect office.wordings() == ["Roof?", "Soap?", "Boil?", "Food?"]
    expect office.skips(roof) == [:next, :to(boil)]
    expect office.open(office.ann, "questions").texts(css(".answers li"))[..2]
      == ["Yes", "No → Go to Q3"]
  })
}

test "a trimmed form is released with nothing to mend, and paper and tablets follow its skips"
    with test_tabs {
  play(() => {
    office = new_office()
    office.remove(office.ann, fill_short_form(office).water)
    office.release()
    paper = office.open(office.ann, "paper")
    expect paper.texts(css("li:first-child .tick")) == ["[1] Yes", "[2] No → Go to Q3"]
    expect paper.texts(css(".column")) == ["Column: q1", "Column: q2", "Column: q4", "Column: q5"]
    expect shown(office.download(), [("q1", "2")]) == ["q1", "q4"]
  })
}

test "a refusal that's carried to a sensitive question is a bypass" with test_tabs {
  play(() => {
    office = new_office()
    health = office.add(office.ann, yes_or_no("Health?", :consent))
    water = office.add(office.ann, yes_or_no("Water?", yes: :end, no: :end))
    pregnant = office.add(office.ann, yes_or_no("Pregnant?", :sensitive, consents: [health]))
    onward = Skip.to(pregnant)
    hiv = yes_or_no("HIV?", :sensitive, yes: onward, no: onward, consents: [health])
    _ = office.add(office.ann, hiv, before: water)
    office.rewrite(office.ann, health, yes_or_no("Health?", :consent, no: :to(water)))
    expect office.open(office.ann, "routes").is_visible("Consent comes first")

    office.remove(office.ann, water)
    expect office.skips(health) == [:next, onward]
    tab = office.open(office.ann, "routes")
    expect tab.texts(css(".bypasses small")) == ["Q1 “No” → Q3"]
    expect tab.texts(css(".mender")) == ["To mend: Q1 “No”, by ann"]
    office.approve_all()
    expect office.release() fails e and e.message.contains("without a yes to a consent")
  })
}

// ## Where carrying meets the older rules

test "someone else's skip isn't carried, whoever removes the question that it led to" {
  play(() => {
    office = new_office()
    remover = each(office.ann, office.omar, office.cora)
    water = office.add(remover, yes_or_no("Water?"))
    boil = office.add(office.bo, yes_or_no("Boil?"))
    own = office.add(remover, yes_or_no("Roof?", no: :to(water)), before: water)
    theirs = office.add(office.bo, yes_or_no("May we?", :consent, no: :to(water)), before: water)
    office.approve(theirs)
    (approved, line_count) = (office.question(theirs), office.history_lines().size)

    office.remove(remover, water)
    expect office.skips(own) == [:next, :to(boil)] and office.question(theirs) == approved
    expect office.history_lines().size == line_count + 2
    expect office.release() fails e and e.message.contains("has been removed")
  })
}

test "carrying a question's skips cancels its approval and no other's, and the officer sees why"
    with test_tabs {
  play(() => {
    office = new_office()
    water = office.add(office.ann, yes_or_no("Water?"))
    _ = office.add(office.ann, yes_or_no("Photo?", :consent))
    _ = office.add(office.ann, yes_or_no("Health?", :consent, no: :to(water)), before: water)
    office.approve_all()
    office.remove(office.ann, water)
    expect office.waiting() == ["Health?"]
    expect office.release() fails e and e.message.contains("the officer's approval")
    tab = office.open(office.omar, "approvals")
    expect tab.texts(css(".changes del")) == ["Skips to a removed question"]
    expect tab.texts(css(".changes ins")) == ["Go to Q2"]
  })
}

test "an author who has been sent back needs approval for an unmarked question that's carried" {
  play(() => {
    office = new_office()
    water = fill_short_form(office).water
    office.send_back(water, "Don't ask this.")
    office.remove(office.ann, water)
    expect office.waiting() == ["Roof?"]
  })
}

// ## Crashes and races

test "a removal and its carried skips are saved together or not at all, and only once" {
  play(() => {
    office = new_office()
    ShortForm { roof, water, boil, .. } = fill_short_form(office)
    (whole, lines) = (office.questions(), office.history_lines())
    new_lines: List<Text> = ["ann: Carried skips forward Roof?", "ann: Removed Water?"]
    call = Server.questions.remove(office.form_id, Seen.of(office.question(water)))
    same_call = office.ann.with_header("idempotency-key", "removal")
    _ = simulate(() => same_call.post_call(call))
    kill()
    start([])
    if office.wordings().has("Water?") {
      expect office.questions() == whole and office.history_lines() == lines
      same_call.send(call)
    }

    expect office.skips(roof) == [:next, :to(boil)] and office.history_lines() == new_lines + lines
    same_call.send(call)
    expect office.questions().size == 4 and office.history_lines() == new_lines + lines
  })
}

test "two removals and an addition at once leave the skip working, in whatever order they come" {
  play(() => {
    office = new_office()
    ShortForm { roof, walls, water, boil, food } = fill_short_form(office)
    removals =
      [water, boil].map(id => Server.questions.remove(office.form_id, Seen.of(office.question(id))))
    simulate(only: [], () => {
      _ = tasks.map_index(3, i => if i < 2 {
        office.ann.send(removals[i])
      } else {
        _ = office.add(office.bo, yes_or_no("Soap?"), before: walls)
      })

      expect office.wordings() == ["Roof?", "Soap?", "Walls?", "Food?"]
      expect office.skips(roof) == [:next, :to(food)]
    })
  })
}

// ## The confirmation

// Without Q12's 25 s, the longest is 390 - 25 = 365.
test "removing the example's Q12 carries five answers, once the coordinator has confirmed it"
    with test_tabs {
  play(() => {
    office = example_office()
    (whole, lines) = (office.shown(), office.history_lines())
    tab = office.open(office.cora, "questions")
    expect go_to_remove(tab, "Q12")
      == "“Where does your drinking water come from?” The skips to it from Q9, Q10 will be carried to the question after it, “Do you boil or treat it?”."
    tab.click("Cancel")
    expect office.shown() == whole and office.history_lines() == lines

    _ = go_to_remove(tab, "Q12")
    tab.click("Remove question")
    expect tab.texts(css(".question h3"))[11] == "Do you boil or treat it?"
    expect tab.texts(css("#q-example-9 .answers li")) == [
      "At home",
      "With relatives → Go to Q12",
      "In a shelter → Go to Q12",
      "Outside → Go to Q12",
    ]
    expect tab.texts(css("#q-example-10 .answers li"))
      == ["A little → Go to Q12", "Badly → Go to Q12"]
    expect tab.count(css("li.broken")) == 0 and tab.texts(css(".stats dd"))[0] == "6 min 5 s"
    expect office.open(office.cora, "routes").has_text(css(".unreached"), "leads to Q11.")
    expect office.open(office.ann, "history").texts(css("tbody td:not(:last-child)")) == [
      "Carried skips forward",
      "How badly is your home damaged?",
      "Coordinator",
      "Carried skips forward",
      "Where did you sleep last night?",
      "Coordinator",
      "Removed",
      "Where does your drinking water come from?",
      "Coordinator",
      "Started the form",
      "",
      "Coordinator",
    ]
  })
}

test "a form is trimmed in one sitting, and no removal is stopped by the one before"
    with test_tabs {
  play(() => {
    office = new_office()
    _ = fill_short_form(office)
    tab = office.open(office.ann, "questions")
    carried = "The skips to it from Q1 will be carried to the question after it"
    for (number, warning) in [
      ("Q2", "“Walls?”"),
      ("Q2", "“Water?” {carried}, “Boil?”."),
      ("Q2", "“Boil?” {carried}, “Food?”."),
      ("Q2", "“Food?” The skips to it from Q1 will end the interview instead."),
      ("Q1", "“Roof?”"),
    ] {
      expect go_to_remove(tab, number) == warning
      tab.click("Remove question")
    }

    expect office.questions().is_empty()
  })
}

test "the confirmation says which questions will need approval, and whose skips will break"
    with test_tabs {
  play(() => {
    office = new_office()
    water = office.add(office.ann, yes_or_no("Water?"))
    for (author, kind) in [
      (office.ann, Kind.consent),
      (office.bo, Kind.consent),
      (office.ann, Kind.ordinary),
    ] {
      _ = office.add(author, yes_or_no("Well?", kind, no: :to(water)), before: water)
    }

    office.approve_all()
    was_sent_back = each(false, true)
    if was_sent_back { office.send_back(water, "Don't ask this.") }
    waiting = if was_sent_back { "Q1, Q3" } else { "Q1" }
    tab = office.open(office.ann, "questions")
    expect go_to_remove(tab, "Q4")
      == [
        "“Water?” The skips to it from Q1, Q3 will end the interview instead.",
        "That's an edit, so {waiting} will need approval.",
        "There are skips to it from Q2, which can't be carried.",
        "Their authors will have to mend them before the form is released.",
      ].join(" ")

    tab.click("Remove question")
    expect tab.texts(css(".question:has(.badge.warning) .question-number")).join(", ") == waiting
  })
}

test "a removal is stopped if its skips would no longer go where the confirmation said"
    with test_tabs {
  play(() => {
    office = new_office()
    ShortForm { roof, water, boil, .. } = fill_short_form(office)
    tab = office.open(office.ann, "questions")
    _ = go_to_remove(tab, "Q3")
    soap = office.add(office.bo, yes_or_no("Soap?"), before: boil)
    if each(true, false) { wait(5s) }
    tab.click("Remove question")
    expect office.skips(roof) == [:next, :to(water)] and office.wordings().has("Water?")
    expect tab.has_text(css("body"), "Nothing was removed.")

    // A change that makes no difference to them doesn't stop it.
    expect go_to_remove(tab, "Q3").ends_with("“Soap?”.")
    _ = office.add(office.bo, yes_or_no("Fuel?"), before: roof)
    wait(5s)
    tab.click("Remove question")
    expect office.skips(roof) == [:next, :to(soap)]
  })
}

test "a question that's edited elsewhere while its confirmation is open isn't removed"
    with test_tabs {
  play(() => {
    office = new_office()
    water = fill_short_form(office).water
    tab = office.open(office.ann, "questions")
    _ = go_to_remove(tab, "Q3")
    var edited = copy office.question(water).content
    edited.wording = "Clean water?"
    if each(true, false) { edited.answers[0].skip = :end }
    office.rewrite(office.ann, water, edited)
    if each(true, false) { wait(5s) }
    if tab.is_visible("Remove question") { tab.click("Remove question") }
    expect office.wordings().has("Clean water?")
  })
}
