import tasks
import test_tabs { css }
import server/scenarios
import ./account { id_of }
import ./example
import ./helpers { new_office, Office, yes_or_no }
import ./main { play }
import ./people
import ./samples { fill_survey, Survey, water_from, with_column }

with scenarios

// Releases the survey, and returns its next version with both approvals given again.
fn second_version() -> (Office, Survey) {
  first = new_office()
  survey = fill_survey(first)
  second = first.release_and_go_on()
  second.approve_all()
  (second, survey)
}

test "a name is a letter from a to z, then up to 31 such letters, digits or underscores" {
  for name in ["Water", "2nd", "a-b", "meta", "_a", "a b", " a", "é", "aB", "a\n", "a:b"] {
    expect Column.of(name) is none
  }

  for name in ["a", "z_09", "metal", "q2"] { expect Column.of(name) is not none }
  expect Column.of("a".repeat(32)) is not none and Column.of("a".repeat(33)) is none
}

test "a question with no name gets the first that's free, and keeps it" {
  play(() => {
    office = new_office()
    roof = office.add(office.ann, with_column("q2", yes_or_no("Roof?")))
    soap = office.add(office.bo, yes_or_no("Soap?"))
    fuel = office.add(office.bo, with_column(" ", yes_or_no("Fuel?")))
    expect office.columns() == ["q2", "q1", "q3"]

    office.move(office.bo, fuel, roof)
    office.rewrite(office.bo, soap, yes_or_no("Any soap?"))
    revision = office.shown().revision
    office.rewrite(office.bo, fuel, yes_or_no("Fuel?"))
    expect office.columns() == ["q3", "q2", "q1"] and office.shown().revision == revision

    taken = "The column name q2 is taken by Q2, “Roof?”."
    expect office.add(office.bo, with_column("q2", yes_or_no("Food?"))) fails e
      and e.message == taken
    expect office.rewrite(office.bo, soap, with_column("q2", yes_or_no("Soap?"))) fails e
      and e.message == taken

    // A name that was never released is free again once its question has gone.
    office.remove(office.ann, roof)
    _ = office.add(office.bo, yes_or_no("Food?"))
    expect office.columns() == ["q3", "q1", "q2"]
  })
}

test "of two who save the same name at once, just one succeeds, and two with none both do" {
  play(() => {
    office = new_office()
    column: Column = each("food", "")
    simulate(only: [], () => {
      saved = tasks.map_index(2, i => {
        _ = office.add(
          [office.ann, office.bo][i],
          with_column(column, yes_or_no("Food?")),
        ) catch e {
          expect e.message == "The column name food is taken by Q1, “Food?”."
          return false
        }

        true
      })

      expected: List<Text> = if column == "" { ["q1", "q2"] } else { ["food"] }
      expect office.columns() == expected and saved.count(it => it) == expected.size
    })
  })
}

test "an answer keeps its code, and no code or released name is given again" {
  play(() => {
    (second, Survey { water, .. }) = second_version()
    second.rewrite(second.bo, water, water_from([(1, "Tap or tanker"), (7, "River")]))
    expect second.codes(water) == [1, 3]
    second.rewrite(second.bo, water, water_from([(1, "Tap or tanker"), (8, "Rain")]))
    expect second.codes(water) == [1, 4]

    third = second.release_and_go_on()
    expect third.columns() == ["health", "hiv", "q1"] and third.codes(water) == [1, 4]
    third.remove(third.bo, water)
    expect third.add(third.bo, with_column("q1", yes_or_no("Food?"))) fails e
      and e.message
        == "The column name q1 was taken in version 2, by Q3, “Where is your water from?”."
    _ = third.add(third.bo, yes_or_no("Food?"))
    expect third.columns() == ["health", "hiv", "q2"]
  })
}

test "a name stays taken after a version without it, but only among that form's versions" {
  play(() => {
    first = new_office()
    soap = first.add(first.bo, yes_or_no("Soap?"))
    _ = first.add(first.bo, yes_or_no("Fuel?"))
    second = first.release_and_go_on()
    second.remove(second.bo, soap)
    third = second.release_and_go_on()
    expect third.add(third.bo, with_column("q1", yes_or_no("Soap?"))) fails e
      and e.message == "The column name q1 was taken in version 1, by Q1, “Soap?”."
    _ = third.add(third.bo, yes_or_no("Food?"))
    expect third.columns() == ["q2", "q3"]

    other = Office { ..first, form_id: first.cora.send(Server.example.load()) }
    expect other.columns() == List.filled_by(14, at => "q{at + 1}")
    expect other.codes("example-9") == [1, 2, 3, 4]
  })
}

test "a code that was only in a draft isn't given again, and nobody chooses one" {
  play(() => {
    first = new_office()
    var chosen = water_from([(9, "Tap"), (5, "Well"), (7, "River")])
    for at in 0..3 { chosen.answers[at].code = 40 }
    water = first.add(first.bo, chosen)
    first.rewrite(first.bo, water, chosen)
    expect first.codes(water) == [1, 2, 3]

    first.rewrite(first.bo, water, water_from([(5, "Well"), (9, "Tap")]))
    first.rewrite(first.bo, water, water_from([(5, "A well"), (9, "Tap")]))
    second = first.release_and_go_on()
    second.rewrite(second.bo, water, water_from([(7, "River"), (5, "Well"), (1, "Rain")]))
    expect second.codes(water) == [4, 2, 5]
  })
}

test "a code that was only in a discarded draft is given again" {
  play(() => {
    first = new_office()
    roof = first.add(first.cora, yes_or_no("Roof?"))
    discarded = first.release_and_go_on()
    var content = yes_or_no("Roof?")
    content.answers.push(Answer { id: 7, label: "Maybe" })
    discarded.rewrite(first.cora, roof, content)
    expect discarded.codes(roof) == [1, 2, 3]
    discarded.discard()

    second = first.next_version()
    content.answers[2] = Answer { id: 8, label: "Refused" }
    second.rewrite(first.cora, roof, content)
    expect second.shown().version == 2 and second.codes(roof) == [1, 2, 3]
  })
}

test "changing a name is an edit, and only its own question can have the old one back" {
  play(() => {
    (office, Survey { hiv, .. }) = second_version()
    content = office.question(hiv).content
    expect office.rewrite(office.cora, hiv, with_column("hiv_status", content)) fails e
      and e.kind is :forbidden
    office.rewrite(office.ann, hiv, with_column("hiv_status", content))
    expect office.waiting() == ["Does anyone have HIV?"]
    expect office.add(office.bo, with_column("hiv", yes_or_no("Ill?"))) fails e
      and e.message.contains("Does anyone have HIV?")
    office.rewrite(office.ann, hiv, content)
    expect office.columns() == ["health", "hiv", "q1"]
  })
}

test "a handover keeps a question's name and codes, and those that it has had" {
  play(() => {
    office = new_office()
    water = office.add(office.bo, with_column("water", water_from([
      (1, "Tap"), (2, "Well"), (3, "Pond"),
    ])))
    office.rewrite(office.bo, water, water_from([(1, "Tap"), (2, "Well")]))
    office.cora.send(Server.people.set_disabled(id_of(office.bo), true))
    office.hand_over(office.cora, water, id_of(office.ann))
    office.rewrite(office.ann, water, water_from([(1, "Tap"), (2, "Well"), (4, "Rain")]))
    expect office.columns() == ["water"] and office.codes(water) == [1, 2, 4]
  })
}

// ## On the screens

test "an author names a question in the editor, and is told why a name won't do" with test_tabs {
  play(() => {
    office = new_office()
    _ = office.add(office.ann, with_column("q2", yes_or_no("Roof?")))
    tab = office.open(office.bo, "new")
    expect tab.texts(css(".code")) == ["New code", "New code"]
    tab.type("Question, as it's read aloud", "Food?")
    tab.type("Team that's asking", "Food")
    for name in ["Water", "2nd", "a-b", "meta", "a".repeat(33)] {
      tab.type("Column name", name)
      tab.click("Add question")
      expect tab.has_text(css("form"), "Enter a letter from a to z")
    }

    tab.type("Column name", "q2")
    tab.click("Add question")
    expect tab.is_visible("The column name q2 is taken by Q1, “Roof?”.")
    tab.type("Column name", "a".repeat(32))
    tab.click("Add question")
    expect office.columns() == ["q2", "a".repeat(32)]
  })
}

test "the editor and the paper copy show a question's name and its codes" with test_tabs {
  play(() => {
    (office, _) = second_version()
    tab = office.open(office.bo, "questions")
    for (label, code) in [("River", "Code 2"), ("Rain", "Code 3")] {
      tab.click("Edit Q3")
      expect tab.value("Column name") == "q1" and tab.texts(css(".code")) == ["Code 1", code]
      tab.type("Column name", "")
      tab.type("Answer 1", "Tap or tanker")
      tab.click("Add an answer")
      tab.type("Answer 3", label)
      tab.click("Remove answer 2")
      expect tab.texts(css(".code")) == ["Code 1", "New code"]
      tab.click("Save")
    }

    office.release()
    paper = office.open(office.ann, "paper")
    expect paper.texts(css(".column")) == ["Column: health", "Column: hiv", "Column: q1"]
    expect paper.texts(css("li:last-child .tick")) == ["[1] Tap or tanker", "[4] Rain"]
  })
}

test "the officer is shown both names of a question that's been renamed" with test_tabs {
  play(() => {
    (office, Survey { hiv, .. }) = second_version()
    office.rewrite(office.ann, hiv, with_column("hiv_status", office.question(hiv).content))
    expect office.open(office.omar, "approvals").texts(css(".changes > *"))
      == ["Changes since it was last approved:", "Column name: was hiv, now hiv_status"]
  })
}
