// What the officer is shown of a question that has changed since it was last decided on.
import test_tabs { BrowserTab, css }
import server/scenarios
import ../share/question { Answer, Answers, Content, Kind, Label }
import ./helpers { new_office, Office, yes_or_no }
import ./main { play }

with scenarios, test_tabs

fn asking(kind: Kind, answers: [(Int, Label)]) -> Content {
  Content {
    ..yes_or_no("Who threatened you?", kind),
    answers: Answers(answers.map(((id, label)) => Answer { id, label })),
  }
}

// Opens Approvals on a question that was approved as `was`, and has since been edited.
fn after_edits(was: Content, edits: [Content]) -> BrowserTab {
  office = new_office()
  id = office.add(office.ann, was)
  office.approve(id)
  for content in edits { office.rewrite(office.ann, id, content) }
  office.open(office.omar, "approvals")
}

const row = ".answer-changes > li"

test "answers that read the same when they're run together are shown as changed" {
  play(() => {
    tab = after_edits(asking(:sensitive, [(1, "Police"), (2, "Army / Militia"), (3, "Nobody")]), [
      asking(:sensitive, [(1, "Police / Army"), (2, "Militia"), (3, "Nobody")]),
    ])
    expect not tab.has_text(css(".changes"), "No changes")
    expect tab.texts(css(row)) == [
      "Code 1 Changed was Police now Police / Army",
      "Code 2 Changed was Army / Militia now Militia",
      "Code 3 Nobody",
    ]
    expect tab.texts(css(".changes del")) == ["Police", "Army / Militia"]
    expect tab.texts(css(".changes ins")) == ["Police / Army", "Militia"]
  })
}

test "answers that are written again are shown as removed and added, with their codes" {
  play(() => {
    tab = after_edits(asking(:sensitive, [(1, "Yes"), (2, "No")]), [
      asking(:sensitive, [(7, "Yes"), (8, "No")]),
    ])
    expect not tab.has_text(css(".changes"), "No changes")
    expect tab.texts(css(row))
      == ["Code 1 Removed Yes", "Code 2 Removed No", "Code 3 Added Yes", "Code 4 Added No"]
  })
}
