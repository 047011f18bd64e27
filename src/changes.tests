// What the officer is shown of a question that has changed since it was last decided on.
import test_tabs { BrowserTab, css }
import server/scenarios
import ../share/question { Answer, Answers, Content, Kind, Label }
import ./helpers { new_office, Office, yes_or_no }
import ./main { play }

with scenarios, test_tabs

fn asking(kind: Kind, answers: [(Int, Label)]) -> Content {
  Content {
    ..yes_or_no("Who threatened you?", kind),
    answers: Answers(answers.map(((id, label)) => Answer { id, label })),
  }
}

// Opens Approvals on a question that was approved as `was`, and has since been edited.
fn after_edits(was: Content, edits: [Content]) -> BrowserTab {
  office = new_office()
  id = office.add(office.ann, was)
  office.approve(id)
  for content in edits { office.rewrite(office.ann, id, content) }
  office.open(office.omar, "approvals")
}

const row = ".answer-changes > li"

test "answers that read the same when they're run together are shown as changed" {
  play(() => {
    tab = after_edits(asking(:sensitive, [(1, "Police"), (2, "Army / Militia"), (3, "Nobody")]), [
      asking(:sensitive, [(1, "Police / Army"), (2, "Militia"), (3, "Nobody")]),
    ])
    expect not tab.has_text(css(".changes"), "No changes")
    expect tab.texts(css(row)) == [
      "Code 1 Changed was Police now Police / Army",
      "Code 2 Changed was Army / Militia now Militia",
      "Code 3 Nobody",
    ]
    expect tab.texts(css(".changes del")) == ["Police", "Army / Militia"]
    expect tab.texts(css(".changes ins")) == ["Police / Army", "Militia"]
  })
}

test "answers that are written again are shown as removed and added, with their codes" {
  play(() => {
    tab = after_edits(asking(:sensitive, [(1, "Yes"), (2, "No")]), [
      asking(:sensitive, [(7, "Yes"), (8, "No")]),
    ])
    expect not tab.has_text(css(".changes"), "No changes")
    expect tab.texts(css(row))
      == ["Code 1 Removed Yes", "Code 2 Removed No", "Code 3 Added Yes", "Code 4 Added No"]
  })
}

// Each answer has a line of its own, so nothing that's drawn in it can be read as another's.
fn expect_rows_apart(tab: BrowserTab) {
  for (width, height) in [(1280, 800), (390, 800)] {
    tab.resize(width, height)
    rows = tab.bounding_boxes(css(row))
    for i, box in rows {
      if i > 0 { expect rows[i - 1].y + rows[i - 1].height <= box.y + 0.5 }
      for part in tab.bounding_boxes(css("{row}:nth-child({i + 1}) *")) {
        expect box.y <= part.y + 0.5 and part.y + part.height <= box.y + box.height + 0.5
      }
    }

    expect not tab.overflows_horizontally(css("html"))
  }
}

test "with Arabic answers, a new skip is drawn with its own" {
  play(() => {
    was = asking(:sensitive, [(1, "نعم"), (2, "لا")])
    var now = copy was
    now.answers[1].skip = :end
    tab = after_edits(was, [now])
    expect tab.texts(css(row))
      == ["Code 1 نعم", "Code 2 Changed لا was Next question now End the interview"]
    expect_rows_apart(tab)
  })
}

test "with Arabic answers, consent is drawn as taken from one and given to the other" {
  play(() => {
    var was = asking(:consent, [(1, "نعم"), (2, "لا")])
    var now = copy was
    was.answers[0].gives_consent = true
    now.answers[1].gives_consent = true
    tab = after_edits(was, [now])
    expect tab.texts(css(row))
      == ["Code 1 Changed نعم no longer Gives consent", "Code 2 Changed لا now Gives consent"]
    expect_rows_apart(tab)
  })
}
