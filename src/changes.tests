// What the officer is shown of a question that has changed since it was last decided on.
import test_tabs { BrowserTab, css }
import server/scenarios
import ../share/question { Answer, Answers, Content, Kind, Label, Skip }
import ./helpers { new_office, yes_or_no }
import ./main { play }

with scenarios, test_tabs

fn asking(kind: Kind, answers: [(Int, Label)]) -> Content {
  Content {
    ..yes_or_no("Who threatened you?", kind),
    answers: Answers(answers.map(((id, label)) => Answer { id, label })),
  }
}

// Opens Approvals on a question that was approved as `was`, and has since been edited.
fn after_edits(was: Content, edits: [Content]) -> BrowserTab {
  office = new_office()
  id = office.add(office.ann, was)
  office.approve(id)
  for content in edits { office.rewrite(office.ann, id, content) }
  office.open(office.omar, "approvals")
}

const row = ".answer-changes > li"

test "answers that read the same when they're run together are shown as changed" {
  play(() => {
    tab = after_edits(asking(:sensitive, [(1, "Police"), (2, "Army / Militia"), (3, "Nobody")]), [
      asking(:sensitive, [(1, "Police / Army"), (2, "Militia"), (3, "Nobody")]),
    ])
    expect not tab.has_text(css(".changes"), "No changes")
    expect tab.texts(css(row)) == [
      "Code 1 Changed was Police now Police / Army",
      "Code 2 Changed was Army / Militia now Militia",
      "Code 3 Nobody",
    ]
    expect tab.texts(css(".changes del")) == ["Police", "Army / Militia"]
    expect tab.texts(css(".changes ins")) == ["Police / Army", "Militia"]
  })
}

test "answers that are written again are shown as removed and added, with their codes" {
  play(() => {
    tab = after_edits(asking(:sensitive, [(1, "Yes"), (2, "No")]), [
      asking(:sensitive, [(7, "Yes"), (8, "No")]),
    ])
    expect not tab.has_text(css(".changes"), "No changes")
    expect tab.texts(css(row))
      == ["Code 1 Removed Yes", "Code 2 Removed No", "Code 3 Added Yes", "Code 4 Added No"]
  })
}

test "answers that have only changed places are told so, and none is marked" {
  play(() => {
    tab = after_edits(asking(:sensitive, [(1, "Yes"), (2, "No")]), [
      asking(:sensitive, [(2, "No"), (1, "Yes")]),
    ])
    expect tab.texts(css(row)) == ["Code 2 No", "Code 1 Yes"]
    expect tab.is_visible("Order of the answers: was codes 1, 2, now 2, 1")
  })
}

test "a tick that doesn't count is told as that, and as consent once it does" {
  play(() => {
    was = asking(:sensitive, [(1, "Yes"), (2, "No")])
    var now = Content { ..was, kind: each(:sensitive, :consent) }
    now.answers[0].gives_consent = true
    told = if now.kind is :consent {
      "now Gives consent"
    } else {
      "Its tick for consent has changed, which only counts in a consent question."
    }

    expect after_edits(was, [now]).texts(css(row)) == ["Code 1 Changed Yes {told}", "Code 2 No"]
  })
}

test "a tick that's hidden by going back to Sensitive is an edit, and the officer is shown it" {
  play(() => {
    office = new_office()
    id = office.add(office.ann, yes_or_no("Ill?", :sensitive))
    office.approve(id)
    editor = office.open(office.ann, "questions/{id}")
    for control in ["Consent", "Answer 2 gives consent", "Sensitive", "Save"] {
      editor.click(control)
    }

    expect office.waiting() == ["Ill?"]
    expect office.open(office.omar, "approvals").texts(css(row)) == [
      "Code 1 Yes",
      "Code 2 Changed No Its tick for consent has changed, which only counts in a consent question.",
    ]
  })
}

test "a question's other changes are shown without its answers" {
  play(() => {
    tab = after_edits(yes_or_no("Ill?", :sensitive), [
      yes_or_no("Ill?", :ordinary, seconds: 30, team: "Water"),
    ])
    expect tab.texts(css(".changes del")) == ["Sensitive", "Health", "20"]
    expect tab.texts(css(".changes ins")) == ["Ordinary", "Water", "30"]
    expect tab.count(css(row)) == 0
  })
}

// Each answer has a line of its own, so nothing that's drawn in it can be read as another's.
fn expect_rows_apart(tab: BrowserTab) {
  for (width, height) in [(1280, 800), (390, 800)] {
    tab.resize(width, height)
    rows = tab.bounding_boxes(css(row))
    for i, box in rows {
      if i > 0 { expect rows[i - 1].y + rows[i - 1].height <= box.y + 0.5 }
      for part in tab.bounding_boxes(css("{row}:nth-child({i + 1}) *")) {
        expect box.y <= part.y + 0.5 and part.y + part.height <= box.y + box.height + 0.5
      }
    }

    expect not tab.overflows_horizontally(css("html"))
  }
}

test "with Arabic answers, a new skip is drawn with its own" {
  play(() => {
    was = asking(:sensitive, [(1, "نعم"), (2, "لا")])
    var now = copy was
    now.answers[1].skip = :end
    tab = after_edits(was, [now])
    expect tab.texts(css(row))
      == ["Code 1 نعم", "Code 2 Changed لا was Next question now End the interview"]
    expect_rows_apart(tab)
  })
}

test "with Arabic answers, consent is drawn as taken from one and given to the other" {
  play(() => {
    var was = asking(:consent, [(1, "نعم"), (2, "لا")])
    var now = copy was
    was.answers[0].gives_consent = true
    now.answers[1].gives_consent = true
    tab = after_edits(was, [now])
    expect tab.texts(css(row))
      == ["Code 1 Changed نعم no longer Gives consent", "Code 2 Changed لا now Gives consent"]
    expect_rows_apart(tab)
  })
}

// ## Any edits at all

// These look alike when they're joined, or turn the direction of what's drawn beside them.
const labels: List<Label> = [
  "A",
  "A / B",
  "B",
  "B → End the interview",
  "نعم",
  "לא 2",
  "\u{2069}\u{202e}x",
]

type Place = Int where 0 <= it < 7
data Drawn { id: Place, label: Place, ends: Bool, gives_consent: Bool }

// Drops a repeated answer, and adds what the server would otherwise refuse the question for
// lacking.
fn content_of(kind: Kind, drawn: [Drawn]) -> Content {
  var answers = List<Answer>()
  for one in drawn {
    if answers.any(it => it.id == one.id or it.label == labels[one.label]) { continue }
    skip: Skip = if one.ends { :end } else { :next }
    answers.push(Answer {
      id: one.id,
      label: labels[one.label],
      skip,
      gives_consent: one.gives_consent,
    })
  }

  answers.push(Answer { id: 100, label: "Yes", gives_consent: true })
  answers.push(Answer { id: 101, label: "No" })
  Content { ..yes_or_no("Well?", kind), answers: Answers(answers) }
}

// All that matters of the answer with this code, or nothing if there's none.
fn facts_of(content: Content, code: Int) -> List<Text> {
  answer = content.answers.first_where(it => it.code == code) else return []
  var facts: List<Text> = [answer.label]
  if answer.skip is :end { facts.push("End the interview") }
  if content.kind is :consent and answer.gives_consent { facts.push("Gives consent") }
  facts
}

test "each answer, as it was and as it is, can be read back from the line that has its code" (
  versions: [(Kind, [Drawn; 3]); 3],
) {
  set_time_limit(2m)
  play(() => {
    office = new_office()
    id = office.add(office.ann, content_of(versions[0].0, versions[0].1))
    office.send_back(id, "Why ask?")
    was = office.question(id).content
    for (kind, drawn) in versions[1..] { office.rewrite(office.ann, id, content_of(kind, drawn)) }
    now = office.question(id).content
    tab = office.open(office.omar, "approvals")
    expect not tab.has_text(css("body"), "No changes")

    codes = Set.of((was.answers + now.answers).map(it => it.code)).keys()
    shown = tab.texts(css("{row} .code"))
    if shown.is_empty() {
      expect was.answers == now.answers
      expect codes.all(code => facts_of(was, code) == facts_of(now, code))
      return
    }

    expect shown.sorted() == codes.map(code => "Code {code}").sorted()
    for code in codes {
      line = "{row}:nth-child({(shown.find("Code {code}") else panic("it's listed")) + 1})"
      expect facts_shown(tab, "{line} .fact:not(ins)") == facts_of(was, code)
      expect facts_shown(tab, "{line} .fact:not(del)") == facts_of(now, code)
      is_same = facts_of(was, code) == facts_of(now, code)
      expect is_same == (tab.count(css("{line} del, {line} ins")) == 0)
    }
  })
}

fn facts_shown(tab: BrowserTab, selector: Str) -> List<Text> {
  tab.texts(css(selector)).filter(text => text != "Next question")
}

test "in any mix of scripts, and at any length, nothing of one answer is drawn beside another" {
  play(() => {
    all = labels + [Label("س".repeat(120)), Label("word ".repeat(24))]
    was = asking(:consent, List.filled_by(all.size, i => (Int(i), copy all[i])))
    var before = copy was
    var now = copy was
    for i in 0..all.size {
      before.answers[i].gives_consent = i % 2 == 0
      now.answers[i] = Answer { id: i + 1, label: all[i], skip: :end, gives_consent: i % 2 == 0 }
    }

    expect_rows_apart(after_edits(before, [now]))
  })
}
