import ../../share/model { form_of, Sketch }

test "every answer is on exactly one line, which goes where it leads" (sketches: List<Sketch>) {
  questions = form_of(sketches)
  lines = Diagram(questions).lines()
  for at, one in questions {
    for answer in 0..one.content.answers.size {
      carrying = lines.filter(line => line.from == at and line.exit.answers.has(answer))
      expect carrying.map(line => line.exit.to) == [Step { at, answer }.destination(questions)]
    }
  }
}

test "skips to different places never run along the same stretch of a lane" (
  sketches: List<Sketch>,
) {
  diagram = Diagram(form_of(sketches))
  skips = diagram.lines().filter(line => not line.name.ends_with("down"))
  for a in skips {
    for b in skips {
      if a.exit.to == b.exit.to or diagram.lanes[a.exit.to] != diagram.lanes[b.exit.to] { continue }
      expect a.exit.to <= b.from or b.exit.to <= a.from
    }
  }
}

// The first box is 48 + 26 high, so the second is at 106 and the end at 186, with its middle
// at 210.
test "a skip is drawn from its own row to the middle of its target" {
  ending = Sketch {
    kind: :ordinary,
    seconds: 20,
    exits: [(:next, false), (:end, false), (:end, false)],
  }

  diagram = Diagram(form_of([ending, ending]))
  expect diagram.nodes.map(node => node.top) == [0, 106, 186] and diagram.height() == 234
  expect diagram.lines().map(line => copy line.path) == [
    "M62 74 v31 m-4 -6 l4 6 l4 -6",
    "M32 61 H16 q-8 0 -8 8 V202 q0 8 8 8 H31 m-6 -4 l6 4 l-6 4",
    "M62 154 v31 m-4 -6 l4 6 l4 -6",
  ]
}
