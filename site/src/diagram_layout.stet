// Where things go in the diagram of routes. The questions are boxes in one column. A line goes
// straight down to the next box, or else leaves by the side and runs down a lane to its target.
// Lengths are in sixteenths of a rem, so the diagram grows with the reader's text.
import ../../share/interview { Step }
import ../../share/question { Question }

pub const heading_height = 48
pub const exit_height = 26
pub const gap = 32
const lane_width = 16
const corner = 8

// The answers to one question that lead to the same place, and agree about consent.
pub data Exit { to: Size, grants_consent: Bool, answers: List<Size> }

pub data Node { top: Int, down: Exit?, sideways: List<Exit> }

// It has a node for each question, and then one for the end. `left` is where the boxes begin.
pub type Diagram { pub readonly nodes: List<Node>, pub readonly left: Int, lanes: Map<Size, Size> }

pub data Line { key name: Text, from: Size, exit: Exit, path: Text }

pub fn Node.height(self) -> Int { heading_height + @sideways.size * exit_height }

pub fn Diagram.new(questions: [Question]) -> Diagram {
  var nodes = List<Node>(), top = 0
  for at in 0..questions.size {
    var sideways = exits_of(questions, at)
    var down: Exit? = none
    if sideways.find_where(exit => exit.to == at + 1) is some(i) { down = sideways.remove(i) }
    node = Node { top, down, sideways }
    top += node.height() + gap
    nodes.push(node)
  }

  nodes.push(Node { top, down: none, sideways: [] })
  lanes = choose_lanes(nodes)
  lane_count = lanes.values().max().map(lane => lane + 1) else 0
  Diagram { nodes, left: (lane_count + 1) * lane_width, lanes }
}

pub fn Diagram.height(self) -> Int { (@nodes.last()?.top else 0) + heading_height }

fn exits_of(questions: [Question], at: Size) -> List<Exit> {
  content = questions[at].content
  var exits = Map<(Size, Bool), Exit>()
  for answer, choice in content.answers {
    to = Step { at, answer }.destination(questions)
    grants_consent = content.grants_consent(choice)
    exits.get_or_insert((to, grants_consent), Exit { to, grants_consent, answers: [] }).answers
      .push(answer)
  }

  exits.values().sorted_by(exit => (exit.to, not exit.grants_consent))
}

// Returns the lane that leads to each target. All the skips to a target share one, and short skips
// get those nearest the boxes, so that few lines cross.
fn choose_lanes(nodes: [Node]) -> Map<Size, Size> {
  var starts = Map<Size, Size>()
  for at, node in nodes {
    for exit in node.sideways {
      if not starts.has(exit.to) { starts[exit.to] = at }
    }
  }

  var lanes = Map<Size, Size>()
  for (from, to) in starts.map((to, from) => (from, to)).sorted_by(((from, to)) => to - from) {
    var taken = Set<Size>()
    for other, lane in lanes {
      if starts[other] < to and from < other { taken.add(lane) }
    }

    var lane: Size = 0
    while taken.has(lane) { lane += 1 }
    lanes[to] = lane
  }

  lanes
}

pub fn Diagram.lines(self) -> List<Line> {
  var lines = List<Line>()
  for from, node in @nodes {
    if node.down is some(exit) {
      path = "M{@left + 30} {node.top + node.height()} v{gap - 1} m-4 -6 l4 6 l4 -6"
      lines.push(Line { name: "{from} down", from, exit, path })
    }

    for row, exit in node.sideways {
      start = node.top + heading_height + row * exit_height + exit_height / 2
      lines.push(Line { name: "{from} {row}", from, exit, path: @path_by_lane(start, exit.to) })
    }
  }

  lines
}

// Goes out to the lane, down it, and back in to the target's heading, where it has an arrowhead.
fn Diagram.path_by_lane(self, start: Int, to: Size) -> Text {
  x = @left - (@lanes[to] + 1) * lane_width - corner
  end = @nodes[to].top + heading_height / 2
  "M{@left} {start} H{x + corner} q{-corner} 0 {-corner} {corner} V{end - corner} q0 {corner} {corner} {corner} H{@left - 1} m-6 -4 l6 4 l-6 4"
}
