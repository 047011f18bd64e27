// Draws a form's routes. The boxes are HTML, so that their text wraps, and the lines are one SVG.
import icons { Icon }
import ../../share/findings { Findings }
import ../../share/interview { Step }
import ../../share/question { can_follow, Question }
import ./diagram_layout { Diagram, Exit, exit_height, gap, heading_height, Node }
import ./question_card { KindBadge, RouteBadge }
import ./words { number, time_text }

// The steps in `lit` stand out, in red if they're a way past consent.
pub view RouteDiagram(
  form_id: Str,
  questions: [Question],
  found: Findings,
  lit: [Step],
  is_danger: Bool,
) {
  live diagram = Diagram(questions)
  live lit_steps = Set.of(lit)
  live lit_nodes = Set.of(lit.flat_map(step => [step.at, step.destination(questions)]))
  live width = @diagram.left + 40

  // Lines that share a lane overlap, so those that are lit are drawn last.
  live lines = @diagram.lines().sorted_by(line => is_lit(@lit_steps, line.from, line.exit))

  <div class="diagram" class.is-danger={is_danger}>
    <svg
      viewBox="0 0 {@width} {@diagram.height()}"
      style.width="{rems(@width)}rem"
      aria-hidden="true"
    >
      for line in @lines {
        <path d={line.path} class.lit={is_lit(@lit_steps, line.from, line.exit)}/>
      }
    </svg>
    <ol aria-label="Routes through the form" style.margin-left="{rems(@diagram.left)}rem">
      for at, one in questions {
        node = @diagram.nodes[at]
        <li
          class="node kind-{one.content.kind.name}"
          class.lit={@lit_nodes.has(at)}
          class.unreachable={found.unreachable.has(at)}
          style.height="{rems(node.height() + gap)}rem"
        >
          <div class="box">
            <a
              href="/forms/{form_id}/questions#q-{one.id}"
              title={one.content.wording}
              style.height="{rems(heading_height)}rem"
            >
              <span class="question-number">{number(at)}</span>
              <span class="wording" dir="auto">{one.content.wording}</span>
              <RouteBadge found={found} at={at}/>
              <KindBadge kind={one.content.kind}/>
              <small class="wide-only">{time_text(one.content.seconds)}</small>
            </a>
            for row, exit in node.sideways key row {
              <p
                class="exit"
                class.lit={is_lit(@lit_steps, at, exit)}
                style.height="{rems(exit_height)}rem"
              >
                <ExitLabel questions={questions} at={at} exit={exit}/>
                <b>" → {if exit.to == questions.size { "End" } else { number(exit.to) }}"</b>
              </p>
            }
          </div>
          if node.down is some(exit) {
            <p class="exit down" class.lit={is_lit(@lit_steps, at, exit)}>
              <ExitLabel questions={questions} at={at} exit={exit}/>
            </p>
          }
        </li>
      }
      <li class="node finish" class.lit={@lit_nodes.has(questions.size)}>
        <div class="box" style.height="{rems(heading_height)}rem">
          <Icon name={icons.flag}/>"End of the interview"
        </div>
      </li>
    </ol>
  </div>
}

view ExitLabel(questions: [Question], at: Size, exit: Exit) {
  live answers = exit.answers.map(answer => copy questions[at].content.answers[answer])
  live labels = @answers.map(answer => Text(answer.label)).join(" / ")

  <bdi title={@labels}>
    if @answers.size == questions[at].content.answers.size { "Any answer" } else { {@labels} }
  </bdi>
  if exit.gives_consent { <b class="success">" ✓ consent"</b> }
  if not @answers.all(answer => can_follow(questions, at, answer.skip)) {
    <b class="danger">" (broken skip)"</b>
  }
}

fn is_lit(lit: Set<Step>, at: Size, exit: Exit) -> Bool {
  exit.answers.any(answer => lit.has(Step { at, answer }))
}

fn rems(length: Int) -> F64 { F64(length) / 16.0 }
