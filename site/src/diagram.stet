// Draws a form's routes. The boxes are HTML, so that their text wraps, and the lines are one SVG.
import icons { Icon }
import ../../share/interview { Step }
import ../../share/question { can_follow, Question }
import ./diagram_layout { Diagram, Exit, exit_height, gap, heading_height, Node }
import ./question_card { KindBadge, RouteBadge }
import ./whole_form { WholeForm }
import ./words { number, time_text }

// The steps in `lit` stand out, in red if they're a way past consent.
pub view RouteDiagram(whole: WholeForm, lit: [Step], is_danger: Bool) {
  live diagram = Diagram(whole.questions)
  live lit_steps = Set.of(lit)
  live lit_nodes = Set.of(lit.flat_map(step => [step.at, step.destination(whole.questions)]))
  live width = @diagram.left + 40

  // Lines that share a lane overlap, so those that are lit are drawn last.
  live lines = @diagram.lines().sorted_by(line => is_lit(@lit_steps, line.from, line.exit))

  <div class="diagram" class.is-danger={is_danger}>
    <svg
      viewBox="0 0 {@width} {@diagram.height()}"
      style.width="{rems(@width)}rem"
      aria-hidden="true"
    >
      for line in @lines {
        <path d={line.path} class.lit={is_lit(@lit_steps, line.from, line.exit)}/>
      }
    </svg>
    <ol aria-label="Routes through the form" style.margin-left="{rems(@diagram.left)}rem">
      for at, one in whole.questions {
        node = @diagram.nodes[at]
        <li
          class="node kind-{one.content.kind.name}"
          class.lit={@lit_nodes.has(at)}
          class.unreachable={whole.found.unreachable.has(at)}
          style.height="{rems(node.height() + gap)}rem"
        >
          <div class="box">
            <a
              href="/forms/{whole.id}/questions#q-{one.id}"
              title={one.content.wording}
              style.height="{rems(heading_height)}rem"
            >
              <span class="question-number">{number(at)}</span>
              <span class="wording" dir="auto">{one.content.wording}</span>
              <RouteBadge found={whole.found} at={at}/>
              <KindBadge kind={one.content.kind}/>
              <small class="wide-only">{time_text(one.content.seconds)}</small>
            </a>
            for row, exit in node.sideways key row {
              <p
                class="exit"
                class.lit={is_lit(@lit_steps, at, exit)}
                style.height="{rems(exit_height)}rem"
              >
                <ExitLabel questions={whole.questions} at={at} exit={exit}/>
                <b>" → {if exit.to == whole.questions.size { "End" } else { number(exit.to) }}"</b>
              </p>
            }
          </div>
          if node.down is some(exit) {
            <p class="exit down" class.lit={is_lit(@lit_steps, at, exit)}>
              <ExitLabel questions={whole.questions} at={at} exit={exit}/>
            </p>
          }
        </li>
      }
      <li class="node finish" class.lit={@lit_nodes.has(whole.questions.size)}>
        <div class="box" style.height="{rems(heading_height)}rem">
          <Icon name={icons.flag}/>"End of the interview"
        </div>
      </li>
    </ol>
  </div>
}

view ExitLabel(questions: [Question], at: Size, exit: Exit) {
  live answers = exit.answers.map(answer => copy questions[at].content.answers[answer])
  live labels = @answers.map(answer => Text(answer.label)).join(" / ")

  <bdi title={@labels}>
    if @answers.size == questions[at].content.answers.size { "Any answer" } else { {@labels} }
  </bdi>
  if exit.grants_consent { <b class="success">" ✓ consent"</b> }
  if not @answers.all(answer => can_follow(questions, at, answer.skip)) {
    <b class="danger">" (broken skip)"</b>
  }
}

fn is_lit(lit: Set<Step>, at: Size, exit: Exit) -> Bool {
  exit.answers.any(answer => lit.has(Step { at, answer }))
}

fn rems(length: Int) -> F64 { F64(length) / 16.0 }
