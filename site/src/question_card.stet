// How a question is shown, wherever it's shown in full.
import icons { Icon }
import ../../share/question { can_follow, Kind, Question }
import ../../src/forms { Item }
import ./words { number, skip_text, time_text }

// `children` are the buttons that go at its top.
pub view QuestionCard(questions: [Question], at: Size, item: Item, children: view()) {
  live content = item.question.content

  <div class="question kind-{@content.kind.name}">
    <span class="question-number">{number(at)}</span>
    <div class="question-body">
      <h3 dir="auto">{@content.wording}</h3>
      <p class="question-facts">
        <KindBadge kind={@content.kind}/>
        <span>"{@content.team} · {item.author} · {time_text(@content.seconds)}"</span>
      </p>
      <ul class="answers">
        for answer in @content.answers {
          <li class.broken={not can_follow(questions, at, answer.skip)}>
            <bdi>{answer.label}</bdi>
            if @content.kind is :consent and answer.gives_consent {
              <b class="yes">" ✓ Gives consent"</b>
            }
            if skip_text(questions, at, answer.skip) is some(skip) { <b>" → {skip}"</b> }
          </li>
        }
      </ul>
    </div>
    <div class="question-buttons">children()</div>
  </div>
}

pub view KindBadge(kind: Kind) {
  match kind {
    :sensitive => <span class="badge sensitive"><Icon name={icons.eye_off}/>"Sensitive"</span>
    :consent => <span class="badge primary"><Icon name={icons.handshake}/>"Consent"</span>
    :ordinary => {}
  }
}
