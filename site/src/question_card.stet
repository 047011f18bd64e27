// How a question is shown, wherever it's shown in full.
import icons { Icon }
import locale
import router
import ../../share/findings { Findings }
import ../../share/question { can_follow, Kind, Question }
import ../../src/forms { Item }
import ./whole_form { WholeForm }
import ./words { needs_text, number, skip_text, time_text }

// `children` are the buttons that go at its top.
pub view QuestionCard(whole: WholeForm, item: Item, children: view()) {
  live at = item.at
  live content = item.question.content

  <div
    id="q-{item.question.id}"
    tabindex="-1"
    class.linked={router.fragment() == "q-{item.question.id}"}
    class="question kind-{@content.kind.name}"
  >
    <span class="question-number">{number(@at)}</span>
    <div class="question-body">
      <h3 dir="auto">{@content.wording}</h3>
      <p class="question-facts">
        <KindBadge kind={@content.kind}/>
        <ReviewBadge item={item}/>
        <RouteBadge found={whole.found} at={@at}/>
        <span>"{@content.team} · {item.author} · {time_text(@content.seconds)}"</span>
      </p>
      if @content.kind is :sensitive { <p class="needs">{needs_text(whole.questions, @at)}</p> }
      <AnswerList questions={whole.questions} at={@at}/>
      if item.question.review is :sent_back(verdict) {
        <p class="note" dir="auto"><b>"{item.officer else ""}: "</b>{verdict.note}</p>
      }
    </div>
    <div class="question-buttons">children()</div>
  </div>
}

pub view AnswerList(questions: [Question], at: Size) {
  live content = questions[at].content

  <ul class="answers">
    for answer in @content.answers {
      <li class.broken={not can_follow(questions, at, answer.skip)}>
        <bdi>{answer.label}</bdi>
        if @content.grants_consent(answer) { <b class="yes">" ✓ Gives consent"</b> }
        if skip_text(questions, at, answer.skip) is some(skip) { <b>" → {skip}"</b> }
      </li>
    }
  </ul>
}

pub view KindBadge(kind: Kind) {
  match kind {
    :sensitive => <span class="badge sensitive">
      <Icon name={icons.eye_off}/><span>"Sensitive"</span>
    </span>
    :consent => <span class="badge primary">
      <Icon name={icons.handshake}/><span>"Consent"</span>
    </span>
    :ordinary => {}
  }
}

pub view ReviewBadge(item: Item) {
  match item.question.review {
    :waiting => <span class="badge warning">"Awaiting approval"</span>
    :sent_back(_) => <span class="badge danger">"Sent back"</span>
    :approved(verdict) => <span class="badge success" title={locale.date_time(verdict.at)}>
      "Approved by {item.officer else ""}"
    </span>
    :not_needed => {}
  }
}

pub view RouteBadge(found: Findings, at: Size) {
  if found.bypasses.any(bypass => bypass.to == at) {
    <span class="badge danger">
      <Icon name={icons.shield_alert}/><span>"Consent bypassed"</span>
    </span>
  } else if found.unreachable.has(at) {
    <span class="badge warning"><Icon name={icons.route_off}/><span>"Unreachable"</span></span>
  }
}

// Draws nothing for someone who may not edit the question.
pub view EditLink(form_id: Str, item: Item) {
  if item.actions.has(:update) {
    <a
      class="button small"
      href="/forms/{form_id}/questions/{item.question.id}"
      aria-label="Edit {number(item.at)}"
    >
      <Icon name={icons.pencil}/>"Edit"
    </a>
  }
}
