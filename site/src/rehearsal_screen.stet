// Goes through a form as a family would hear it. The answers never leave the page.
import icons { Icon }
import ../../share/question { Question }
import ../../share/rehearsal { Pick, Progress, replay }
import ../../src/forms
import ./figures { TimeBar }
import ./form_layout { FormLayout }
import ./question_card { KindBadge }
import ./whole_form { questions_of }
import ./words { needs_text, number, shortened, time_text }

view RehearsalScreen(form_id: Text) at "/forms/{form_id}/rehearse" in FormLayout {
  live shown = await Server.forms.get(form_id)
  live questions = questions_of(@shown)
  var picks: List<Pick> = []
  live progress = replay(@questions, @picks)
  live count = @progress.route.size

  fn answer(pick: Pick) {
    @picks.truncate(@count)
    @picks.push(pick)
    Window.focus("prompt")
  }

  if @questions.is_empty() {
    <p class="empty">"There's nothing to rehearse until there are questions."</p>
  } else {
    <div class="with-aside">
      <div id="prompt" class="card stack prompt" tabindex="-1">
        if @questions.get(@progress.at) is some(asked) {
          <Prompt
            questions={@questions}
            asked={asked}
            progress={@progress}
            on.pick={answer(value)}
          />
        } else {
          <h2>"That's the end of the interview."</h2>
          <p>
            "The family answered {@count.with_noun("question", "questions")} in about {time_text(@progress.seconds)}."
          </p>
        }
        <div class="row">
          <button
            class="ghost"
            disabled={@count == 0}
            on.click={@picks.truncate(max(@count - 1, 0))}
          >
            <Icon name={icons.arrow_left}/>"Back"
          </button>
          <button class="ghost" disabled={@count == 0} on.click={@picks.clear()}>
            <Icon name={icons.rotate_ccw}/>"Start again"
          </button>
        </div>
      </div>
      <aside>
        <SoFar
          questions={@questions}
          progress={@progress}
          target_minutes={@shown.details.target_minutes}
        />
      </aside>
    </div>
  }
}

view Prompt(questions: [Question], asked: Question, progress: Progress, on.pick: Pick) {
  <p class="row kind-{asked.content.kind.name}">
    <span class="question-number">{number(progress.at)}</span>
    <KindBadge kind={asked.content.kind}/>
    if asked.content.kind is :sensitive {
      <span class="needs">{needs_text(questions, progress.at)}</span>
    }
  </p>
  <h2 dir="auto">{asked.content.wording}</h2>
  if progress.is_bypass {
    <p class="alert danger">"This is sensitive, and the family hasn't given consent."</p>
  }
  for answer in asked.content.answers {
    <button
      class="plain choice"
      dir="auto"
      on.click={on.pick(Pick { question_id: asked.id, answer_id: answer.id })}
    >
      {answer.label}
    </button>
  }
}

view SoFar(questions: [Question], progress: Progress, target_minutes: Int) {
  <div class="card stack so-far">
    <h2><Icon name={icons.timer}/>"{time_text(progress.seconds)} so far"</h2>
    <TimeBar seconds={progress.seconds} target_minutes={target_minutes}/>
    <ul class="list">
      for step in progress.route key step.at {
        content = questions[step.at].content
        <li>
          <div>
            <small>"{number(step.at)} {shortened(content.wording)}"</small>
            <b>{content.answers[step.answer].label}</b>
          </div>
        </li>
      }
    </ul>
    <p class="muted">"This is only practice. No answer is saved."</p>
  </div>
}
