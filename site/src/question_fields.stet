// The fields for writing a question, which adding one and editing one share.
import editing { Draft }
import icons { Icon }
import text_search
import widgets/combobox
import ../../share/question { Answer, Content, Kind, max_answers, Question, Skip }
import ./words { consent_text, number, shortened }

table explanation(kind: Kind) -> Str {
  :ordinary  => "Can be asked of anyone."
  :sensitive => "Only asked after a yes to a consent that it names."
  :consent   => "Asks permission for the questions that name it."
}

// The question comes after the first `at` of `questions`, and can skip to any from `first_later`
// on.
pub view QuestionFields(
  edit content: Draft<Content>,
  questions: [Question],
  at: Size,
  first_later: Size,
) {
  live teams = Set.of(questions.map(one => Text(one.content.team))).keys().sorted()

  <div>
    <label>
      "Question, as it's read aloud"
      <textarea value={edit @content.wording} dir="auto" required autofocus></textarea>
    </label>
  </div>
  <fieldset class="kinds">
    <legend>"Kind of question"</legend>
    for kind in Kind.all key kind {
      <label class="kind-{kind.name}">
        <input type="radio" aria-label={kind.title} value={kind} checked={edit @content.kind}/>
        <span>{kind.title}<small>{explanation(kind)}</small></span>
      </label>
    }
  </fieldset>
  if @content.kind.value() is some(:sensitive) {
    <ConsentFields content={edit @content} questions={questions} at={at}/>
  }
  <div class="columns">
    <div>
      <label>
        "Team that's asking"
        <combobox.Combobox
          text={@content.team.text()}
          options={@teams.filter(team => text_search.contains(team, @content.team.text()))}
          no_options=""
          form-part={edit @content.team}
          on.input={editing.enter(edit @content.team, value)}
          on.pick={editing.enter(edit @content.team, value)}
        >
          view row(team) { {team} }
        </combobox.Combobox>
      </label>
    </div>
    <div>
      <label>
        "Seconds to ask and answer"
        <input inputmode="numeric" value={edit @content.seconds} required/>
      </label>
    </div>
  </div>
  <div>
    <label>
      "Column name"
      <input
        aria-label="Column name"
        value={edit @content.column}
        dir="ltr"
        autocapitalize="none"
        spellcheck="false"
      />
      <small>
        "Its heading in the results. Left blank, it stays as it was, or a new question gets one such as q1."
      </small>
    </label>
  </div>
  <AnswerFields content={edit @content} questions={questions} first_later={first_later}/>
}

view ConsentFields(edit content: Draft<Content>, questions: [Question], at: Size) {
  live offered = questions[..at].filter(one => one.content.kind is :consent).map(one => copy one.id)
  live lapsed = (@content.consents.value() else []).filter(id => not @offered.has(id))

  <fieldset class="consent-fields">
    <legend>"Consents that cover it"</legend>
    <p class="muted">
      if @offered.is_empty() {
        "No consent question comes before this one. You can save it now, and name one later."
      } else {
        "A yes to any one that you tick is enough, unless the family refuses a consent after that."
      }
    </p>
    for id in @offered + @lapsed key id {
      <label>
        <input type="checkbox" value={id} checked={edit @content.consents}/>
        <bdi>{consent_text(questions, at, id)}</bdi>
      </label>
    }
    if @content.consents.is_empty() { <p class="needs">"Names no consent"</p> }
  </fieldset>
}

view AnswerFields(edit content: Draft<Content>, questions: [Question], first_later: Size) {
  live count = @content.answers.size

  <fieldset class="answer-fields">
    <legend>"Answers, and where each one leads"</legend>
    for i, answer in @content.answers {
      <div class="answer-row">
        <small class="code">
          if answer.code.value() is some(code) and code > 0 { "Code {code}" } else { "New code" }
        </small>
        <div>
          <input
            aria-label="Answer {i + 1}"
            value={edit @content.answers[i].label}
            dir="auto"
            required
          />
        </div>
        <SkipSelect
          aria-label="After answer {i + 1}"
          skip={answer.skip.value() else :next}
          questions={questions}
          first_later={first_later}
          on.pick={@content.answers[i].skip.set(value)}
        />
        if @content.kind.value() is some(:consent) {
          <label>
            <input
              type="checkbox"
              aria-label="Answer {i + 1} gives consent"
              checked={edit @content.answers[i].gives_consent}
            />
            "Gives consent"
          </label>
        }
        <button
          type="button"
          class="ghost icon"
          aria-label="Remove answer {i + 1}"
          disabled={@count <= 2}
          on.click={_ = @content.answers.remove(i)}
        >
          <Icon name={icons.x}/>
        </button>
      </div>
    }
    <button
      type="button"
      class="small"
      disabled={@count >= max_answers}
      on.click={@content.answers.add().id.set(Random.below(1 << 50))}
    >
      <Icon name={icons.plus}/>"Add an answer"
    </button>
  </fieldset>
}

view SkipSelect(skip: Skip, questions: [Question], first_later: Size, on.pick: Skip, ...select) {
  live chosen = option_value(skip)

  <select value={@chosen} on.change={on.pick(skip_from(value))} ...>
    <option value="next">"Next question"</option>
    for at, later in questions if at >= first_later {
      <option value={later.id}>"Go to {number(at)}: {shortened(later.content.wording)}"</option>
    }
    <option value="end">"End the interview"</option>
    if skip is :to(id) and not questions[first_later..].any(later => later.id == id) {
      <option value={id}>"Choose again: that question no longer follows"</option>
    }
  </select>
}

fn option_value(skip: Skip) -> Text {
  match skip {
    :next => "next"
    :end => "end"
    :to(id) => id
  }
}

fn skip_from(option: Str) -> Skip {
  match option {
    "next" => :next
    "end" => :end
    else => :to(option)
  }
}

// Most questions begin as a yes or a no.
pub fn fill_in_answers(edit content: Draft<Content>) {
  content.answers.set([
    Answer { id: 1, label: "Yes", gives_consent: true },
    Answer { id: 2, label: "No" },
  ])
}
