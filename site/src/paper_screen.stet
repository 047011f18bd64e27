// The form as an interviewer takes it to the field.
import icons { Icon }
import locale
import ../../share/question { covering, Question }
import ../../src/forms
import ./open_form { OpenForm }
import ./whole_form { questions_of }
import ./words { needs_text, number, skip_text }

view PaperScreen(form_id: Text) at "/forms/{form_id}/paper" in OpenForm {
  live shown = await Server.forms.get(form_id)
  live questions = questions_of(@shown)

  <title>"{@shown.details.title}, version {@shown.version}"</title>
  <main class="flow">
    <div class="row screen-only">
      <a class="back" href="/forms/{form_id}/questions">
        <Icon name={icons.arrow_left}/>"Back to the form"
      </a>
      <button class="primary end" on.click={Window.print()}>
        <Icon name={icons.printer}/>"Print"
      </button>
    </div>
    <article class="paper light">
      <h1>{@shown.details.title}</h1>
      if @shown.release is some(release) {
        <p>
          "Version {@shown.version}, released by {release.coordinator} on {locale.date_time(release.at)}"
        </p>
      } else {
        <p class="draft-mark">"Draft. Don't use this to interview anyone."</p>
      }
      <p class="muted">
        "Tick one answer. Go on to the next question, unless the answer says otherwise."
        " To type up an interview, put each answer's [code] in its question's column."
      </p>
      <ol>
        for at, one in @questions {
          <PaperQuestion questions={@questions} at={at} one={one}/>
        }
      </ol>
      <p><b>"That's the end. Thank the family for their time."</b></p>
    </article>
  </main>
}

view PaperQuestion(questions: [Question], at: Size, one: Question) {
  <li>
    <b>{number(at)}</b>
    <div>
      match one.content.kind {
        :consent => <small>"Consent: read this out in full"</small>
        :sensitive => <small>
          "Sensitive. {needs_text(questions, at)}"
          if covering(questions, at).is_empty() {
            ", so don't ask it."
          } else {
            ", with no consent refused since."
          }
        </small>
        :ordinary => {}
      }
      <h2 dir="auto">{one.content.wording}</h2>
      <p class="column">"Column: {one.content.column}"</p>
      for answer in one.content.answers {
        <p class="tick">
          <span class="muted">"[{answer.code}] "</span>
          <bdi>{answer.label}</bdi>
          if one.content.grants_consent(answer) { <em>" (gives consent)"</em> }
          if skip_text(questions, at, answer.skip) is some(skip) { <b>" → {skip}"</b> }
        </p>
      }
    </div>
  </li>
}
