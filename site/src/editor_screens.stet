// The screens that add a question and edit one.
import drafts
import editing { Draft }
import icons { Icon }
import router
import ../../share/question { position_of, Question, Review }
import ../../src/forms { ShownForm }
import ../../src/questions { NewQuestion }
import ./open_form { OpenForm }
import ./place_select { PlaceSelect }
import ./preview { Preview }
import ./question_fields { fill_in_answers, QuestionFields }
import ./whole_form { questions_of }
import ./words { number }

view NewQuestionScreen(form_id: Text) at "/forms/{form_id}/new" in OpenForm {
  live shown = await Server.forms.get(form_id)

  <EditorFrame shown={@shown} title="Add a question">
    if @shown.release is none { <NewQuestionForm shown={@shown}/> } else { <ReleasedAlert/> }
  </EditorFrame>
}

view NewQuestionForm(shown: ShownForm) {
  live questions = questions_of(shown)
  live last_team =
    shown.items.last_where(item => item.is_mine).map(item => copy item.question.content.team)
  var draft = Draft<NewQuestion>.blank().preset((edit new) => {
    fill_in_answers(edit new.content)
    if @last_team is some(team) { new.content.team.set(team) }
  })

  live before: Text? = @draft.before.value() else none
  live at = position_of(@questions, @before else "") else @questions.size
  live proposed = @draft.content.value()
    .map(content => @questions[..@at] + [Question("new", "", content)] + @questions[@at..])

  <div class="with-aside">
    <form
      class="card"
      edits={edit @draft}
      key={shown.id}
      on.submit={
        id = await Server.questions.add(shown.id, form)
        form.reset()
        router.push("/forms/{shown.id}/questions#q-{id}")
      }
    >
      if shown.was_sent_back { <SentBackAlert/> }
      <PlaceSelect questions={@questions} before={@before} on.pick={@draft.before.set(value)}/>
      <QuestionFields
        content={edit @draft.content}
        questions={@questions}
        at={@at}
        first_later={@at}
      />
      <drafts.Autosave name="new question"/>
      <footer>
        <button
          type="button"
          on.click={
            form.reset()
            router.push("/forms/{shown.id}/questions")
          }
        >
          "Cancel"
        </button>
        <button class="primary">"Add question"</button>
      </footer>
    </form>
    <aside>
      <Preview
        saved={@questions}
        proposed={@proposed}
        target_minutes={shown.details.target_minutes}
      />
    </aside>
  </div>
}

view EditQuestionScreen(form_id: Text, id: Text) at "/forms/{form_id}/questions/{id}" in OpenForm {
  live shown = await Server.forms.get(form_id)
  live questions = questions_of(@shown)

  if position_of(@questions, id) is some(at) {
    <EditorFrame shown={@shown} title="Edit {number(at)}">
      if @shown.items[at].actions.has(:update) {
        <EditQuestionForm shown={@shown} saved={@questions[at]} at={at}/>
      } else if @shown.release is not none {
        <ReleasedAlert/>
      } else {
        <p class="alert">"Only its author can change a question."</p>
      }
    </EditorFrame>
  } else {
    <EditorFrame shown={@shown} title="Edit a question">
      <p class="alert">"That question has been removed."</p>
    </EditorFrame>
  }
}

view EditQuestionForm(shown: ShownForm, saved: Question, at: Size) {
  live questions = questions_of(shown)
  var draft = Draft.of(saved.content)
  live proposed =
    @draft.value().map(content => @questions[..at] + [saved.edited(content)] + @questions[at + 1..])

  fn close() { router.push("/forms/{shown.id}/questions#q-{saved.id}") }

  <div class="with-aside">
    <form
      class="card"
      edits={edit @draft}
      key={saved.id}
      on.submit={
        await Server.questions.update(shown.id, saved.id, form)
        close()
      }
    >
      <ReviewAlert review={saved.review}/>
      if shown.was_sent_back { <SentBackAlert/> }
      <QuestionFields content={edit @draft} questions={@questions} at={at} first_later={at + 1}/>
      <drafts.Autosave name="question"/>
      <footer>
        <button
          type="button"
          on.click={
            form.reset()
            close()
          }
        >
          "Cancel"
        </button>
        <button class="primary">"Save"</button>
      </footer>
    </form>
    <aside>
      <Preview
        saved={@questions}
        proposed={@proposed}
        target_minutes={shown.details.target_minutes}
      />
    </aside>
  </div>
}

view ReviewAlert(review: Review) {
  match review {
    :approved(_) => <p class="alert warning">
      "This question is approved. Saving any change cancels that."
    </p>
    :sent_back(verdict) => <p class="alert danger">"The officer sent this back: {verdict.note}"</p>
    else => {}
  }
}

view SentBackAlert() {
  <p class="alert warning">
    "An officer has sent back one of your questions in this draft, so whatever you add or edit here needs approval, marked or not."
  </p>
}

view ReleasedAlert() {
  <p class="alert">"This form has been released, so it can't be changed."</p>
}

view EditorFrame(shown: ShownForm, title: Str, children: view()) {
  <title>{title}</title>
  <main class="flow">
    <div class="stack titled">
      <a class="back" href="/forms/{shown.id}/questions">
        <Icon name={icons.arrow_left}/>{shown.details.title}
      </a>
      <h1>{title}</h1>
    </div>
    children()
    <drafts.UnsavedDrafts/>
  </main>
}
