// The first screen, which lists every form.
import editing { Draft }
import icons { Icon }
import router
import widgets/dialog
import ../../share/form_details { Details }
import ../../src/account
import ../../src/example
import ../../src/forms { FormSummary }
import ./details_fields { DetailsFields }
import ./figures { StatusBadge, TimeBar }
import ./layout { Shell }
import ./words { time_text }

view FormsScreen() at "/" in Shell {
  live me = await Server.account.me()
  live summaries = await Server.forms.list()
  var is_starting = false

  <title>"Forms"</title>
  <main class="flow">
    <header>
      <hgroup>
        <h1>"Household forms"</h1>
        <p>"Every team's questions, checked for consent before they reach a family."</p>
      </hgroup>
      if @me.role is :coordinator {
        <button
          class="ghost"
          on.click={router.push("/forms/{await Server.example.load()}/questions")}
        >
          "Load an example"
        </button>
        <button class="primary" on.click={@is_starting = true}>
          <Icon name={icons.plus}/>"New form"
        </button>
      }
    </header>
    if @summaries.is_empty() {
      <p class="empty">
        "There are no forms yet. A coordinator starts one, and the teams add their questions."
      </p>
    }
    <ul class="form-cards">
      for summary in @summaries { <FormCard summary={summary}/> }
    </ul>
  </main>
  if @is_starting { <NewFormDialog on.close={@is_starting = false}/> }
}

view FormCard(summary: FormSummary) {
  <li class="card">
    <p class="row">
      <StatusBadge is_released={summary.is_released}/>
      <span class="badge">"Version {summary.version}"</span>
      if summary.is_ready and not summary.is_released {
        <span class="badge primary">"Ready to release"</span>
      }
    </p>
    <h2><a href="/forms/{summary.id}/questions">{summary.details.title}</a></h2>
    <p class="muted">
      "{summary.question_count.with_noun("question", "questions")} · up to {time_text(summary.longest_seconds)}"
    </p>
    <TimeBar seconds={summary.longest_seconds} target_minutes={summary.details.target_minutes}/>
    <p class="row to-do">
      if summary.for_me > 0 {
        <span class="badge primary">"{summary.for_me} waiting for you"</span>
      }
      if summary.has_bypass { <span class="badge danger">"Consent can be bypassed"</span> }
      if summary.unapproved > 0 {
        <span class="badge warning">"{summary.unapproved} not approved"</span>
      }
    </p>
  </li>
}

view NewFormDialog(on.close) {
  var draft = Draft<Details>.blank()

  <dialog.Dialog aria-label="New form" on.close={on.close()}>
    <h2>"New form"</h2>
    <form
      edits={edit @draft}
      key="new"
      on.submit={
        id = await Server.forms.create(form)
        router.push("/forms/{id}/questions")
      }
    >
      <DetailsFields details={edit @draft}/>
      <footer>
        <button type="button" on.click={on.close()}>"Cancel"</button>
        <button class="primary">"Start form"</button>
      </footer>
    </form>
  </dialog.Dialog>
}
