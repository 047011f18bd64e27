// The heading and the tabs that go around one form's screens.
import browser
import calls
import editing { Draft }
import icons { Icon }
import router
import widgets/dialog
import widgets/menus
import widgets/tabs
import ../../src/downloads
import ../../src/forms { ShownForm }
import ./details_fields { DetailsFields }
import ./figures { Figures, StatusBadge }
import ./open_form { OpenForm }
import ./whole_form { WholeForm }

table Tab   | title: Str {
  questions | "Questions"
  routes    | "Routes"
  rehearse  | "Rehearse"
  approvals | "Approvals"
  release   | "Release"
  history   | "History"
}

pub view FormLayout(form_id: Text, children: view()) at "/forms/{form_id}" in OpenForm {
  live shown = await Server.forms.get(form_id)
  live whole = WholeForm(@shown)
  live tab = Tab.from_name(router.segments().get(2) else "") else :questions

  <title>{@shown.details.title}</title>
  <main class="flow">
    <header class="form-heading">
      <hgroup>
        <h1>{@shown.details.title}</h1>
        <p class="row form-facts">
          <StatusBadge is_released={@shown.release is not none}/>
          <span>"Version {@shown.version}"</span>
          if @shown.previous_id is some(id) {
            <a href="/forms/{id}/questions">"See version {@shown.version - 1}"</a>
          }
          if @shown.next_id is some(id) {
            <a href="/forms/{id}/questions">"See version {@shown.version + 1}"</a>
          }
        </p>
      </hgroup>
      <a class="button" class.primary={@shown.release is not none} href="/forms/{form_id}/paper">
        <Icon name={icons.printer}/>"Paper copy"
      </a>
      if @shown.actions.has(:download) { <DownloadButton shown={@shown}/> }
      if @shown.actions.has(:add_question) {
        <a class="button primary" href="/forms/{form_id}/new">
          <Icon name={icons.plus}/>"Add a question"
        </a>
      }
      if @shown.actions.has(:rename) { <FormMenu shown={@shown}/> }
    </header>
    <Figures whole={@whole} target_minutes={@shown.details.target_minutes}/>
    <tabs.Tabs
      id="form-tabs"
      aria-label="Parts of this form"
      items={Tab.all}
      selected={@tab}
      on.select={router.push("/forms/{form_id}/{value.name}")}
    >
      view label(item) { {item.title} }
    </tabs.Tabs>
    <tabs.Panel id="form-tabs">children()</tabs.Panel>
  </main>
}

view DownloadButton(shown: ShownForm) {
  <button
    on.click={
      text = await Server.downloads.for_tablets(shown.id)
      Files.download(File([text], "{shown.details.title} v{shown.version}.xml"))
    }
  >
    <Icon name={icons.download}/>"Download for tablets"
  </button>
}

view FormMenu(shown: ShownForm) {
  live decision = calls.deciding_on(shown.revision)
  var is_editing = false

  action discard() {
    skip if running

    detail = "“{shown.details.title}” and its questions will be gone for good."
    if await dialog.confirm(
      "Discard this draft?",
      detail,
      accept: "Discard",
      is_destructive: true,
    ) {
      await Server.forms.discard(shown.id, @decision.seen)
      router.push("/")
    }
  }

  <menus.Menu class="icon" aria-label="More for this form">
    view label() { <Icon name={icons.ellipsis}/> }
    <menus.MenuItem on.click={@is_editing = true}>"Change title or target"</menus.MenuItem>
    if shown.actions.has(:discard) {
      <menus.MenuItem on.click={discard()}>"Discard this draft"</menus.MenuItem>
    }
  </menus.Menu>
  if @is_editing {
    <DetailsDialog shown={shown} on.close={@is_editing = false}/>
  }
}

view DetailsDialog(shown: ShownForm, on.close) {
  var draft = Draft.of(shown.details)

  <dialog.Dialog aria-label="Title and target" on.close={on.close()}>
    <h2>"Title and target"</h2>
    <form
      edits={edit @draft}
      key={shown.id}
      on.submit={
        await Server.forms.set_details(shown.id, form)
        on.close()
      }
    >
      <DetailsFields details={edit @draft}/>
      <footer>
        <button type="button" on.click={on.close()}>"Cancel"</button>
        <button class="primary">"Save"</button>
      </footer>
    </form>
  </dialog.Dialog>
}
