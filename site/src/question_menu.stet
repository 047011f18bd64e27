// The less common things to do to a question.
import calls
import icons { Icon }
import widgets/dialog
import widgets/menus
import ../../share/question { Question }
import ../../src/forms { Item }
import ../../src/people
import ../../src/questions
import ./editor_screens { PlaceSelect }
import ./words { number, numbers, shortened }

pub view QuestionMenu(form_id: Str, all: [Question], item: Item) {
  live decision = calls.deciding_on(item.question)
  var is_moving = false
  var is_handing_over = false

  action remove() {
    skip if running

    detail = removal_warning(all, item.question)
    if await dialog.confirm(
      "Remove {number(item.at)}?",
      detail,
      accept: "Remove question",
      is_destructive: true,
    ) {
      await Server.questions.remove(form_id, @decision.seen)
    }
  }

  if item.actions.has(:move) {
    <menus.Menu class="ghost icon small" aria-label="More for {number(item.at)}">
      view label() { <Icon name={icons.ellipsis}/> }
      <menus.MenuItem on.click={@is_moving = true}>"Move"</menus.MenuItem>
      if item.actions.has(:hand_over) {
        <menus.MenuItem on.click={@is_handing_over = true}>"Hand over"</menus.MenuItem>
      }
      if item.actions.has(:remove) {
        <menus.MenuItem on.click={remove()}>"Remove"</menus.MenuItem>
      }
    </menus.Menu>
  }
  if @is_moving {
    <MoveDialog form_id={form_id} all={all} item={item} on.close={@is_moving = false}/>
  }
  if @is_handing_over {
    <HandOverDialog form_id={form_id} item={item} on.close={@is_handing_over = false}/>
  }
}

view HandOverDialog(form_id: Str, item: Item, on.close) {
  live decision = calls.deciding_on(item.question)
  live everyone = Server.people.list()

  <dialog.Dialog aria-label="Hand over a question" on.close={on.close()}>
    <h2>"Hand over {number(item.at)}"</h2>
    <p class="muted">
      "{item.author} has left, so nobody can change this question until it has a new author."
    </p>
    <form
      on.submit={
        await Server.questions.hand_over(form_id, @decision.seen, form)
        on.close()
      }
    >
      <label>
        "New author"
        <select name="to" required>
          for person in (@everyone else []) if not person.is_disabled {
            <option value={person.id}>{person.name}</option>
          }
        </select>
      </label>
      <footer>
        <button type="button" on.click={on.close()}>"Cancel"</button>
        <button class="primary">"Hand it over"</button>
      </footer>
    </form>
  </dialog.Dialog>
}

view MoveDialog(form_id: Str, all: [Question], item: Item, on.close) {
  var before: Text? = item.question.id

  <dialog.Dialog aria-label="Move a question" on.close={on.close()}>
    <h2>"Move {number(item.at)}"</h2>
    <p class="muted" dir="auto">{shortened(item.question.content.wording)}</p>
    <form
      on.submit={
        await Server.questions.move(form_id, item.question.id, @before)
        on.close()
      }
    >
      <PlaceSelect all={all} before={@before} on.pick={@before = value} moving={item.question.id}/>
      <footer>
        <button type="button" on.click={on.close()}>"Cancel"</button>
        <button class="primary">"Move it"</button>
      </footer>
    </form>
  </dialog.Dialog>
}

fn removal_warning(all: [Question], removed: Question) -> Text {
  var skipping = List<Size>()
  for at, other in all {
    if other.content.answers.any(answer => answer.skip == :to(removed.id)) { skipping.push(at) }
  }

  wording = "“{removed.content.wording}”"
  if skipping.is_empty() { return wording }
  "{wording} There are skips to it from {numbers(skipping)}, which will have to be mended before the form is released."
}
