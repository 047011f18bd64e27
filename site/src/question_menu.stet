// The less common things to do to a question.
import calls
import icons { Icon }
import widgets/dialog
import widgets/menus
import ../../share/question { Question }
import ../../share/removal
import ../../src/forms { Item }
import ../../src/people
import ../../src/questions
import ./place_select { PlaceSelect }
import ./whole_form { WholeForm }
import ./words { number, numbers, shortened }

pub view QuestionMenu(whole: WholeForm, item: Item) {
  live decision = calls.deciding_on(item.question)
  var is_moving = false
  var is_handing_over = false

  action remove() {
    skip if running

    detail = removal_warning(whole, item.at)
    carries = removal.carries(whole.questions, item.at)
    if await dialog.confirm(
      "Remove {number(item.at)}?",
      detail,
      accept: "Remove question",
      is_destructive: true,
    ) {
      await Server.questions.remove(whole.id, @decision.seen, carries)
    }
  }

  if item.actions.has(:move) {
    <menus.Menu class="ghost icon small" aria-label="More for {number(item.at)}">
      view label() { <Icon name={icons.ellipsis}/> }
      <menus.MenuItem on.click={@is_moving = true}>"Move"</menus.MenuItem>
      if item.actions.has(:hand_over) {
        <menus.MenuItem on.click={@is_handing_over = true}>"Hand over"</menus.MenuItem>
      }
      if item.actions.has(:remove) {
        <menus.MenuItem on.click={remove()}>"Remove"</menus.MenuItem>
      }
    </menus.Menu>
  }
  if @is_moving {
    <MoveDialog whole={whole} item={item} on.close={@is_moving = false}/>
  }
  if @is_handing_over {
    <HandOverDialog form_id={whole.id} item={item} on.close={@is_handing_over = false}/>
  }
}

view HandOverDialog(form_id: Str, item: Item, on.close) {
  live decision = calls.deciding_on(item.question)
  live everyone = Server.people.list()

  <dialog.Dialog aria-label="Hand over a question" on.close={on.close()}>
    <h2>"Hand over {number(item.at)}"</h2>
    <p class="muted">
      "{item.author} has left, so nobody can change this question until it has a new author."
    </p>
    <form
      on.submit={
        await Server.questions.hand_over(form_id, @decision.seen, form)
        on.close()
      }
    >
      <label>
        "New author"
        <select name="to" required>
          for person in (@everyone else []) if not person.is_disabled {
            <option value={person.id}>{person.name}</option>
          }
        </select>
      </label>
      <footer>
        <button type="button" on.click={on.close()}>"Cancel"</button>
        <button class="primary">"Hand it over"</button>
      </footer>
    </form>
  </dialog.Dialog>
}

view MoveDialog(whole: WholeForm, item: Item, on.close) {
  var before: Text? = item.question.id

  <dialog.Dialog aria-label="Move a question" on.close={on.close()}>
    <h2>"Move {number(item.at)}"</h2>
    <p class="muted" dir="auto">{shortened(item.question.content.wording)}</p>
    <form
      on.submit={
        await Server.questions.move(whole.id, item.question.id, @before)
        on.close()
      }
    >
      <PlaceSelect
        questions={whole.questions}
        before={@before}
        on.pick={@before = value}
        moving={item.question.id}
      />
      <footer>
        <button type="button" on.click={on.close()}>"Cancel"</button>
        <button class="primary">"Move it"</button>
      </footer>
    </form>
  </dialog.Dialog>
}

// An edit needs approval or not by the question's kind and review, and carrying changes neither. So
// this asks `edited`, which has that rule, without working out the new skips.
fn waits_once_carried(one: Question, was_sent_back: Bool) -> Bool {
  one.edited(one.content, was_sent_back).review is :waiting
}

fn removal_warning(whole: WholeForm, at: Size) -> Text {
  questions = whole.questions
  carried = removal.carried(questions, at)
  waiting = carried.filter(from => waits_once_carried(questions[from], whole.was_sent_back))
  left = List<Size>
    .filled_by(questions.size, from => from)
    .filter(from => removal.skips_to(questions[from], questions[at].id) and not carried.has(from))
  var text = "“{questions[at].content.wording}”"
  if not carried.is_empty() {
    outcome = if questions.get(at + 1) is some(following) {
      "be carried to the question after it, “{following.content.wording}”"
    } else {
      "end the interview instead"
    }

    text.add(" The skips to it from {numbers(carried)} will {outcome}.")
  }

  if not waiting.is_empty() {
    text.add(" That's an edit, so {numbers(waiting)} will need approval.")
  }

  if not left.is_empty() {
    text.add(
      " There are skips to it from {numbers(left)}, which can't be carried. Their authors will have to mend them before the form is released."
    )
  }

  text
}
