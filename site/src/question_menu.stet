// The less common things to do to a question.
import calls
import icons { Icon }
import widgets/dialog
import widgets/menus
import ../../share/question { Question }
import ../../share/removal
import ../../src/forms { Item }
import ../../src/people
import ../../src/questions
import ./place_select { PlaceSelect }
import ./words { number, numbers, shortened }

pub view QuestionMenu(form_id: Str, questions: [Question], item: Item, was_sent_back: Bool) {
  live decision = calls.deciding_on(item.question)
  var is_moving = false
  var is_handing_over = false

  action remove() {
    skip if running

    detail = removal_warning(questions, item.at, was_sent_back)
    carries = removal.carries(questions, item.at)
    if await dialog.confirm(
      "Remove {number(item.at)}?",
      detail,
      accept: "Remove question",
      is_destructive: true,
    ) {
      await Server.questions.remove(form_id, @decision.seen, carries)
    }
  }

  if item.actions.has(:move) {
    <menus.Menu class="ghost icon small" aria-label="More for {number(item.at)}">
      view label() { <Icon name={icons.ellipsis}/> }
      <menus.MenuItem on.click={@is_moving = true}>"Move"</menus.MenuItem>
      if item.actions.has(:hand_over) {
        <menus.MenuItem on.click={@is_handing_over = true}>"Hand over"</menus.MenuItem>
      }
      if item.actions.has(:remove) {
        <menus.MenuItem on.click={remove()}>"Remove"</menus.MenuItem>
      }
    </menus.Menu>
  }
  if @is_moving {
    <MoveDialog form_id={form_id} questions={questions} item={item} on.close={@is_moving = false}/>
  }
  if @is_handing_over {
    <HandOverDialog form_id={form_id} item={item} on.close={@is_handing_over = false}/>
  }
}

view HandOverDialog(form_id: Str, item: Item, on.close) {
  live decision = calls.deciding_on(item.question)
  live everyone = Server.people.list()

  <dialog.Dialog aria-label="Hand over a question" on.close={on.close()}>
    <h2>"Hand over {number(item.at)}"</h2>
    <p class="muted">
      "{item.author} has left, so nobody can change this question until it has a new author."
    </p>
    <form
      on.submit={
        await Server.questions.hand_over(form_id, @decision.seen, form)
        on.close()
      }
    >
      <label>
        "New author"
        <select name="to" required>
          for person in (@everyone else []) if not person.is_disabled {
            <option value={person.id}>{person.name}</option>
          }
        </select>
      </label>
      <footer>
        <button type="button" on.click={on.close()}>"Cancel"</button>
        <button class="primary">"Hand it over"</button>
      </footer>
    </form>
  </dialog.Dialog>
}

view MoveDialog(form_id: Str, questions: [Question], item: Item, on.close) {
  var before: Text? = item.question.id

  <dialog.Dialog aria-label="Move a question" on.close={on.close()}>
    <h2>"Move {number(item.at)}"</h2>
    <p class="muted" dir="auto">{shortened(item.question.content.wording)}</p>
    <form
      on.submit={
        await Server.questions.move(form_id, item.question.id, @before)
        on.close()
      }
    >
      <PlaceSelect
        questions={questions}
        before={@before}
        on.pick={@before = value}
        moving={item.question.id}
      />
      <footer>
        <button type="button" on.click={on.close()}>"Cancel"</button>
        <button class="primary">"Move it"</button>
      </footer>
    </form>
  </dialog.Dialog>
}

fn removal_warning(questions: [Question], at: Size, was_sent_back: Bool) -> Text {
  carried = removal.carried(questions, at)
  waiting = carried.filter(from => {
    questions[from].edited(questions[from].content, was_sent_back).review is :waiting
  })

  left = List<Size>
    .filled_by(questions.size, from => from)
    .filter(from => removal.skips_to(questions[from], questions[at].id) and not carried.has(from))
  var text = "“{questions[at].content.wording}”"
  if not carried.is_empty() {
    outcome = if questions.get(at + 1) is some(following) {
      "be carried to the question after it, “{following.content.wording}”"
    } else {
      "end the interview instead"
    }

    text.add(" The skips to it from {numbers(carried)} will {outcome}.")
  }

  if not waiting.is_empty() {
    text.add(" That's an edit, so {numbers(waiting)} will need approval.")
  }

  if not left.is_empty() {
    text.add(
      " There are skips to it from {numbers(left)}, which can't be carried. Their authors will have to mend them before the form is released."
    )
  }

  text
}
