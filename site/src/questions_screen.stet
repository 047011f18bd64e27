// A form's questions, in the order that they're asked.
import calls
import icons { Icon }
import widgets/dialog
import widgets/menus
import ../../share/findings { Findings }
import ../../share/question { Question }
import ../../src/forms { Item }
import ../../src/questions
import ./form_layout { FormLayout, questions_of }
import ./question_card { EditLink, QuestionCard }
import ./words { number, numbers }

view QuestionsScreen(
  form_id: Text,
  edit mine: Bool = false,
) at "/forms/{form_id}/questions" in FormLayout {
  live shown = await Server.forms.get(form_id)
  live all = questions_of(@shown)
  live found = Findings(@all)
  live own_count = @shown.items.count(item => item.is_mine)

  if @all.is_empty() {
    <p class="empty">
      "There are no questions yet. If any will be sensitive, begin with one that asks for consent."
    </p>
  } else {
    <label class="filter">
      <input type="checkbox" role="switch" checked={edit @mine}/>
      "Only mine ({@own_count})"
    </label>
  }
  <ul class="question-list">
    for item in @shown.items if item.is_mine or not @mine key item.question.id {
      <li id="q-{item.question.id}" tabindex="-1">
        <QuestionRow form_id={form_id} all={@all} found={@found} item={item}/>
      </li>
    }
  </ul>
}

view QuestionRow(form_id: Str, all: [Question], found: Findings, item: Item) {
  live decision = calls.deciding_on(item.question)

  <QuestionCard questions={all} found={found} item={item}>
    <EditLink form_id={form_id} item={item}/>
    if item.actions.has(:remove) {
      <menus.Menu class="ghost icon small" aria-label="More for {number(item.at)}">
        view label() { <Icon name={icons.ellipsis}/> }
        <menus.MenuItem
          on.click={
            detail = removal_warning(all, item.question)
            if await dialog.confirm(
              "Remove {number(item.at)}?",
              detail,
              accept: "Remove question",
              is_destructive: true,
            ) {
              await Server.questions.remove(form_id, @decision.seen)
            }
          }
        >
          "Remove"
        </menus.MenuItem>
      </menus.Menu>
    }
  </QuestionCard>
}

fn removal_warning(all: [Question], removed: Question) -> Text {
  var skipping = List<Size>()
  for at, other in all {
    if other.content.answers.any(answer => answer.skip == :to(removed.id)) { skipping.push(at) }
  }

  wording = "“{removed.content.wording}”"
  if skipping.is_empty() { return wording }
  "{wording} There are skips to it from {numbers(skipping)}, which will have to be mended before the form is released."
}
