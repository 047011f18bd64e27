// A form's questions, in the order that they're asked.
import extra/sortable { Sortable }
import ../../src/forms { Item }
import ../../src/questions
import ./form_layout { FormLayout }
import ./question_card { EditLink, QuestionCard }
import ./question_menu { QuestionMenu }
import ./whole_form { WholeForm }
import ./words { number }

view QuestionsScreen(
  form_id: Text,
  edit mine: Bool = false,
) at "/forms/{form_id}/questions" in FormLayout {
  live shown = await Server.forms.get(form_id)
  live whole = WholeForm(@shown)

  if @whole.questions.is_empty() {
    <p class="empty">
      "There are no questions yet. If any will be sensitive, begin with one that asks for consent."
    </p>
  } else {
    <label class="filter">
      <input type="checkbox" role="switch" checked={edit @mine}/>
      "Only mine ({@whole.items.count(item => item.is_mine)})"
    </label>
    if @mine and not @whole.items.any(item => item.is_mine) {
      <p class="empty">"None of these questions is yours."</p>
    }
  }
  if not @mine and @whole.items.all(item => item.actions.has(:move)) {
    <SortableQuestions whole={@whole}/>
  } else {
    <ul class="question-list">
      for item in @whole.items if item.is_mine or not @mine key item.question.id {
        <li><QuestionRow whole={@whole} item={item}/></li>
      }
    </ul>
  }
}

// A row stays where it was dropped until the server has answered.
view SortableQuestions(whole: WholeForm) {
  live ordered = {
    var rows: List<Item> = whole.items
    for call in Server.questions.move.pending {
      move_row(edit rows, call.args.id, call.args.before)
    }

    rows
  }

  <Sortable
    class="question-list"
    label="Questions"
    items={@ordered}
    id={item => copy item.question.id}
    name={item => number(item.at)}
    by_handle_only={true}
    on.move={Server.questions.move(whole.id, value.id, value.before)}
  >
    view row(item) { <QuestionRow whole={whole} item={item}/> }
  </Sortable>
}

fn move_row(edit rows: List<Item>, id: Str, before: Text?) {
  if before == id { return }
  from = rows.find_where(row => row.question.id == id) else return
  moved = rows.remove(from)
  rows.insert(rows.find_where(row => row.question.id == before) else rows.size, moved)
}

view QuestionRow(whole: WholeForm, item: Item) {
  // The menu starts over once its author's skips are carried. Otherwise it would take that for
  // someone else's change, and stop them from removing this question too.
  live own_skips = if item.is_mine {
    item.question.content.answers.map(it => copy it.skip)
  } else {
    []
  }

  <QuestionCard whole={whole} item={item}>
    <EditLink form_id={whole.id} item={item}/>
    <QuestionMenu key={@own_skips} whole={whole} item={item}/>
  </QuestionCard>
}
