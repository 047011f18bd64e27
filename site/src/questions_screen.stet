// A form's questions, in the order that they're asked.
import extra/sortable { Sortable }
import ../../share/findings { Findings }
import ../../share/question { Question }
import ../../src/forms { Item }
import ../../src/questions
import ./form_layout { FormLayout, questions_of }
import ./question_card { EditLink, QuestionCard }
import ./question_menu { QuestionMenu }
import ./words { number }

view QuestionsScreen(
  form_id: Text,
  edit mine: Bool = false,
) at "/forms/{form_id}/questions" in FormLayout {
  live shown = await Server.forms.get(form_id)
  live questions = questions_of(@shown)
  live found = Findings(@questions)

  if @questions.is_empty() {
    <p class="empty">
      "There are no questions yet. If any will be sensitive, begin with one that asks for consent."
    </p>
  } else {
    <label class="filter">
      <input type="checkbox" role="switch" checked={edit @mine}/>
      "Only mine ({@shown.items.count(item => item.is_mine)})"
    </label>
    if @mine and not @shown.items.any(item => item.is_mine) {
      <p class="empty">"None of these questions is yours."</p>
    }
  }
  if not @mine and @shown.items.all(item => item.actions.has(:move)) {
    <SortableQuestions
      form_id={form_id}
      questions={@questions}
      found={@found}
      items={@shown.items}
      was_sent_back={@shown.was_sent_back}
    />
  } else {
    <ul class="question-list">
      for item in @shown.items if item.is_mine or not @mine key item.question.id {
        <li>
          <QuestionRow
            form_id={form_id}
            questions={@questions}
            found={@found}
            item={item}
            was_sent_back={@shown.was_sent_back}
          />
        </li>
      }
    </ul>
  }
}

// A row stays where it was dropped until the server has answered.
view SortableQuestions(
  form_id: Str,
  questions: [Question],
  found: Findings,
  items: [Item],
  was_sent_back: Bool,
) {
  live ordered = {
    var rows: List<Item> = items
    for call in Server.questions.move.pending {
      move_row(edit rows, call.args.id, call.args.before)
    }

    rows
  }

  <Sortable
    class="question-list"
    label="Questions"
    items={@ordered}
    id={item => copy item.question.id}
    name={item => number(item.at)}
    by_handle_only={true}
    on.move={Server.questions.move(form_id, value.id, value.before)}
  >
    view row(item) {
      <QuestionRow
        form_id={form_id}
        questions={questions}
        found={found}
        item={item}
        was_sent_back={was_sent_back}
      />
    }
  </Sortable>
}

fn move_row(edit rows: List<Item>, id: Str, before: Text?) {
  if before == id { return }
  from = rows.find_where(row => row.question.id == id) else return
  moved = rows.remove(from)
  rows.insert(rows.find_where(row => row.question.id == before) else rows.size, moved)
}

view QuestionRow(
  form_id: Str,
  questions: [Question],
  found: Findings,
  item: Item,
  was_sent_back: Bool,
) {
  // The menu starts over once its author's skips are carried. Otherwise it would take that for
  // someone else's change, and stop them from removing this question too.
  live own_skips = if item.is_mine {
    item.question.content.answers.map(it => copy it.skip)
  } else {
    []
  }

  <QuestionCard questions={questions} found={found} item={item}>
    <EditLink form_id={form_id} item={item}/>
    <QuestionMenu
      key={@own_skips}
      form_id={form_id}
      questions={questions}
      item={item}
      was_sent_back={was_sent_back}
    />
  </QuestionCard>
}
