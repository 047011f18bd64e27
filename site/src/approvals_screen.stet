// The officer's queue. Everyone else can read it, to see what a form is waiting for.
import calls
import icons { Icon }
import widgets/dialog
import ../../share/question { Note, Review }
import ../../src/forms { Item }
import ../../src/history
import ./changes { Changes }
import ./coverage { Coverage }
import ./form_layout { FormLayout }
import ./question_card { EditLink, QuestionCard }
import ./sign_off
import ./whole_form { WholeForm }
import ./words { number }

table Pile  | title: Str                | hint: Str {
  waiting   | "Waiting for approval"    | "These hold up the release. An officer can't approve their own."
  sent_back | "Sent back"               | "These return to the officer once their authors have edited them."
  approved  | "Approved"                | "Any edit cancels a question's approval."
  unmarked  | "Not marked as sensitive" | "These need no approval, unless one is sent back, or edited by an author who has been."
}

table pile_of(review: Review) -> Pile {
  :waiting      => :waiting
  :sent_back(_) => :sent_back
  :approved(_)  => :approved
  :not_needed   => :unmarked
}

view ApprovalsScreen(form_id: Text) at "/forms/{form_id}/approvals" in FormLayout {
  live shown = await Server.forms.get(form_id)
  live decided = await Server.history.last_decided(form_id)
  live whole = WholeForm(@shown)
  live queue = @whole.items.sorted_by(item => Int(pile_of(item.question.review)))

  if @whole.questions.all(one => pile_of(one.review) is :approved | :unmarked) {
    <p class="alert success">"No question is waiting for approval."</p>
  }

  // The piles share one loop, so a question that's edited into another pile keeps its ReviewRow,
  // which remembers what the officer had been shown.
  <div id="piles" class="piles" tabindex="-1">
    for i, item in @queue key item.question.id {
      pile = pile_of(item.question.review)
      <div class="pile pile-{pile.name}">
        if i == 0 or pile_of(@queue[i - 1].question.review) != pile {
          <hgroup>
            <h2>"{pile.title} ({@whole.questions.count(one => pile_of(one.review) == pile)})"</h2>
            <p>{pile.hint}</p>
          </hgroup>
        }
        <div class="review">
          <ReviewRow whole={@whole} item={item}/>
          <Coverage whole={@whole} at={item.at}/>
          if pile is :waiting
              and @decided.first_where(one => one.id == item.question.id) is some(earlier) {
            <Changes questions={@whole.questions} item={item} decided={earlier}/>
          }
        </div>
      </div>
    }
  </div>
}

view ReviewRow(whole: WholeForm, item: Item) {
  live decision = calls.deciding_on(item.question)
  var is_sending_back = false

  // Otherwise the focus would follow this question down the page, to its new pile.
  fn return_to_queue() {
    @is_sending_back = false
    Window.focus("piles")
  }

  fn approve() {
    await sign_off.approve(whole.id, @decision.seen)
    return_to_queue()
  }

  fn send_back(note: Note) {
    await sign_off.send_back(whole.id, @decision.seen, note)
    return_to_queue()
  }

  <QuestionCard whole={whole} item={item}>
    <EditLink form_id={whole.id} item={item}/>
    if item.actions.has(:send_back) {
      <button
        class="small ghost"
        aria-label="Send back {number(item.at)}"
        on.click={@is_sending_back = true}
      >
        <Icon name={icons.undo_2}/>"Send back"
      </button>
    }
    if item.actions.has(:approve) {
      <button
        class="small primary"
        aria-label="Approve {number(item.at)}"
        on.click={await approve()}
      >
        <Icon name={icons.check}/>"Approve"
      </button>
    }
  </QuestionCard>
  if @is_sending_back {
    <dialog.Dialog aria-label="Send back" on.close={@is_sending_back = false}>
      <h2>"Send {number(item.at)} back to {item.author}"</h2>
      <p class="muted" dir="auto">{item.question.content.wording}</p>
      <form on.submit={await send_back(form)}>
        <div>
          <label>"What has to change?" <textarea name="note" required autofocus></textarea></label>
        </div>
        <footer>
          <button type="button" on.click={@is_sending_back = false}>"Cancel"</button>
          <button class="primary">"Send it back"</button>
        </footer>
      </form>
    </dialog.Dialog>
  }
}
