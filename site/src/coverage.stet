// Shows an officer the consents that a sensitive question names, and the questions that a consent
// covers, so that they can judge whether its words really do.
import ../../share/question { covers, position_of, Question }
import ./question_card { AnswerList, ReviewBadge }
import ./whole_form { WholeForm }
import ./words { consent_text, number }

pub view Coverage(whole: WholeForm, at: Size) {
  match whole.questions[at].content.kind {
    :sensitive => <NamedConsents whole={whole} at={at}/>
    :consent => <CoveredQuestions questions={whole.questions} at={at}/>
    :ordinary => {}
  }
}

view NamedConsents(whole: WholeForm, at: Size) {
  live named = whole.questions[at].content.consents
    .map(id => (position_of(whole.questions, id) else whole.questions.size, copy id))
    .sorted()

  if not @named.is_empty() {
    <div class="coverage">
      <p class="muted">"The consents that it names:"</p>
      <FoldedList count={@named.size} rows_at_first={3}>
        view row(i) {
          (from, id) = @named[i]
          <p>
            <bdi>{consent_text(whole.questions, at, id)}</bdi>" "
            if whole.items.get(from) is some(item) { <ReviewBadge item={item}/> }
          </p>
          if from < whole.questions.size { <AnswerList questions={whole.questions} at={from}/> }
        }
      </FoldedList>
    </div>
  }
}

view CoveredQuestions(questions: [Question], at: Size) {
  live covered =
    List<Size>.filled_by(questions.size, to => to).filter(to => covers(questions, at, to))

  <div class="coverage">
    <p class="muted">
      if @covered.is_empty() { "It covers no question." } else { "The questions that it covers:" }
    </p>
    <FoldedList count={@covered.size} rows_at_first={10}>
      view row(i) {
        <p><bdi>"{number(@covered[i])}: {questions[@covered[i]].content.wording}"</bdi></p>
      }
    </FoldedList>
  </div>
}

// Hundreds of questions can each name hundreds of consents, which is too much to draw at once.
view FoldedList(count: Size, rows_at_first: Size, row: view(Size)) {
  var is_unfolded = false
  live shown = if @is_unfolded { count } else { min(count, rows_at_first) }

  <ul>
    for i in 0..@shown key i { <li>row(i)</li> }
  </ul>
  if @shown < count {
    <button class="small" on.click={@is_unfolded = true}>"Show the other {count - @shown}"</button>
  }
}
