// Shows an officer what has become of each of a question's answers. Each has a line of its own,
// since answers that are joined into one text can be misread, or reordered by their script.
import ../../share/question { Answer, Content, Question, Skip }
import ./words { skip_text }

// One answer, as it was and as it is. It has no `was` if it's been added, and no `now` if removed.
data Pair { code: Int, was: Answer?, now: Answer? }

// An id can be used again for an answer that's written afresh, which then has another code.
fn is_same_answer(one: Answer, other: Answer) -> Bool {
  one.id == other.id and one.code == other.code
}

// Those that were removed come first, and then the rest in their present order.
fn pairs_of(was: [Answer], now: [Answer]) -> List<Pair> {
  // No answer is left out, and none is shown under another's code.
  claim every one in now { result.any(pair => pair.now == one) }
  claim every one in was {
    result.any(pair => pair.was?.id == one.id and pair.code == one.code)
  }

  claim every pair in result {
    (pair.was is not some(one) or (was.has(one) and one.code == pair.code))
      and (pair.now is not some(other) or (now.has(other) and other.code == pair.code))
  }

  removed = was.filter(one => not now.any(other => is_same_answer(one, other)))
  removed.map(one => Pair { code: one.code, was: one, now: none }) + now.map(one => Pair {
    code: one.code,
    was: was.first_where(other => is_same_answer(one, other)),
    now: one,
  })
}

// Draws nothing if the answers are just as they were.
pub view AnswerChanges(questions: [Question], at: Size, was: Content, now: Content) {
  live pairs = pairs_of(was.answers, now.answers)
  live old_order = codes_kept(was.answers, now.answers)
  live new_order = codes_kept(now.answers, was.answers)

  if was.answers != now.answers or (was.kind is :consent) != (now.kind is :consent) {
    <ul class="answer-changes" aria-label="Answers">
      for i, pair in @pairs key i {
        <AnswerChange questions={questions} at={at} pair={pair} was={was} now={now}/>
      }
    </ul>
  }
  if @old_order != @new_order {
    <p><b>"Order of the answers: "</b>"was codes {@old_order}, now {@new_order}"</p>
  }
}

fn codes_kept(answers: [Answer], others: [Answer]) -> Text {
  answers
    .filter(one => others.any(other => is_same_answer(one, other)))
    .map(one => "{one.code}")
    .join(", ")
}

view AnswerChange(questions: [Question], at: Size, pair: Pair, was: Content, now: Content) {
  live granted = pair.was is some(answer) and was.grants_consent(answer)
  live grants = pair.now is some(answer) and now.grants_consent(answer)
  live is_kept = pair.was is not none and pair.now is not none

  <li>
    <span>
      <span class="code">
        if pair.code > 0 { "Code {pair.code}" } else { "No code" }
      </span>" "
      if pair.was is none {
        <span class="badge success">"Added"</span>
      } else if pair.now is none {
        <span class="badge danger">"Removed"</span>
      } else if pair.was != pair.now or @granted != @grants {
        <span class="badge warning">"Changed"</span>
      }
    </span>
    <div>
      <Fact
        was={pair.was.map(it => Text(it.label))}
        now={pair.now.map(it => Text(it.label))}
        is_same={pair.was?.label == pair.now?.label}
      />
      if [pair.was?.skip, pair.now?.skip].any(skip => skip is some(:to(_) | :end)) {
        // Two skips that read the same may lead to different questions that have been removed.
        <Fact
          class="leads-to"
          was={pair.was.map(it => destination_text(questions, at, it.skip))}
          now={pair.now.map(it => destination_text(questions, at, it.skip))}
          is_same={pair.was?.skip == pair.now?.skip}
        />
      }
      if @granted and @grants {
        <p><span class="fact">"Gives consent"</span></p>
      } else if @granted {
        <p>
          if @is_kept { "no longer " } <del class="fact">"Gives consent"</del>
        </p>
      } else if @grants {
        <p>
          if @is_kept { "now " } <ins class="fact">"Gives consent"</ins>
        </p>
      } else if @is_kept and pair.was?.gives_consent != pair.now?.gives_consent {
        <p>"Its tick for consent has changed, which only counts in a consent question."</p>
      }
    </div>
  </li>
}

fn destination_text(questions: [Question], at: Size, skip: Skip) -> Text {
  skip_text(questions, at, skip) else "Next question"
}

view Fact(was: Text?, now: Text?, is_same: Bool, ...p) {
  <p ...>
    if is_same {
      <span class="fact" dir="auto">{now else ""}</span>
    } else {
      if was is some(text) {
        if now is not none { "was " } <del class="fact" dir="auto">{text}</del>
      }
      if now is some(text) {
        if was is not none { " now " } <ins class="fact" dir="auto">{text}</ins>
      }
    }
  </p>
}
