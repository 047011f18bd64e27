// Shows an officer what has changed in a question since it was last decided on.
import extra/diff_view
import extra/prose_diff { Paragraph }
import ../../share/question { Content, Question }
import ../../src/forms { Item }
import ./answer_changes { AnswerChanges }
import ./words { consent_text, time_text }

pub view Changes(questions: [Question], item: Item, decided: Question) {
  live decision = if decided.review is :approved(_) { "approved" } else { "sent back" }
  live before = paragraphs(decided.content)
  live after = paragraphs(item.question.content)
  live was_named = decided.content.consents
  live named = item.question.content.consents
  live column = item.question.content.column

  <div class="changes">
    if decided.content == item.question.content {
      <p class="muted">"It's the same as when it was last {@decision}."</p>
    } else {
      <p class="muted">"Changes since it was last {@decision}:"</p>
      if @before != @after {
        <diff_view.Prose before={@before} after={@after} whole_text={true}/>
      }
      <AnswerChanges
        questions={questions}
        at={item.at}
        was={decided.content}
        now={item.question.content}
      />
      if decided.content.column != @column {
        <p><b>"Column name: "</b>"was {decided.content.column}, now {@column}"</p>
      }

      // These go by id, since a consent that's written again is another one, even in the same
      // words.
      for id in @named if not @was_named.has(id) key id {
        <p><b>"Now names: "</b><bdi>{consent_text(questions, item.at, id)}</bdi></p>
      }
      for id in @was_named if not @named.has(id) key id {
        <p><b>"No longer names: "</b><bdi>{consent_text(questions, item.at, id)}</bdi></p>
      }
    }
    if decided.review is :sent_back(verdict) {
      <p class="muted">"The note was: “{verdict.note}”"</p>
    }
  </div>
}

fn paragraphs(content: Content) -> List<Paragraph> {
  // A new field won't compile until it's listed here, so show the officer its changes.
  Content { wording, kind, team, seconds, answers: _, consents: _, column: _ } = content
  facts = "{kind.title} · {team} · {time_text(seconds)}"
  [Text(wording), facts].map(text => Paragraph { spans: [prose_diff.Span { text }] })
}
