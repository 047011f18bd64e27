// Shows an officer what has changed in a question since it was last decided on.
import extra/diff_view
import extra/prose_diff { Paragraph }
import ../../share/question { Content, Question }
import ../../src/forms { Item }
import ./words { consent_text, skip_text, time_text }

pub view Changes(all: [Question], item: Item, decided: Question) {
  live decision = if decided.review is :approved(_) { "approved" } else { "sent back" }
  live was_named = decided.content.consents
  live named = item.question.content.consents
  live column = item.question.content.column

  <div class="changes">
    if decided.content == item.question.content {
      <p class="muted">"It's the same as when it was last {@decision}."</p>
    } else {
      <p class="muted">"Changes since it was last {@decision}:"</p>
      if Content { ..decided.content, consents: @named, column: @column } != item.question.content {
        <diff_view.Prose
          before={paragraphs(all, item.at, decided.content)}
          after={paragraphs(all, item.at, item.question.content)}
          whole_text={true}
        />
      }

      if decided.content.column != @column {
        <p><b>"Column name: "</b>"was {decided.content.column}, now {@column}"</p>
      }

      // These go by id, since a consent that's written again is another one, even in the same
      // words.
      for id in @named if not @was_named.has(id) key id {
        <p><b>"Now names: "</b><bdi>{consent_text(all, item.at, id)}</bdi></p>
      }
      for id in @was_named if not @named.has(id) key id {
        <p><b>"No longer names: "</b><bdi>{consent_text(all, item.at, id)}</bdi></p>
      }
    }
    if decided.review is :sent_back(verdict) {
      <p class="muted">"The note was: “{verdict.note}”"</p>
    }
  </div>
}

fn paragraphs(all: [Question], at: Size, content: Content) -> List<Paragraph> {
  answers = content.answers.map(answer => {
    consent = if content.kind is :consent and answer.gives_consent {
      " (gives consent)"
    } else {
      ""
    }

    skip = skip_text(all, at, answer.skip).map(text => " → {text}") else ""
    "{answer.label}{consent}{skip}"
  })

  facts = "{content.kind.title} · {content.team} · {time_text(content.seconds)}"
  [Text(content.wording), "Answers: {answers.join(" / ")}", facts].map(text => Paragraph {
    spans: [prose_diff.Span { text }],
  })
}
