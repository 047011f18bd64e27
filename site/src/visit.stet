// What someone has been told of a form's changes, since they opened it on this page. It goes by the
// ids of the lines in the form's history, which sort in the order that they were written.
import json { Json }
import ../../src/sign_offs { Span }

pub type Visit {
  pub readonly form_id: Text,
  last_line: Text,  // the newest that the page has
  for_release: Span,
  in_queue: List<Span> = [],      // the times when Approvals was open
  told: Map<Text, Text> = Map(),  // `last_line` at the latest stop on each question, by id
}

pub Visit is Json

pub fn Visit.new(form_id: Str, last_line: Str) -> Visit {
  Visit { form_id, last_line, for_release: Span { after: last_line } }
}

pub fn Visit.follow(edit self, last_line: Str, is_queue_open: Bool) {
  @last_line = last_line
  was_queue_open = @in_queue.last() is some(span) and span.through is none
  if is_queue_open and not was_queue_open { @in_queue.push(Span { after: last_line }) }
  if was_queue_open and not is_queue_open { @in_queue[@in_queue.size - 1].through = last_line }
}

// The lines that can stop a decision on this question, or a release if that's none.
pub fn Visit.untold(self, question_id: Text?) -> List<Span> {
  id = question_id else return [@for_release]
  told = @told.get(id) else return @in_queue
  @in_queue.map(span => Span { ..span, after: max(span.after, told) })
}

pub fn Visit.tell(edit self, question_id: Text?) {
  if question_id is some(id) { @told[id] = @last_line } else { @for_release.after = @last_line }
}
