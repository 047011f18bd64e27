// Which of a form's changes someone has been warned of, since they opened it on this page. It goes
// by the ids of the lines in the form's history, which sort in the order that they were written.
import json { Json }
import router
import ../../src/sign_offs { Span }

// What can be stopped. A decision is Approve or Send back, and has its question's id.
pub type Press = release | decision(Text)

pub type Visit {
  pub readonly form_id: Text,
  last_line: Text,  // the newest that the page has
  for_release: Span,
  in_queue: List<Span> = [],            // the times when Approvals was open
  stopped_at: Map<Text, Text> = Map(),  // `last_line` at the latest stop on each question, by id
}

// An open tab may have stored a visit before this field was renamed.
pub Visit is Json { stopped_at as "told" }

pub fn Visit.new(form_id: Str, last_line: Str) -> Visit {
  Visit { form_id, last_line, for_release: Span { after: last_line } }
}

pub fn Visit.follow(edit self, last_line: Str, is_queue_open: Bool) {
  @last_line = last_line
  was_queue_open = @in_queue.last() is some(span) and span.through is none
  if is_queue_open and not was_queue_open { @in_queue.push(Span { after: last_line }) }
  if was_queue_open and not is_queue_open { @in_queue[@in_queue.size - 1].through = last_line }
}

// The lines that can stop this press.
pub fn Visit.untold(self, press: Press) -> List<Span> {
  :decision(id) = press else return [@for_release]
  stop = @stopped_at.get(id) else return @in_queue
  @in_queue.map(span => Span { ..span, after: max(span.after, stop) })
}

pub fn Visit.note_stop(edit self, press: Press) {
  match press {
    :release => @for_release.after = @last_line
    :decision(id) => @stopped_at[id] = @last_line
  }
}

// ## Through a sign-in
// When its session ends, a page that nobody has touched reloads itself as a visitor's. Signing in
// there isn't opening the form afresh, so the tab stores the visit, and where it asked for a
// sign-in.

pub fn Visit.store(self) { _ = Storage.set(:session, "visit", json.encode(self)) }

pub fn note_sign_in() { _ = Storage.set(:tab, "sign-in", router.url) }

// The visit to this form that a sign-in at this address interrupted, if one did. It's resumed once.
pub fn Visit.resumed(form_id: Str) -> Visit? {
  address = try Storage.get(:tab, "sign-in")
  _ = Storage.set(:tab, "sign-in", none)
  stored = try json.try_decode<Visit>(try Storage.get(:session, "visit"))
  if address == router.url and stored.form_id == form_id { stored } else { none }
}
