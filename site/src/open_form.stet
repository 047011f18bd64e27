// Goes around all of one form's screens. A coordinator reads a form on one screen and releases it
// on another, so only a view that outlasts both can tell that it changed in between.
import calls { CallError, Seen }
import json
import router
import ../../src/forms
import ../../src/sign_offs { Span }
import ./layout { Shell }
import ./visit { Visit }

// What a release passes. These are vars because a layout can't give its screens a parameter.
pub var seen_revision: Seen<Int>? = none
var visit: Visit? = none

pub view OpenForm(form_id: Text, children: view()) at "/forms/{form_id}" in Shell {
  live shown = await Server.forms.get(form_id)
  live decision = calls.deciding_on(@shown.revision)
  live is_queue_open = router.shown_url().starts_with("/forms/{form_id}/approvals")

  task share_decision {
    restart on @decision.seen

    @seen_revision = @decision.seen
  }

  task begin_visit {
    @visit = interrupted_visit(form_id) else Visit(form_id, @shown.last_line)
  }

  task follow_visit {
    restart on @shown.last_line, @is_queue_open

    (last_line, is_open) = (copy @shown.last_line, @is_queue_open)
    if edit @visit is some(current) { current.follow(last_line, is_open) }
  }

  children()
}

// When its session ends, a page that nobody has touched reloads itself as a visitor's. Signing in
// there isn't opening the form afresh, so the tab keeps the visit, and where it asked for a
// sign-in.
task keep_visit {
  restart on @visit

  if @visit is some(current) { _ = Storage.set(:session, "visit", json.encode(current)) }
}

pub fn note_sign_in() { _ = Storage.set(:tab, "sign-in", router.url) }

fn interrupted_visit(form_id: Str) -> Visit? {
  address = try Storage.get(:tab, "sign-in")
  _ = Storage.set(:tab, "sign-in", none)
  kept = try json.try_decode<Visit>(try Storage.get(:session, "visit"))
  if address == router.url and kept.form_id == form_id { kept } else { none }
}

// Sends a decision on this question, or a release if that's none. `calls.deciding_on` isn't enough
// for those, since it forgives an old change, and one that comes with a save or a sign-in.
pub fn sign_off(question_id: Text?, send: fn(List<Span>) fails CallError) {
  begun = @visit else panic("this screen is inside OpenForm")
  await send(begun.untold(question_id)) catch e {
    if e.code == "changed_elsewhere" {
      // They're told of all that's on the screen beside the warning, and no more.
      await next_draw()
      if edit @visit is some(current) and current.form_id == begun.form_id {
        current.tell(question_id)
      }
    }

    fail e
  }
}
