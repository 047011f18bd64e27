// The page's half of the stop before a release or a decision. Screens send those through here.
// src/sign_offs.stet says what each of the stop's two checks catches.
import calls { CallError, Seen }
import router
import ../../share/question { Note, Question }
import ../../src/releases
import ../../src/reviews
import ../../src/sign_offs { Span }
import ./visit { Press, Visit }

// What each check needs to know of the open form. These are vars because its layout can't give its
// screens a parameter.
var seen_revision: Seen<Int>? = none
var visit: Visit? = none

// Keeps those up to date. A coordinator reads a form on one screen and releases it on another, so
// this belongs to the layout that outlasts both.
pub helper watch(form_id: Text, revision: Int, last_line: Text) {
  live decision = calls.deciding_on(revision)
  live is_queue_open = router.shown_url().starts_with("/forms/{form_id}/approvals")

  task follow_revision {
    restart on @decision.seen

    @seen_revision = @decision.seen
  }

  task begin_visit {
    @visit = Visit.resumed(form_id) else Visit(form_id, last_line)
  }

  task follow_visit {
    restart on last_line, @is_queue_open

    if edit @visit is some(current) { current.follow(last_line, @is_queue_open) }
  }
}

task store_visit {
  restart on @visit

  if @visit is some(current) { current.store() }
}

pub fn release(form_id: Str) {
  seen = @seen_revision else panic("this screen is inside OpenForm")
  await send(:release, untold => await Server.releases.release(form_id, seen, untold))
}

// Here and below, `seen` comes from the view that shows the question.
pub fn approve(form_id: Str, seen: Seen<Question>) {
  await send(
    :decision(seen.value.id),
    untold => await Server.reviews.approve(form_id, seen, untold),
  )
}

pub fn send_back(form_id: Str, seen: Seen<Question>, note: Note) {
  await send(
    :decision(seen.value.id),
    untold => await Server.reviews.send_back(form_id, seen, note, untold),
  )
}

// Whichever check stops a press, that's their warning, so `untold` won't stop the next one too.
fn send(press: Press, call: fn(List<Span>) fails CallError) {
  begun = @visit else panic("this screen is inside OpenForm")
  await call(begun.untold(press)) catch e {
    if e.code == "changed_elsewhere" {
      // They're warned of all that's on the screen beside the message, and no more.
      await next_draw()
      if edit @visit is some(current) and current.form_id == begun.form_id {
        current.note_stop(press)
      }
    }

    fail e
  }
}
