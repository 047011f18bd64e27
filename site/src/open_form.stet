// Goes around all of one form's screens. A coordinator reads a form on one screen and releases it
// on another, so only a view that outlasts both can tell that it changed in between.
import calls { Seen }
import ../../src/forms
import ./layout { Shell }

// What a release passes. It's a var because a layout can't give its screens a parameter.
pub var seen_revision: Seen<Int>? = none

pub view OpenForm(form_id: Text, children: view()) at "/forms/{form_id}" in Shell {
  live shown = await Server.forms.get(form_id)
  live decision = calls.deciding_on(@shown.revision)

  task share_decision {
    restart on @decision.seen

    @seen_revision = @decision.seen
  }

  children()
}
