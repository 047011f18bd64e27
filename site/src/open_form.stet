// Goes around all of one form's screens, so it lasts for as long as someone has that form open.
import ../../src/forms
import ./layout { Shell }
import ./sign_off

pub view OpenForm(form_id: Text, children: view()) at "/forms/{form_id}" in Shell {
  live shown = await Server.forms.get(form_id)
  live _watching = sign_off.watch(form_id, @shown.revision, @shown.last_line)

  children()
}
