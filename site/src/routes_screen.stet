// The diagram of a form's routes, beside what's been found in them.
import ../../share/findings { Findings }
import ../../src/forms
import ./diagram { RouteDiagram }
import ./form_layout { FormLayout, questions_of }

view RoutesScreen(form_id: Text) at "/forms/{form_id}/routes" in FormLayout {
  live shown = await Server.forms.get(form_id)
  live all = questions_of(@shown)
  live found = Findings(@all)

  if @all.is_empty() {
    <p class="empty">"The routes will be drawn here once there are questions."</p>
  } else {
    <RouteDiagram
      form_id={form_id}
      all={@all}
      found={@found}
      lit={@found.longest.route}
      is_danger={false}
    />
  }
}
