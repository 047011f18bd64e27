// The fields for a form's title and target, which starting one and changing one share.
import editing { Draft }
import ../../share/form_details { Details }
import ./layout { Field }

pub view DetailsFields(edit details: Draft<Details>) {
  <Field label="Title" value={edit @details.title} required autofocus/>
  <Field
    label="Longest that an interview should take, in minutes"
    inputmode="numeric"
    value={edit @details.target_minutes}
    required
  />
}
