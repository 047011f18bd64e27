// Chooses where a question goes, as it's added or moved.
import ../../share/question { position_of, Question }
import ./words { number, shortened }

// `moving` is the id of the question that's being placed, if it's already in the form.
pub view PlaceSelect(questions: [Question], before: Text?, on.pick: Text?, moving: Str = "") {
  <label>
    "Place in the form"
    <select value={before else ""} on.change={on.pick(if value == "" { none } else { value })}>
      <option value="">"At the end"</option>
      for at, other in questions {
        <option value={other.id}>
          if other.id == moving {
            "Where it is now"
          } else {
            "Before {number(at)}: {shortened(other.content.wording)}"
          }
        </option>
      }
      if before is some(id) and position_of(questions, id) is none {
        <option value={id}>"Choose again: that question has been removed"</option>
      }
    </select>
  </label>
}
