// Questions and whole forms that several files' scenes begin with.
import ../share/question { Answer, Answers, Column, Content, Label }
import ./example
import ./helpers { new_office, Office, yes_or_no }

pub fn with_column(column: Column, content: Content) -> Content { Content { ..content, column } }

// Each answer is its id and its label.
pub fn water_from(sources: [(Int, Label)]) -> Content {
  answers = Answers(sources.map(((id, label)) => Answer { id, label }))
  Content { wording: "Where is your water from?", team: "Water", answers }
}

// The ids of the questions in the flood survey.
pub data Survey { health: Text, hiv: Text, water: Text }

// It's left ready to release.
pub fn fill_survey(office: Office) -> Survey {
  water = office.add(office.bo, water_from([(1, "Tap"), (2, "Well")]))
  asking = with_column("health", yes_or_no("May we ask about health?", :consent, no: :to(water)))
  health = office.add(office.ann, asking, before: water)
  asked = with_column("hiv", yes_or_no("Does anyone have HIV?", :sensitive, consents: [health]))
  hiv = office.add(office.ann, asked, before: water)
  office.approve_all()
  Survey { health, hiv, water }
}

// Adds a consent question and a sensitive one that it covers, and returns their ids.
pub fn fill_and_approve(office: Office) -> (Text, Text) {
  consent = office.add(office.ann, yes_or_no("May we?", :consent, no: :end))
  illness = office.add(office.bo, yes_or_no("Ill?", :sensitive, consents: [consent]))
  for id in [copy consent, copy illness] { office.approve(id) }
  (consent, illness)
}

// The example's questions are Cora's, and their ids are "example-1" and so on.
pub fn example_office() -> Office {
  office = new_office()
  Office { ..office, form_id: office.cora.send(Server.example.load()) }
}
