// A form to try the app on. It has the usual mistakes: Q2 skips over the consent question, nothing
// leads to Q11, and the longest interview runs over its target.
import server/backend { Tx, User }
import ../share/form_details { Details }
import ../share/question {
  Answer, Answers, Column, Content, Kind, Label, Question, Seconds, Skip, Team, Wording,
}
import ./access
import ./column_rules
import ./question_rules
import ./state { Form, State }

// Its questions belong to the coordinator who loads it. Returns the form's id.
export mutation load(user: User, edit db: State, edit tx: Tx) -> Text {
  access.check_may_start_forms(user)
  var form = Form {
    details: Details { title: "Example: flood needs assessment", target_minutes: 6 },
  }

  for at, unnamed in contents {
    invariant form.release is none and form.version == 1 and form.previous_id is none
    invariant every one in form.questions {
      one.author_id == user.id
        and one.review.verdict() is none
        and one.content.has_distinct_answers()
        and question_rules.offers_a_choice(one)
    }

    invariant form.questions.size == at
    invariant every i, one in form.questions { one.id == "example-{i + 1}" }

    content = Content { ..unnamed, column: Column("q{at + 1}") }
    if not content.has_distinct_answers() { panic("the example's answers all differ") }
    form.questions.push(Question("example-{at + 1}", user.id, content))
  }

  if not column_rules.can_tell_apart(form.questions) { panic("its names and codes all differ") }
  db.start(edit tx, form)
}

const contents: List<Content> = [
  ask("Registration", 15, "Is an adult from the household free to talk?", [
    go_on("Yes"), stop("No"),
  ]),
  ask("Registration", 15, "Have we registered this household before?", [
    skip("Yes", to: 5),
    go_on("No"),
  ]),
  ask(
    "Protection",
    55,
    "We would like to ask about health, safety and documents. Saying no won't affect the help that you get. May we?",
    [Answer { ..go_on("Yes"), gives_consent: true }, skip("No", to: 9)],
    kind: :consent,
  ),
  ask(
    "Protection",
    25,
    "Does every adult here have an identity document?",
    [go_on("Yes"), go_on("No"), go_on("Prefers not to say")],
    kind: :sensitive,
  ),
  ask("Registration", 20, "How many people live here?", [
    go_on("1 to 3"), go_on("4 to 6"), go_on("7 or more"),
  ]),
  ask(
    "Health",
    25,
    "Is anyone here pregnant or breastfeeding?",
    [go_on("Yes"), skip("No", to: 8), skip("Prefers not to say", to: 8)],
    kind: :sensitive,
  ),
  ask(
    "Health",
    30,
    "Has she seen a midwife since the flood?",
    [go_on("Yes"), go_on("No")],
    kind: :sensitive,
  ),
  ask(
    "Protection",
    60,
    "Does anyone here feel unsafe at night?",
    [go_on("Yes"), go_on("No"), go_on("Prefers not to say")],
    kind: :sensitive,
  ),
  ask("Shelter", 25, "Where did you sleep last night?", [
    go_on("At home"),
    skip("With relatives", to: 12),
    skip("In a shelter", to: 12),
    skip("Outside", to: 12),
  ]),
  ask("Shelter", 40, "How badly is your home damaged?", [
    skip("A little", to: 12),
    skip("Badly", to: 12),
  ]),
  ask("Shelter", 20, "Do you have tools to repair it?", [go_on("Yes"), go_on("No")]),
  ask("Water", 25, "Where does your drinking water come from?", [
    skip("A tap or tanker", to: 14),
    go_on("A well"),
    go_on("A river or pond"),
  ]),
  ask("Water", 20, "Do you boil or treat it?", [
    go_on("Always"), go_on("Sometimes"), go_on("Never"),
  ]),
  ask("Food", 35, "How many meals did you eat yesterday?", [
    go_on("None"), go_on("One"), go_on("Two or more"),
  ]),
]

fn ask(
  team: Team,
  seconds: Seconds,
  wording: Wording,
  choices: [Answer],
  kind: Kind = :ordinary,
) -> Content {
  numbered = List.filled_by(choices.size, id => Answer { ..choices[id], id, code: id + 1 })
  answers = Answers.of(numbered) else panic("each example has a few answers")
  consents: List<Text> = if kind is :sensitive { ["example-3"] } else { [] }
  Content { wording, team, kind, seconds, answers, consents }
}

fn go_on(label: Label) -> Answer { Answer { id: 0, label } }
fn stop(label: Label) -> Answer { Answer { id: 0, label, skip: :end } }
fn skip(label: Label, to: Int) -> Answer { Answer { id: 0, label, skip: :to("example-{to}") } }

expect contents.all(content => content.problem() is none)
