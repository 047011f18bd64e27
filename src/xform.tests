// These play the file's own text, as a tablet would.
import ../share/model { all_interviews, form_of, Sketch }
import ../share/question { Column }
import ./helpers { yes_or_no }
import ./tablet { between, shown }

// Every way to finish an interview that has begun so.
fn interviews(file: Str, entered: List<(Text, Text)> = []) -> List<Text> {
  names = shown(file, entered)
  expect names[..entered.size] == entered.map(it => copy it.0) and names.size <= entered.size + 1
  next =
    names.get(entered.size) else return [entered.map(((name, code)) => "{name}={code}").join(" ")]
  choice = between(file, "<select1 ref=\"/data/{next}\"", "</select1>")[0]
  between(choice, "<value>", "<")
    .flat_map(code => interviews(file, entered + [(copy next, copy code)]))
}

// Its names and codes run backward, so that a position wouldn't pass for either.
fn named_form(sketches: [Sketch]) -> List<Question> {
  var questions = form_of(sketches)
  for at in 0..questions.size {
    questions[at].content.column = Column("q{9 - at}")
    for i in 0..3 { questions[at].content.answers[i].code = 4 - i }
  }

  questions
}

test "the file has just the form's interviews" (sketches: List<Sketch>) {
  questions = named_form(sketches[..min(sketches.size, 5)])
  expect interviews(text("form_1", 1, "Survey", questions)) == all_interviews(questions)
    .map(route => route.map(step => "q{9 - step.at}={4 - step.answer}").join(" "))
}

// The last means that there's no answer.
type Pick = Int where 0 <= it <= 3

test "answers that are left in hidden questions show nothing" (
  sketches: List<Sketch>,
  picks: [Pick; 7],
) {
  questions = named_form(sketches)
  entered =
    List.filled_by(7, at => ("q{9 - at}", if picks[at] == 3 { "" } else { "{4 - picks[at]}" }))
  routes = all_interviews(questions)
  route = routes.first_where(it => it.all(step => step.answer == picks[step.at] % 3))
    else panic("one interview has those answers")
  count = route.find_where(step => picks[step.at] == 3).map(i => i + 1) else route.size
  expect shown(text("form_1", 1, "Survey", questions), entered)
    == route[..count].map(step => "q{9 - step.at}")
}

test "an adult or a guardian consents, and a question that can't be reached is never shown" {
  contents = [
    ("who", yes_or_no("Is an adult answering?", no: :to("guardian"))),
    ("adult", yes_or_no("May we?", :consent, yes: :to("hiv"), no: :end)),
    ("guardian", yes_or_no("May we ask them?", :consent, no: :end)),
    ("hiv", yes_or_no("HIV?", :sensitive, yes: :end, no: :end, consents: ["adult", "guardian"])),
    ("tools", yes_or_no("Tools?")),
  ]
  questions = contents.map(((name, content)) => {
    var named = Content { ..content, column: Column(name) }
    for i in 0..2 { named.answers[i].code = i + 1 }
    Question(name, "ann", named)
  })

  file = text("form_1", 1, "Survey", questions)
  expect interviews(file) == [
    "who=1 adult=1 hiv=1", "who=1 adult=1 hiv=2", "who=1 adult=2",
    "who=2 guardian=1 hiv=1", "who=2 guardian=1 hiv=2", "who=2 guardian=2",
  ]
  expect file.contains("<label>Tools?</label>") and file.contains(`relevant="false()"`)
  expect shown(file, [("who", "1"), ("adult", "1"), ("who", "2")]) == ["who", "guardian"]
}
