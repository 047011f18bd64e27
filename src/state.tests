// These tests break each rule on purpose. The mutations never do, so nothing else would notice if a
// rule were weakened or removed.
import ./helpers { yes_or_no }

fn draft(questions: List<Question> = []) -> Form {
  Form { details: Details { title: "Flood survey" }, questions }
}

fn water(author_id: Str = "ann") -> Question {
  Question { id: "water", author_id, content: yes_or_no("Water?") }
}

// Returns the rule that stops this person from turning one form into the other, if any does.
fn broken_rule(user_id: Str, role: Role, was: Form?, now: Form?) -> Text? {
  var before = State {}, after = State {}
  if was is some(form) { before.forms.put("form", form) }
  if now is some(form) { after.forms.put("form", form) }
  broken_between(user_id, role, before, after)
}

fn broken_between(user_id: Str, role: Role, before: State, after: State) -> Text? {
  var tx = saved_state.fake_tx(user_id, Moment.epoch(), role.rank())
  saved_state.run_rules(before, after, edit tx)
  tx.broken_rule.map(rule => "{rule.text()}")
}

test "only a coordinator sets someone else's name" {
  var named = State {}
  named.names.put("ann", "Ann")
  expect broken_between("ann", :author, State {}, named) is none
  expect broken_between("cora", :coordinator, State {}, named) is none
  expect broken_between("bo", each(:author, :officer), State {}, named) is not none
}

test "only a coordinator starts, renames or discards a form" {
  renamed = Form { ..draft(), details: Details { title: "Other" } }
  (was, now): (Form?, Form?) = each((none, draft()), (draft(), renamed), (draft(), none))
  expect broken_rule("cora", :coordinator, was, now) is none
  expect broken_rule("ann", each(:author, :officer), was, now)
    == "only a coordinator starts, renames or discards a form"
}

test "authors change only their own questions" {
  edited = Question { ..water(), content: yes_or_no("Clean water?") }
  (was, now) = each(
    (draft(), draft([water()])),
    (draft([water()]), draft([edited])),
    (draft([water()]), draft()),
  )
  expect broken_rule("ann", :author, was, now) is none
  expect broken_rule("bo", each(:author, :officer, :coordinator), was, now)
    == "authors change only their own questions"
}

test "nobody takes a question, or gives theirs away" {
  expect broken_rule(each("ann", "bo"), :author, draft([water()]), draft([water("bo")]))
    == "authors change only their own questions"
}

test "no two questions in a form share an id" {
  expect broken_rule("bo", :author, draft([water()]), draft([water("bo"), water()]))
    == "no two questions in a form share an id"
}
