// Reads a download's own text, as a tablet would. It shares no code with what writes the file.

// The text between each `before` and the `after` that follows it.
pub fn between(text: Str, before: Str, after: Str) -> List<Text> {
  text.split_text(before).list()[1..].map(part => Text(part.cut_text(after).0))
}

// The names of the questions that are shown, given the code that was last entered under each name.
pub fn shown(file: Str, entered: [(Text, Text)]) -> List<Text> {
  var names = List<Text>(), facts: List<Text> = ["true()"]
  for name in between(file, `<select1 ref="/data/`, `"`) {
    bind = between(file, "<bind nodeset=\"/data/{name}\"", "/>")[0]
    if between(bind, `relevant="`, `"`)[0].split_text(" or ").list().any(term => facts.has(term)) {
      names.push(name)
      if entered.last_where(it => it.0 == name) is some((_, code)) {
        facts.push("/data/{name} = '{code}'")
      }
    }
  }

  names
}
