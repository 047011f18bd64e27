// Writes a form as an ODK XForm. A released form's file has to stay the same byte for byte, so even
// its spacing can't be changed.
import ../share/question { Content, Question }
import ./relevance { Relevance }
import ./xml_text { escaped }

pub fn text(id: Str, version: Int, title: Str, questions: [Question]) -> Text {
  nodes = questions.map(one => "<{one.content.column}/>").join("")
  var file = """
    <?xml version="1.0" encoding="UTF-8"?>
    <h:html xmlns="http://www.w3.org/2002/xforms" xmlns:h="http://www.w3.org/1999/xhtml" xmlns:jr="http://openrosa.org/javarosa">
      <h:head>
        <h:title>{escaped(title)}</h:title>
        <model>
          <instance>
            <data id="form_{id}" version="{version}">{nodes}<meta><instanceID/></meta></data>
          </instance>

    """
  for at, condition in relevance.of_each(questions) {
    path = "/data/{questions[at].content.column}"
    file.add("      <bind nodeset=\"{path}\" type=\"string\" required=\"true()\"")
    file.add(" relevant=\"{expression(condition)}\"/>\n")
  }

  file.add("""
          <bind nodeset="/data/meta/instanceID" type="string" readonly="true()" jr:preload="uid"/>
        </model>
      </h:head>
      <h:body>

    """)
  for one in questions { add_choice(edit file, one.content) }
  file.add("  </h:body>\n</h:html>\n")
  file
}

fn expression(condition: Relevance) -> Text {
  match condition {
    :always => "true()"
    :any_of([]) => "false()"
    :any_of(comparisons) => comparisons.map(it => "/data/{it.column} = '{it.code}'").join(" or ")
  }
}

fn add_choice(edit file: Text, content: Content) {
  file.add("    <select1 ref=\"/data/{content.column}\">\n")
  file.add("      <label>{escaped(content.wording)}</label>\n")
  if content.kind is :consent { file.add("      <hint>Read this out in full</hint>\n") }
  for answer in content.answers {
    file.add(
      "      <item><label>{escaped(answer.label)}</label><value>{answer.code}</value></item>\n"
    )
  }

  file.add("    </select1>\n")
}
