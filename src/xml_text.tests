import server/scenarios
import ../share/form_details { Details, Title }
import ../share/question { Label, Wording }
import ./forms
import ./helpers { new_office, yes_or_no }
import ./main { play }

expect escaped(`Is it < 5 km & "safe"? هل هو آمن؟`) == `Is it &lt; 5 km &amp; "safe"? هل هو آمن؟`
expect escaped(" ]]> &lt;\t𞤀\r\n") == " ]]&gt; &amp;lt;\t𞤀&#13;\n"
expect escaped("a\u{0}\u{1f}\u{fffe}\u{ffff}") == "a\u{fffd}\u{fffd}\u{fffd}\u{fffd}"

test "a title, question or answer is refused just if the file couldn't carry it" with scenarios {
  play(() => {
    office = new_office()
    id = office.add(office.ann, yes_or_no("Water?"))
    for words in ["a\u{0}", "a\u{8}", "a\u{b}", "a\u{c}", "a\u{1f}", "a\u{fffe}", "a\u{ffff}"] {
      (details, asking, answering) = written_with(words)
      expect office.set_details(office.cora, details) fails e
        and e.message.starts_with("The title has a character")
      expect office.cora.send(Server.forms.create(details)) fails e and e.kind is :invalid
      for (content, what) in [(asking, "The question has"), (answering, "Answer 2 has")] {
        expect office.add(office.ann, content) fails e and e.message.starts_with(what)
        expect office.rewrite(office.ann, id, content) fails e and e.message.starts_with(what)
      }
    }

    expect office.add(office.ann, yes_or_no("Ill\u{1b}?")) fails e
      and e.message == "The question has a character that tablets can't show (U+001B). Retype it."

    (details, asking, answering) = written_with("a\t\r\n \u{7f}\u{d7ff}\u{e000}\u{fffd}\u{10000}")
    _ = office.cora.send(Server.forms.create(details))
    office.rewrite(office.ann, id, asking)
    office.rewrite(office.ann, id, answering)
  })
}

fn written_with(words: Str) -> (Details, question.Content, question.Content) {
  var answering = yes_or_no("Water?")
  answering.answers[1].label = Label(words)
  (Details { title: Title(words) }, yes_or_no(Wording(words)), answering)
}
