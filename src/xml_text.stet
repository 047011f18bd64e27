// Which words an XML file can carry, and how they're written in one.
import calls

// XML has no way to write the others, even as references.
fn can_carry(char: Char) -> Bool {
  char is '\t' | '\n' | '\r' | ' '..='\u{fffd}' | '\u{10000}'..='\u{10ffff}'
}

// Refuses words that wouldn't reach a tablet as written. Their types can't, since words that were
// saved before there were downloads still have to open.
pub fn check(what: Str, words: Str) {
  for char in words.chars {
    if not can_carry(char) {
      code = Int(char).hex(4).upper_ascii()
      fail calls.invalid("{what} has a character that tablets can't show (U+{code}). Retype it.")
    }
  }
}

// For an element's text, and not for an attribute.
pub fn escaped(words: Str) -> Text {
  var text = ""
  for char in words.chars {
    match char {
      '&' => text.add("&amp;")
      '<' => text.add("&lt;")
      '>' => text.add("&gt;")
      '\r' => text.add("&#13;")  // A reader would turn a bare one into a line feed.
      else => text.push_char(if can_carry(char) { char } else { '\u{fffd}' })
    }
  }

  text
}
