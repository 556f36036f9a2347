// The layout of a sheet, as it's printed and as the officer fills it in.
import json { Json }
import ./answers { Topic }
import ./names { Name }
import ./snapshots { Snapshot }

// `notice` and `how_to_answer` are only for the reader.
pub data Form {
  notice: Text = "",
  how_to_answer: List<Text> = [],
  instruction: Text,
  clients: List<Name>,
  questions: List<Question>,
}

pub Form is Json { is_saved = true }

// `question`, `lapsed` and `choices` are only for the reader. It's `about` that says what may be
// answered. The last four are text, so that they can be printed blank.
pub data Question {
  question: Text = "",
  about: Topic,
  lapsed: Text? = none,
  matches: List<Snapshot>,
  choices: List<Text> = [],
  answer: Text = "",
  author: Text = "",
  date: Text = "",
  reason: Text = "",
}

// A name mustn't be able to control the terminal, and yet has to read back unchanged.
pub fn Form.to_json(self) -> Text {
  var text = ""
  for c in json.pretty(json.encode(self)).chars {
    if c != '\n' and c.is_unsafe_to_print() { text.add(escaped(c)) } else { text.push_char(c) }
  }

  text + "\n"
}

// JSON's escapes are UTF-16, so a code point that doesn't fit takes a surrogate pair.
fn escaped(c: Char) -> Text {
  beyond = Int(c) - 0x10000
  if beyond < 0 { return "\\u{Int(c).hex(4)}" }
  "\\u{(0xd800 + beyond / 0x400).hex(4)}\\u{(0xdc00 + beyond % 0x400).hex(4)}"
}
