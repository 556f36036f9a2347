// Finds the notes that court papers put beside a name: brackets, and trading names.
import ./names { is_in_word }

// Returns the name without its notes, and then any other ways to read it, such as its trading
// names. Some may be blank or repeated. `text` has to be in lower case.
pub fn set_aside(text: Str) -> List<Text> {
  levels = split_by_brackets(text)
  var readings = split_at_trading(levels[0])
  for note in levels[1..] { readings.extend(split_at_trading(note)[1..]) }

  // A "t/a" in brackets may end with them, as above, or run on to the end of the name.
  parts = split_at_trading(text)
  readings + parts[1..] + parts.map(part => split_by_brackets(part)[0])
}

pub fn may_have_note(text: Str) -> Bool {
  text.has('(') or text.has('[') or text.has('/') or text.contains("trading")
}

// Returns what's outside all brackets, and then what each bracket holds apart from inner ones.
fn split_by_brackets(text: Str) -> List<Text> {
  var levels: List<Text> = [""], at: Size = 0
  var open = List<(Char, Size)>()  // Each open bracket's closer, and the level to go back to.
  for c in text.chars {
    if c is '(' | '[' {
      levels[at].push(' ')
      open.push((if c == '(' { ')' } else { ']' }, at))
      at = levels.size
      levels.push("")
    } else if open.last() is some((closer, outer)) and c == closer {
      at = outer
      _ = open.pop()
    } else {
      levels[at].push_char(c)
    }
  }

  levels
}

const trading_marks: List<List<Char>> = ["t/a".char_list(), "trading as".char_list()]

// Returns what's before the first "t/a" or "trading as", and then what follows each.
fn split_at_trading(text: Str) -> List<Text> {
  letters = text.words().list().join(" ").char_list()
  var parts: List<Text> = [""], at: Size = 0
  while at < letters.size {
    if trading_marks.first_where(mark => has_words_at(letters, at, mark)) is some(mark) {
      parts.push("")
      at += mark.size
    } else {
      parts[parts.size - 1].push_char(letters[at])
      at += 1
    }
  }

  parts
}

// Only whole words count, so there's no "trading as" in "trading associates".
fn has_words_at(letters: [Char], at: Size, words: [Char]) -> Bool {
  letters[at..].first_items(words.size) == words
    and not letters[..at].last_items(1).any(is_in_word)
    and not letters[at + words.size..].first_items(1).any(is_in_word)
}
