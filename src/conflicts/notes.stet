// Finds the notes that court papers put beside a name: brackets, and second names.
import ./dotted
import ./folding { is_in_word, words_in }

// The words that begin a second name. A mark has to come before any shorter one that it starts
// with.
const trading_marks = letters_of(["t/a", "trading as"])

// These only count if more words follow.
const other_marks = letters_of([
  "t/as",
  "aka",
  "a.k.a",
  "also known as",
  "formerly known as",
  "formerly",
  "on the application of",
  "oao",
])

fn letters_of(marks: [Str]) -> List<List<Char>> { marks.map(mark => mark.char_list()) }

// Which marks to split a name at. One may really be part of the name, as in "Peter Aka formerly
// Peter Marsh", so a name that has any of `other_marks` is read in all three ways.
type Marks = trading | every | all_but_first

// Returns the name without its notes, and any other ways to read it, such as its trading names.
// Some may be blank. `text` has to be in lower case.
pub fn set_aside(text: Str) -> List<Text> {
  var readings = readings_of(text)
  if applicant_in(text) is some(applicant) { readings += [applicant] + readings_of(applicant) }
  without_repeats(readings)
}

// Returns just those readings that are the name without its notes.
pub fn bare_names(text: Str) -> List<Text> {
  outside = split_by_brackets(text)[0]
  ways_to_split(text).map(marks => split_at(outside, marks)[0])
}

// Returns what follows each mark, both with and without its own notes.
pub fn second_names(text: Str) -> List<Text> { names_in(text).1 }

// Returns all that comes before the first mark, notes included, for each way to tell where that is.
pub fn before_second_names(text: Str) -> List<Text> {
  ways_to_split(text).map(marks => split_at(text, marks)[0])
}

pub fn may_have_note(text: Str) -> Bool {
  text.has('(')
    or text.has('[')
    or text.has('/')
    or text.contains("trading")
    or may_have_other_mark(text)
}

// The longest word of each mark, since the spaces in one may be written in any way.
const clues: List<Text> = other_marks.filter_map(mark => {
  Text(try mark.map(c => "{c}").join("").words().list().max_by(word => word.size))
})

fn may_have_other_mark(text: Str) -> Bool { clues.any(clue => text.contains(clue)) }

fn ways_to_split(text: Str) -> List<Marks> {
  if may_have_other_mark(text) { [:trading, :every, :all_but_first] } else { [:trading] }
}

fn readings_of(text: Str) -> List<Text> {
  (firsts, seconds) = names_in(text)
  firsts + seconds
}

// Returns each way to read the name that comes before any mark, and then those that follow one.
fn names_in(text: Str) -> (List<Text>, List<Text>) {
  levels = split_by_brackets(text)
  var firsts = List<Text>(), seconds = List<Text>()
  for marks in ways_to_split(text) {
    outside = split_at(levels[0], marks)
    seconds.extend(outside[1..])
    for note in levels[1..] { seconds.extend(split_at(note, marks)[1..]) }

    // A "t/a" in brackets may end with them, as above, or run on to the end of the name.
    parts = split_at(text, marks)
    for part in parts[1..] { seconds += [part, split_by_brackets(part)[0]] }
    firsts += [outside[0], split_by_brackets(parts[0])[0]]
  }

  (firsts, without_repeats(seconds).filter(second => not names_nobody(second)))
}

// Most readings come up more than once, and making a key of each takes time.
fn without_repeats(readings: [Text]) -> List<Text> {
  Set.of(readings.map(reading => Text(reading.trim()))).keys()
}

// True of "ltd" and of "ltd (in liquidation)". A bracket further forward may hold the very words
// that tell a company from others, as in "jp (plumbing) ltd".
fn names_nobody(second_name: Str) -> Bool {
  end = second_name.bytes.find_where(byte => byte is '(' | '[') else second_name.size
  dotted.has_only_forms_or_honours(second_name[..end])
    and words_in(split_by_brackets(second_name[end..])[0]).is_empty()
}

// If the name is "R" and then a bracket, returns all that the bracket holds.
fn applicant_in(text: Str) -> Text? {
  start = try text.bytes.find_where(byte => byte is '(' | '[')
  if words_in(text[..start]) != ["r"] { return none }

  var held = "", closers = List<Char>()
  for c in text[start..].chars {
    if c is '(' | '[' {
      closers.push(closer_of(c))
    } else if closers.last() == c {
      _ = closers.pop()
    }

    if closers.is_empty() { break }
    held.push_char(c)
  }

  held[1..]
}

fn closer_of(opener: Char) -> Char {
  if opener == '(' { ')' } else { ']' }
}

// Returns what's outside all brackets, and then what each bracket holds apart from inner ones.
fn split_by_brackets(text: Str) -> List<Text> {
  var levels: List<Text> = [""], at: Size = 0
  var open = List<(Char, Size)>()  // Each open bracket's closer, and the level to go back to.
  for c in text.chars {
    if c is '(' | '[' {
      levels[at].push(' ')
      open.push((closer_of(c), at))
      at = levels.size
      levels.push("")
    } else if open.last() is some((closer, outer)) and c == closer {
      at = outer
      _ = open.pop()
    } else {
      levels[at].push_char(c)
    }
  }

  levels
}

// Returns what's before the first of the marks, and then what follows each.
fn split_at(text: Str, marks: Marks) -> List<Text> {
  letters = text.words().list().join(" ").char_list()
  var parts: List<Text> = [""], at: Size = 0, skips_mark = marks == :all_but_first
  while at < letters.size {
    if size_of_mark_at(letters, at, marks) is some(size) {
      if not skips_mark {
        parts.push("")
        at += size
        continue
      }

      skips_mark = false
    }

    parts[parts.size - 1].push_char(letters[at])
    at += 1
  }

  parts
}

fn size_of_mark_at(letters: [Char], at: Size, marks: Marks) -> Size? {
  if trading_marks.first_where(mark => has_words_at(letters, at, mark)) is some(mark) {
    return mark.size
  }

  if marks == :trading { return none }
  mark = try other_marks.first_where(other => has_words_at(letters, at, other))
  if letters[at + mark.size..].any(is_in_word) { mark.size } else { none }
}

// Only whole words count, so there's no "trading as" in "trading associates".
fn has_words_at(letters: [Char], at: Size, words: [Char]) -> Bool {
  letters[at..].first_items(words.size) == words
    and not letters[..at].last_items(1).any(is_in_word)
    and not letters[at + words.size..].first_items(1).any(is_in_word)
}
