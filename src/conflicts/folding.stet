// Turns a name as it's written into plain words, and those into its key.
import text_search
import unicode

// Drops case and accents, but keeps the punctuation that splits words.
pub fn folded(written: Str) -> Text {
  // These go first, since normalizing would turn some of them into letters or spaces.
  var visible = ""
  for c in written.chars {
    if not is_ignored(c) { visible.push_char(c) }
  }

  text_search.fold(unicode.nfkc(visible)).replace("&", " and ")
}

pub fn words_in(text: Str) -> List<Text> {
  var words = List<Text>()
  for word in unicode.split_where(text, c => not is_in_word(c)) {
    if word.chars.any(c => unicode.is_letter(c) or unicode.is_digit(c)) { words.push(word) }
  }

  words
}

// Apostrophes, trade mark signs and invisible characters don't split a word.
fn is_ignored(c: Char) -> Bool {
  c is '\'' | '’' | '‘' | 'ʼ' | '´' | '`' | '™' | '®' or unicode.is_default_ignorable(c)
}

// The marks that folding leaves, such as Hindi's vowel signs, are part of the spelling.
pub fn is_in_word(c: Char) -> Bool {
  unicode.is_letter(c)
    or unicode.is_digit(c)
    or unicode.category(c) is :nonspacing_mark | :spacing_mark
}

// Each row is a way to write a word, and the way that keys have it. A phrase has to come before any
// shorter one that's inside it.
pub const abbreviations: List<(Text, Text)> = [
  ("public limited company", "plc"),
  ("limited liability partnership", "llp"),
  ("limited liability company", "llc"),
  ("community interest company", "cic"),
  ("limited", "ltd"),
  ("incorporated", "inc"),
  ("corporation", "corp"),
  ("company", "co"),
  ("p l c", "plc"),
  ("l l p", "llp"),
  ("l l c", "llc"),
]

// Joins the words, without a leading "the", and with each legal form abbreviated.
pub fn key_of(words: [Text]) -> Text {
  start = if words.size > 1 and words[0] == "the" { 1 } else { 0 }
  var padded = " {words[start..].join(" ")} "
  for (long, short) in abbreviations { padded = padded.replace(" {long} ", " {short} ") }
  padded.trim()
}

// Turns "acme ltd" into "acme limited".
pub fn with_legal_forms_in_full(key: Str) -> Text {
  var padded = " {key} "
  for (long, short) in abbreviations { padded = padded.replace(" {short} ", " {long} ") }
  padded.trim()
}
