// Legal forms and honours that are written with dots, as in "B.V." and "K.C.".
import unicode
import ./folding { abbreviations, is_in_word, key_of, words_in }
import ./vocabulary

// `key` is the key of `text`. Returns it with each dotted legal form as one word.
pub fn undotted_key(text: Str, key: Str) -> Text {
  if not text.has('.') { return key }
  key_of(words_in(with_dotted_joined(dotted_words_in(text), vocabulary.is_legal_form)))
}

// They may be written out, or with dots. It's false if there are no words at all.
pub fn has_only_forms_or_honours(text: Str) -> Bool {
  joined = with_dotted_joined(pieces_of_name(text), is_form_or_honour)

  // With two spaces between words, one that's repeated is abbreviated both times.
  var padded = " {words_in(joined).join("  ")} "
  for (long, short) in abbreviations {
    padded = padded.replace(" {long.replace(" ", "  ")} ", " {short} ")
  }

  words = padded.trim_prefix(" the ").words().list()
  not words.is_empty() and words.all(is_form_or_honour)
}

fn is_form_or_honour(word: Str) -> Bool {
  vocabulary.is_legal_form(word) or vocabulary.is_honour(word)
}

// If "bv" is known, turns "b.v." or "b. v." into it. It leaves "u.s.a." alone, even if "sa" is.
fn with_dotted_joined(pieces: [Str], is_known: fn(Str) -> Bool) -> Text {
  var joined = "", at: Size = 0
  while at < pieces.size {
    (word, count) = known_word_at_start(pieces[at..], is_known) else (Text(pieces[at]), 1)
    joined.add("{word} ")
    at += count
  }

  joined
}

// Returns the longest that the first pieces spell, and how many of them it takes.
fn known_word_at_start(pieces: [Str], is_known: fn(Str) -> Bool) -> (Text, Size)? {
  most_pieces = max(vocabulary.longest_legal_form, vocabulary.longest_honour)
  var letters = "", longest: (Text, Size)? = none
  for at, piece in pieces.first_items(most_pieces) {
    letters.add(piece.replace(".", ""))
    if is_known(letters) { longest = (letters, at + 1) }
    if not piece.has('.') { break }
  }

  longest
}

// Turns "okafor o.b.e. k. c. deceased" into "okafor obe kc deceased", or returns none if there are
// no dots or no honours. Letters further forward, as in "k.c. okafor", are initials.
pub fn with_honours_joined(text: Str) -> Text? {
  if not text.has('.') { return none }

  var pieces = pieces_of_name(text), last_words = List<Text>(), has_honour = false
  while pieces.size > 1 {
    if honour_at_end(pieces) is some((honour, count)) {
      last_words.push(honour)
      pieces.truncate(pieces.size - count)
      has_honour = true
    } else {
      word = key_of(words_in(pieces[pieces.size - 1]))
      if not vocabulary.around_a_person.after.has(word) { break }
      last_words.push(word)
      _ = pieces.pop()
    }
  }

  if has_honour { "{pieces.join(" ")} {last_words.reversed().join(" ")}" } else { none }
}

// A dot by itself is left out.
pub fn pieces_of_name(text: Str) -> List<Str> {
  dotted_words_in(text).filter(piece => piece.chars.any(is_in_word))
}

// Returns the honour that the last pieces spell, as "k." and "c." do, and how many of them it
// takes. The first piece is never part of one, since there would be no name for it to follow.
pub fn honour_at_end(pieces: [Str]) -> (Text, Size)? {
  var letters = ""
  for count in 1..min(pieces.size, vocabulary.longest_honour + 1) {
    piece = pieces[pieces.size - count]
    if count > 1 and not piece.has('.') { break }
    letters = piece.replace(".", "") + letters
    if vocabulary.is_honour(letters) { return (letters, count) }
  }

  none
}

// Splits at everything that splits words, apart from dots.
fn dotted_words_in(text: Str) -> List<Str> {
  unicode
    .split_where(text, c => c != '.' and not is_in_word(c))
    .filter(piece => not piece.is_empty())
}
