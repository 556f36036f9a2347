// The keys that tell one listed barrister from another, whatever titles and honours they have.
import unicode
import ./dotted { honour_at_end, pieces_of_name }
import ./folding { folded, key_of, words_in }
import ./names { Name }
import ./notes
import ./vocabulary

// Returns the same name with a key that has no titles or honours. Its notes are kept. An honour
// may come before one, as in "Asha Rao KC (2019 call)".
pub fn untitled(name: Name) -> Name { name.filed_under(untitled_key(folded(name.written))) }

// Returns such a key for the whole name, and for what comes before any second name.
pub fn untitled_first_keys(name: Name) -> List<Text> {
  text = folded(name.written)
  untitled_keys([text] + notes.before_second_names(text))
}

// Returns such a key for each name that follows "formerly", "aka" or the like.
pub fn untitled_second_keys(name: Name) -> List<Text> {
  untitled_keys(notes.second_names(folded(name.written)))
}

fn untitled_keys(texts: [Text]) -> List<Text> {
  texts.map(text => untitled_key(text)).filter(key => not key.is_empty())
}

fn untitled_key(text: Str) -> Text {
  var pieces = List<Str>()
  for part in unicode.split_where(text, c => c is '(' | ')' | '[' | ']') {
    pieces.extend(pieces_of_name(part))
    while honour_at_end(pieces) is some((_, count)) { pieces.truncate(pieces.size - count) }
  }

  key_of(vocabulary.titles_and_honours.strip(words_in(pieces.join(" "))))
}
