// The name of a person or an organization, and how two names compare.
part proofs/readings

import unicode
import ./broken_words { is_similar_closed_up }
import ./dotted { undotted_key, with_honours_joined }
import ./folding { folded, is_in_word, key_of, words_in }
import ./notes
import ./readings { are_readings_of, is_telling, profile_of, readings_of }
import ./similarity { Profile }

// Two names stand for the same party if they have the same key.
pub type Name {
  pub readonly written: Text,
  // The words, without case, accents or punctuation, and with each legal form abbreviated.
  pub readonly key: Text,
  // The key without the name's notes, for each way to tell where they begin. Sharing one makes two
  // names similar, but not the same party.
  pub readonly bare_keys: List<Text>,
  // Each way to read the name, starting with the way that it's written.
  readings: List<Profile>,
  // A reading has no leading "the", but "The Works" has to be able to spell "TheWorks".
  has_article: Bool,
}

pub Name is Shown {
  fn text(self) -> Text { @written }
}

pub Name is FromText {
  misfit = "must be a name, with at least one letter or digit"
  fn read(text: Str) -> Name? { Name.of(text) }
}

// Returns none if there's no letter or digit, since such a name would match nothing and be cleared.
pub fn Name.of(written: Str) -> Name? {
  // The key comes from the name as it's written, and from no other reading.
  claim (result is none) == key_of(words_in(folded(written))).is_empty()
  claim if result is some(name) {
    name.written == written
      and name.key == key_of(words_in(folded(written)))
      and name.readings.has(profile_of(name.key))
      and name.has_article == words_in(folded(written)).has("the")
  }

  // It has each reading, and no others.
  claim if result is some(name) { are_readings_of(name.readings, folded(written)) }

  text = folded(written)
  words = words_in(text)
  key = key_of(words)
  if key.is_empty() { return none }

  Name {
    written,
    key,
    bare_keys: bare_keys_of(text, key),
    readings: readings_of(text, key),
    has_article: words.has("the"),
  }
}

fn bare_keys_of(text: Str, key: Str) -> List<Text> {
  if not notes.may_have_note(text) { return [key] }

  var keys = List<Text>()
  for bare in notes.bare_names(text) {
    other = key_of(words_in(bare))
    _ = keys.push_unique(if is_telling(other) { other } else { Text(key) })
  }

  keys
}

// If the name has any second names, returns its first name and each of those, in lower case. Each
// is one of its readings, so whatever resembles a part resembles the whole.
pub fn Name.parts(self) -> List<Name> {
  text = folded(@written)
  if not notes.may_have_note(text) { return [] }
  seconds = notes.second_names(text)
  if seconds.is_empty() { return [] }

  all = notes.bare_names(text) + seconds
  Set.of(all.map(one => Text(one.trim())))
    .keys()
    .filter(one => notes.second_names(one).is_empty())
    .filter_map(one => Name.of(one))
    .filter(one => is_telling(one.key))
}

// Returns its key, and then its keys without notes.
pub fn Name.keys(self) -> List<Text> { [@key] + @bare_keys }

// True if the two are the same, with their notes or without.
pub fn Name.is_namesake_of(self, other: Name) -> Bool {
  @keys().any(key => key == other.key or other.bare_keys.has(key))
}

// Returns the same name under another key, for a register that has to go by that key.
internal fn Name.filed_under(self, key: Str) -> Name { Name { ..self, key } }

// A key has a space where the name has punctuation. The others have nothing there, so that "B.V."
// shares one with "BV", and "Co-op" with "Coop".
pub fn Name.keys_without_punctuation(self) -> List<Text> {
  claim result.has(@key)

  text = folded(@written)
  closed_up = unicode.split_where(text, c => not is_in_word(c) and not c.is_space()).join("")
  [@key, key_of(words_in(text.replace(".", ""))), key_of(words_in(closed_up))]
}

// Returns whether the two may be one party. The order doesn't matter.
pub fn Name.resembles(self, other: Name) -> Bool {
  @readings.any(mine => other.readings.any(theirs => similarity.are_similar(mine, theirs)))
    or @resembles_closed_up(other)
    or other.resembles_closed_up(self)
}

// True if it's like the other once neighbouring words are run together to spell the other's.
fn Name.resembles_closed_up(self, other: Name) -> Bool {
  @readings.any(mine => other.readings.any(spelled => {
    mine.sieve.may_spell_word_of(spelled.sieve) and other.readings.any(theirs => {
      is_similar_closed_up([], mine, spelled, theirs)
        or (@has_article and is_similar_closed_up(["the"], mine, spelled, theirs))
    })
  }))
}
