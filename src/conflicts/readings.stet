// The ways to read one name: as it's written, without its notes, and with each of those spelled in
// other ways. Two names are similar if any reading of one is like any reading of the other.
import ./dotted { undotted_key, with_honours_joined }
import ./folding { key_of, with_legal_forms_in_full, words_in }
import ./notes
import ./similarity { Profile }
import ./vocabulary

// `text` is a folded name, and `key` is its key. The name as it's written comes first.
pub fn readings_of(text: Str, key: Str) -> List<Profile> {
  proved require key == key_of(words_in(text))
  claim are_readings_of(result, text) and result.has(profile_of(key))

  var keys = List<Text>()
  add_dotted_honour_variants(edit keys, text, key)
  if notes.may_have_note(text) {
    without_notes = notes.set_aside(text)
    for at, reading in without_notes {
      // A reading only ever adds keys, which is what rule 9 in NOTES.md rests on.
      invariant every one: Text {
        keys.has(one) == (is_key_of(one, text, key) or is_key_of_any(one, without_notes[..at]))
      }

      other = key_of(words_in(reading))
      if not is_telling(other) { continue }
      add_dotted_honour_variants(edit keys, reading, other)
    }
  }

  prove every one: Text { keys.has(one) == is_reading(one, text) }
  keys.map(one => profile_of(one))
}

// R is the Crown, which would make every "R (Miller)" match every "R (Okafor)".
pub fn is_telling(key: Str) -> Bool { not key.is_empty() and key != "r" }

pub fn profile_of(key: Str) -> Profile { Profile.of(key, with_legal_forms_in_full(key)) }

// Each of these three varies one thing, and passes every variant to the next. This one adds the
// keys of `text`, both with and without the dots in its honours.
fn add_dotted_honour_variants(edit keys: List<Text>, text: Str, key: Str) {
  claim every one: Text {
    keys.has(one) == ((old keys).has(one) or is_key_of(one, text, key))
  }

  add_title_and_form_variants(edit keys, text, key)
  if with_honours_joined(text) is some(joined) {
    add_title_and_form_variants(edit keys, joined, key_of(words_in(joined)))
  }
}

// Adds the key of `text`, and its keys without a legal form's dots and without honours. Those never
// replace the first, since "S.A." or "JP" may be someone's initials.
pub fn add_title_and_form_variants(edit keys: List<Text>, text: Str, key: Str) {
  claim every one: Text {
    keys.has(one) == ((old keys).has(one) or is_key_as_spelled(one, text, key))
  }

  undotted = undotted_key(text, key)
  add_short_word_variants(edit keys, key)
  add_short_word_variants(edit keys, undotted)
  if vocabulary.without_honours(key, undotted) is some(plain) {
    add_short_word_variants(edit keys, plain)
  }
}

// Adds the key, both with "bros" and the like as they are and with them in full.
fn add_short_word_variants(edit keys: List<Text>, key: Str) {
  claim every one: Text {
    keys.has(one) == ((old keys).has(one) or is_short_or_full(one, key))
  }

  _ = keys.push_unique(key)
  if with_short_words_in_full(key) is some(full) { _ = keys.push_unique(full) }
}

// Unlike `folding.abbreviations`, these only make two names similar.
table full_word(word: Str) -> Str? {
  "bros" => "brothers"
  "dept" => "department"
  "mgmt" => "management"
  "svcs" => "services"
  else   => none
}

// Turns "smith bros" into "smith brothers", or returns none if the key has no such word.
fn with_short_words_in_full(key: Str) -> Text? {
  if key.split(' ').all(word => full_word(word) is none) { return none }
  key.split(' ').map(word => Text(full_word(word) else word)).join(" ")
}

pub spec fn are_readings_of(readings: [Profile], text: Str) -> Bool {
  (every one: Text {
    if is_reading(one, text) { readings.has(profile_of(one)) }
  })
    and every reading in readings {
      any one: Text { is_reading(one, text) and reading == profile_of(one) }
    }
}

// True if `one` is a key of `text` as it's written, or with its notes set aside.
spec fn is_reading(one: Str, text: Str) -> Bool {
  is_key_of(one, text, key_of(words_in(text)))
    or (notes.may_have_note(text) and is_key_of_any(one, notes.set_aside(text)))
}

spec fn is_key_of_any(one: Str, texts: [Text]) -> Bool {
  any text in texts {
    is_telling(key_of(words_in(text))) and is_key_of(one, text, key_of(words_in(text)))
  }
}

spec fn is_key_of(one: Str, text: Str, key: Str) -> Bool {
  is_key_as_spelled(one, text, key)
    or (with_honours_joined(text) is some(joined)
      and is_key_as_spelled(one, joined, key_of(words_in(joined))))
}

spec fn is_key_as_spelled(one: Str, text: Str, key: Str) -> Bool {
  is_short_or_full(one, key)
    or is_short_or_full(one, undotted_key(text, key))
    or (vocabulary.without_honours(key, undotted_key(text, key)) is some(plain)
      and is_short_or_full(one, plain))
}

spec fn is_short_or_full(one: Str, key: Str) -> Bool {
  one == key or with_short_words_in_full(key) == one
}
