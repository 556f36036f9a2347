// Which readings a name has, and why more of them never hide a likeness.
part of names

// A name that's compared only as it's written is like no name that it wouldn't be like anyway.
pub proof fn other_readings_only_add(a: Str, b: Str) {
  claim if Name.of(a) is some(one) and Name.of(b) is some(other) {
    if similarity.are_similar(profile_of(one.key), profile_of(other.key)) { one.resembles(other) }
  }
}

// If two names are similar without their notes, they still are with a note on either or both.
// - It takes on trust that `notes.set_aside` finds each note, which is only tested.
pub proof fn notes_hide_no_likeness(a: Str, noted_a: Str, b: Str, noted_b: Str) {
  claim if Name.of(a) is some(plain_one)
      and Name.of(noted_a) is some(one)
      and Name.of(b) is some(plain_other)
      and Name.of(noted_b) is some(other) {
    if only_adds_notes(folded(noted_a), folded(a))
        and only_adds_notes(folded(noted_b), folded(b))
        and plain_one.resembles(plain_other) {
      one.resembles(other)
    }
  }

  notes_only_add_readings(a, noted_a)
  notes_only_add_readings(b, noted_b)
  if Name.of(a) is some(plain_one)
      and Name.of(noted_a) is some(one)
      and Name.of(b) is some(plain_other)
      and Name.of(noted_b) is some(other) {
    more_readings_hide_nothing(plain_one, one, plain_other, other)
  }
}

proof fn more_readings_hide_nothing(plain_one: Name, one: Name, plain_other: Name, other: Name) {
  claim if reads_as(one, plain_one)
      and reads_as(other, plain_other)
      and plain_one.resembles(plain_other) {
    one.resembles(other)
  }

  closing_up_still_works(plain_one, one, plain_other, other)

  // Either name may be the broken one.
  closing_up_still_works(plain_other, other, plain_one, one)
}

proof fn closing_up_still_works(plain_one: Name, one: Name, plain_other: Name, other: Name) {
  claim if reads_as(one, plain_one)
      and reads_as(other, plain_other)
      and plain_one.resembles_closed_up(plain_other) {
    one.resembles_closed_up(other)
  }
}

spec fn reads_as(name: Name, plain: Name) -> Bool {
  (name.has_article or not plain.has_article)
    and every reading in plain.readings { name.readings.has(reading) }
}

proof fn notes_only_add_readings(plain: Str, noted: Str) {
  claim if Name.of(plain) is some(without) and Name.of(noted) is some(name) {
    if only_adds_notes(folded(noted), folded(plain)) { reads_as(name, without) }
  }
}

// True if setting notes aside leaves `plain`, which has none, and is more than "R".
spec fn only_adds_notes(noted: Str, plain: Str) -> Bool {
  noted == plain
    or (has_no_notes(plain)
      and is_telling(key_of(words_in(plain)))
      and notes.may_have_note(noted)
      and (words_in(noted).has("the") or not words_in(plain).has("the"))
      and any reading in notes.set_aside(noted) { have_same_keys(reading, plain) })
}

spec fn has_no_notes(text: Str) -> Bool {
  not notes.may_have_note(text)
    or every reading in notes.set_aside(text) { have_same_keys(reading, text) }
}

spec fn have_same_keys(a: Str, b: Str) -> Bool {
  key = key_of(words_in(a))
  key == key_of(words_in(b))
    and undotted_key(a, key) == undotted_key(b, key)
    and with_honours_joined(a) == with_honours_joined(b)
}
