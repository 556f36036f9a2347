// When two different names may be the same party. It errs toward saying yes, since a needless
// review costs minutes and a missed conflict can cost a case.
import ./runs { Sieve }
import ./typos { Spelling }
import ./vocabulary { common_words, connectives, filler, is_legal_form, legal_forms, words_of }

// All that comparisons need to know of a name, worked out once.
pub type Profile {
  // The words that tell this party from others, as "acme" does in "acme holdings ltd".
  words: List<Word>,
  // The same, with each word that may be a surname and no other title, if that makes a difference.
  other_words: List<Word>?,
  joined: Spelling,
  pub readonly key: Text,
  pub readonly long_key: Text,
  pub readonly sieve: Sieve,
  // If no word tells it from others, as in "international group ltd", all but its legal form.
  generic_words: List<Text>?,
  // The whole name without spaces, with its legal form abbreviated and written out.
  short_whole: Spelling,
  long_whole: Spelling,
  acronyms: List<List<Char>>,
}

type Word {
  spelling: Spelling,
  sound: Text?,
  formal_name: Text?,
  may_be_short: Bool,
  may_be_initials: Bool,
}

const letters_per_typo = 4

// Short forms that aren't simply the start of the name, as Chris is of Christopher.
const formal_names = first_word_by_word([
  "alexander sandy",
  "andrew andy drew",
  "anthony tony",
  "catherine katherine kate katie kathy",
  "charles charlie",
  "david dave",
  "edward ted ned eddie",
  "elizabeth liz lizzie beth betty",
  "henry harry",
  "james jim jimmy jamie",
  "john jack johnny",
  "joseph joe",
  "margaret maggie meg peggy",
  "michael mike mick",
  "nicholas nick",
  "rebecca becky",
  "richard dick rick",
  "robert bob bobby",
  "stephen steven steve",
  "susan sue",
  "thomas tom tommy",
  "victoria vicky",
  "william bill billy",
])

fn first_word_by_word(rows: [Str]) -> Map<Text, Text> {
  var firsts = Map<Text, Text>()
  for row in rows {
    words = words_of(row)
    for word in words { firsts[word] = words[0] }
  }

  firsts
}

// Both arguments are a name's key, but `long_key` has its legal form written out.
pub fn Profile.of(key: Str, long_key: Str) -> Profile {
  all = words_of(key)
  significant = without(all, connectives)
  named = without(significant, legal_forms)
  distinctive = without(vocabulary.plain_titles.strip(named), common_words)
  telling = all.filter(word => not filler.has(word))

  // Too many people share two initials, so only a company's acronym can be that short.
  shortest = if named.size < significant.size { 2 } else { 3 }
  Profile {
    words: distinctive.map(word => Word.of(word)),
    other_words: if telling.is_empty() or telling == distinctive {
      none
    } else {
      telling.map(word => Word.of_telling(word))
    },
    joined: Spelling.of(distinctive.join("")),
    key,
    long_key,
    sieve: Sieve.of(if long_key == key { [key] } else { [key, long_key] }),
    generic_words: if telling.is_empty() { copy without_last_form(all) } else { none },
    short_whole: run_together(key),
    long_whole: run_together(long_key),
    acronyms: [all, significant, named, distinctive]
      .filter(words => words.size >= shortest)
      .map(words => acronym(words)),
  }
}

// A key has no leading "the", unless a typo has joined it to the next word.
fn run_together(key: Str) -> Spelling { Spelling.of(key.replace(" ", "").trim_prefix("the")) }

// Keeps all of the words if none would be left.
fn without(words: [Text], unwanted: Set<Text>) -> List<Text> {
  kept = words.filter(word => not unwanted.has(word))
  if kept.is_empty() { copy words } else { kept }
}

fn without_last_form(words: [Text]) -> [Text] {
  if words.size > 1 and is_legal_form(words[words.size - 1]) {
    words[..words.size - 1]
  } else {
    words
  }
}

// A word that's already an abbreviation goes in whole, as HM does in HMRC.
fn acronym(words: [Text]) -> List<Char> {
  words.flat_map(word => {
    letters = word.char_list()
    if word == "hm" or word == "uk" { letters } else { copy letters.first_items(1) }
  })
}

fn Word.of(text: Str) -> Word {
  spelling = Spelling.of(text)
  size = spelling.letters.size
  Word {
    spelling,
    sound: sound_of(text),
    formal_name: formal_names.get(text),
    may_be_short: true,
    may_be_initials: size <= 2 or (size == 3 and not spelling.letters.any(is_vowel)),
  }
}

// If "sa" could be short for a word, Samsung SA would be like Santander SA.
fn Word.of_telling(text: Str) -> Word {
  Word { ..Word.of(text), may_be_short: not is_legal_form(text) }
}

fn is_vowel(c: Char) -> Bool { c is 'a' | 'e' | 'i' | 'o' | 'u' | 'y' }

// Returns a word's consonants, roughly as they're said in English, so that Catherine sounds like
// Kathryn. Short words have no sound, or Jane would sound like John.
fn sound_of(word: Str) -> Text? {
  var sound = "", previous = ' '
  for at, letter in word.replace("ph", "f").char_list() {
    said: Char = match letter {
      'c' | 'q' => 'k'
      'v' => 'f'
      'z' => 's'
      else => if is_vowel(letter) { 'a' } else { letter }
    }

    if said != previous and (at == 0 or said is not 'a' | 'h') { sound.push_char(said) }
    previous = said
  }

  if word.char_count() >= 5 and sound.char_count() >= 3 { sound } else { none }
}

pub fn are_similar(a: Profile, b: Profile) -> Bool {
  is_mistyping(a.joined, b.joined)
    or is_mistyping(a.short_whole, b.short_whole, most: 1)
    or is_mistyping(a.long_whole, b.long_whole, most: 1)
    or a.acronyms.has(b.joined.letters)
    or b.acronyms.has(a.joined.letters)
    or share_words(a.words, b.words)
    or share_other_words(a, b)
    or share_other_words(b, a)
    or is_generic_part(a, b)
    or is_generic_part(b, a)
}

fn share_other_words(a: Profile, b: Profile) -> Bool {
  words = a.other_words else return false
  share_words(words, b.words) or (b.other_words is some(others) and share_words(words, others))
}

// The other name's `words` have lost the very words that a generic name is made of.
fn is_generic_part(part: Profile, whole: Profile) -> Bool {
  part.generic_words is some(words) and words.all(word => whole.key.split(' ').has(word))
}

fn is_mistyping(a: Spelling, b: Spelling, most: Size = 2) -> Bool {
  letters = max(a.letters.size, b.letters.size)
  typos.are_within(a, b, min(most, letters / letters_per_typo))
}

// True if all of one name's words are in the other, in any order. Once the names share a word of
// more than one letter, the rest may be abbreviated.
fn share_words(a: [Word], b: [Word]) -> Bool {
  if not a.any(word => b.any(other => are_alike(word, other))) { return false }

  may_abbreviate = has_long_word_among(a, b) or has_long_word_among(b, a)
  pair_off(a, b, may_abbreviate) or pair_off(b, a, may_abbreviate)
}

fn has_long_word_among(words: [Word], others: [Word]) -> Bool {
  words.any(word => word.spelling.letters.size > 1 and others.any(other => are_alike(word, other)))
}

// There have to be as many partners as words, or William Williams would be like every Williams.
fn pair_off(words: [Word], others: [Word], may_abbreviate: Bool) -> Bool {
  words.all(word => others.any(other => are_partners(word, other, may_abbreviate)))
    and others.count(other => words.any(word => are_partners(word, other, may_abbreviate)))
      >= words.size
}

fn are_partners(a: Word, b: Word, may_abbreviate: Bool) -> Bool {
  are_alike(a, b) or (may_abbreviate and (a.abbreviates(b) or b.abbreviates(a)))
}

fn are_alike(a: Word, b: Word) -> Bool {
  is_mistyping(a.spelling, b.spelling)
    or (a.sound is not none and a.sound == b.sound)
    or (a.formal_name is not none and a.formal_name == b.formal_name)
}

fn Word.abbreviates(self, other: Word) -> Bool {
  if not @may_be_short { return false }

  short = @spelling.letters
  long = other.spelling.letters
  long.first_items(short.size) == short
    or (@may_be_initials and long.first() is some(initial) and short.has(initial))
}
