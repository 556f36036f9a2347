// Runs of neighbouring words in one name that spell a word of another, as "wal mart" does.
import fnv
import splitmix

// Rules out nearly every pair of names without reading their letters. `cells` is a Bloom filter
// that holds the print of each run.
pub type Sieve { words: List<Print>, cells: [u64; 16] }

data Print { cell: u8 where it < 16, bits: u64 }

fn Print.of(hash: u64) -> Print {
  mixed = splitmix.mix(hash)
  var bits: u64 = 0
  for byte in 1..=5 { bits |= u64(1) << ((mixed >> (8 * byte)) % 64) }
  Print { cell: u8(mixed % 16), bits }
}

// Each of `keys` is a way to write the same name.
pub fn Sieve.of(keys: [Str]) -> Sieve {
  var prints = Set<Print>(), cells: [u64; 16] = [0; 16]
  for key in keys {
    // A key has lost any leading "the", which may begin a run.
    words = ["the"] + key.split(' ').list()
    for start, first in words {
      var hash = fnv.hash_64(first)
      if start > 0 { _ = prints.add(Print.of(hash)) }

      // A very long name has too many runs to visit, but soon sets every bit.
      if cells.all(cell => cell == u64.max_value()) { continue }
      for word in words[start + 1..] {
        hash = fnv.hash_64(word, hash)
        run = Print.of(hash)
        cells[run.cell] |= run.bits
      }
    }
  }

  Sieve { words: prints.keys(), cells }
}

// If this is false, none of the name's runs spells a word of the other.
pub fn Sieve.may_spell_word_of(self, other: Sieve) -> Bool {
  other.words.any(word => (word.bits & ~@cells[word.cell]) == 0)
}

// Returns `words` with runs closed up to spell all of `wanted` that they can, and then to spell
// each of those alone.
pub fn closed_up(words: [Str], wanted: [Str]) -> List<List<Text>> {
  var spelled = List<Str>()
  for target in wanted {
    if has_run(words, target) { _ = spelled.push_unique(target) }
  }

  each_alone = spelled.map(target => with_runs_joined(words, [target]))
  if spelled.size > 1 { [with_runs_joined(words, spelled)] + each_alone } else { each_alone }
}

fn has_run(words: [Str], target: Str) -> Bool {
  for at in 0..words.size {
    if words_that_spell(target, words[at..]) is some(count) and count > 1 { return true }
  }

  false
}

fn with_runs_joined(words: [Str], targets: [Str]) -> List<Text> {
  var joined = List<Text>(), at: Size = 0
  while at < words.size {
    count = targets.filter_map(target => words_that_spell(target, words[at..])).max() else 1
    joined.push(words[at..at + count].join(""))
    at += count
  }

  joined
}

// Returns how many of the first words it takes to spell `target`.
fn words_that_spell(target: Str, words: [Str]) -> Size? {
  var rest = target
  for at, word in words {
    rest = try rest.strip_prefix(word)
    if rest.is_empty() { return at + 1 }
  }

  none
}
