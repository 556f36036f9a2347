// Compares two names when one has broken up a word of the other, as "Wal-Mart" has.
import ./folding { key_of }
import ./readings { add_title_and_form_variants, profile_of }
import ./runs
import ./similarity { Profile }

// `spelled` and `other` are readings of one name, which may have broken words too.
pub fn is_similar_closed_up(
  article: [Str],
  broken: Profile,
  spelled: Profile,
  other: Profile,
) -> Bool {
  ways = closed_up(article, broken, spelled)
  most_closed = ways.first() else return false
  ways.any(way => similarity.are_similar(way, other))
    or closed_up([], other, most_closed).any(way => similarity.are_similar(most_closed, way))
}

// Returns the readings that `broken` gains when its words are run together to spell `other`'s.
fn closed_up(article: [Str], broken: Profile, other: Profile) -> List<Profile> {
  wanted = other.key.split(' ').list() + other.long_key.split(' ').list()
  var keys = List<Text>()
  for key in [broken.key[..], broken.long_key[..]] {
    for words in runs.closed_up(article + key.split(' ').list(), wanted) {
      add_title_and_form_variants(edit keys, words.join(" "), key_of(words))
    }
  }

  keys.map(key => profile_of(key))
}
