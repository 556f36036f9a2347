fn within(a: Str, b: Str, typos: Size) -> Bool { are_within(Spelling.of(a), Spelling.of(b), typos) }

test within {
  "smith", "smith", 0    => true
  "smith", "smyth", 0    => false
  "smith", "smyth", 1    => true
  "smith", "smiht", 1    => true
  "smith", "smythe", 1   => false
  "smith", "smythe", 2   => true
  "иванов", "иванова", 1 => true
  "", "ab", 2            => true
}

// The textbook table of distances between every two prefixes.
fn plain_distance(a: [u8], b: [u8]) -> Int {
  var table = List.filled_by(a.size + 1, i => List.filled_by(b.size + 1, j => Int(i + j)))
  for i in 1..=a.size {
    for j in 1..=b.size {
      change = if a[i - 1] == b[j - 1] { 0 } else { 1 }
      var best = min(table[i - 1][j - 1] + change, min(table[i - 1][j], table[i][j - 1]) + 1)
      if i > 1 and j > 1 and a[i - 1] == b[j - 2] and a[i - 2] == b[j - 1] {
        best = min(best, table[i - 2][j - 2] + 1)
      }

      table[i][j] = best
    }
  }

  table[a.size][b.size]
}

fn words_up_to(size: Size) -> List<Text> {
  if size == 0 { return [""] }
  var words: List<Text> = [""]
  for rest in words_up_to(size - 1) {
    for first in ["a", "b", "c"] { words.push("{first}{rest}") }
  }

  words
}

test "agrees with the textbook distance on all short words" {
  words = words_up_to(4)
  for a in words {
    for b in words {
      distance = plain_distance(a, b)
      for typos in 0..=2 { expect within(a, b, typos) == (distance <= typos) }
    }
  }
}
