// Whether one spelling could be a mistyping of another.

pub type Spelling {
  pub readonly letters: List<Char>,
  // Each letter sets one bit. Comparing these rules out most pairs without reading their letters.
  letter_bits: u64,
}

pub fn Spelling.of(text: Str) -> Spelling {
  var letter_bits: u64 = 0
  for c in text.chars { letter_bits |= u64(1) << (Int(c) % 64) }
  Spelling { letters: text.char_list(), letter_bits }
}

// A typo adds, drops or changes a letter, or swaps two that are side by side.
pub fn are_within(a: Spelling, b: Spelling, typos: Size) -> Bool {
  // A typo brings in at most one new letter, and loses at most one.
  (a.letters.size - b.letters.size).abs() <= typos
    and (a.letter_bits & ~b.letter_bits).count_ones() <= typos
    and (b.letter_bits & ~a.letter_bits).count_ones() <= typos
    and can_mend(a.letters, b.letters, typos)
}

// Tries each kind of typo at the first difference, which is quick for the one or two that we allow.
fn can_mend(a: [Char], b: [Char], typos: Size) -> Bool {
  var at: Size = 0
  while at < a.size and at < b.size and a[at] == b[at] { at += 1 }
  x = a[at..]
  y = b[at..]
  if x.is_empty() or y.is_empty() { return max(x.size, y.size) <= typos }
  if typos == 0 { return false }

  is_swap = x.size >= 2 and y.size >= 2 and x[0] == y[1] and x[1] == y[0]
  can_mend(x[1..], y[1..], typos - 1)
    or can_mend(x[1..], y, typos - 1)
    or can_mend(x, y[1..], typos - 1)
    or (is_swap and can_mend(x[2..], y[2..], typos - 1))
}
