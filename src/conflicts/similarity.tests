import random
import ./helpers { name, pick }
import ./vocabulary { honours, ranks, titles }

fn similar(a: Str, b: Str) -> Bool {
  answer = name(a).resembles(name(b))
  expect name(b).resembles(name(a)) == answer
  answer
}

test "typos, spacing and spellings that sound alike" {
  expect similar("Harcourt Marine Ltd", "Harcort Marine Ltd")
  expect similar("Amy Lee", "Amy Lea")
  expect similar("North Gate Homes", "Northgate Homes")
  expect similar("AcmeLimited", "Acme Ltd")
  expect similar("B.B.C.", "BBC")
  expect similar("Kathryn MacDonald", "Catherine McDonald")
  expect similar("Mohamed Hussain", "Muhammad Hussein")
  expect similar("王 小明", "王小明")
  expect similar("\u{410}cme", "Acme")  // The first letter is Cyrillic.
}

test "legal forms, titles and added words" {
  expect similar("Acme Ltd", "Acme plc")
  expect similar("Acme Holdings Ltd", "Acme Shipping Ltd")
  expect similar("International Group Ltd", "International Group plc")
  expect similar("Dr Asha Rao", "Asha Rao KC")
  expect similar("Mr Lord", "Peter Lord")
  expect similar("Jane Smith", "Jane Smith-Okafor")
  expect similar("John Smith (deceased)", "The Estate of John Smith")
  expect similar("Camden Council", "London Borough of Camden")
  expect similar("X", "X (a child)")
}

test "word order, initials, short forms and acronyms" {
  expect similar("Smith, John", "John Smith")
  expect similar("J. Smith", "John Smith")
  expect similar("JR Hartley", "John Hartley")
  expect similar("J Paul Smith", "John P Smith")
  expect similar("Chris Okafor", "Christopher Okafor")
  expect similar("Bill Okafor", "William Okafor")
  expect similar("BBC", "British Broadcasting Corporation")
  expect similar("HMRC", "HM Revenue & Customs")
  expect similar("MoD", "Ministry of Defence")
  expect similar("BP", "British Petroleum plc")
}

test "initials and acronyms have the limits that README.md gives" {
  expect not similar("AJP Taylor", "Alan Taylor")
  expect similar("BP plc", "British Petroleum plc")
  expect not similar("BP plc", "British Petroleum")
}

test "one word in common isn't enough" {
  expect not similar("John Smith", "Jane Smith")
  expect not similar("John Smith", "John Okafor")
  expect not similar("S Smith", "John Smith")
  expect not similar("J Smith", "J S Brown")
  expect not similar("Acme Holdings Ltd", "Bolt Holdings Ltd")
  expect not similar("Acme Shipping Ltd", "Bolt Shipping Ltd")
  expect not similar("London Borough of Camden", "London Borough of Hackney")
  expect not similar("BP", "Brian Potter")
}

test "a word can't stand for two" {
  expect not similar("William Williams", "Jane Williams")
  expect not similar("Gopemudo Boperupi Holdings plc", "Wyvex Gopemupi Ltd")
  expect similar("William Williams", "W Williams")
}

test "no single typo hides a name" {
  written = each("Amy Lee", "ABC Limited", "Dr Li Wu", "Marsh and Vale LLP", "The Bolt Company")
  for at in 0..written.size {
    (before, rest) = (written[..at], written[at..])
    expect similar(written, "{before}x{rest}")
    expect similar(written, "{before}x{rest[1..]}")
    expect similar(written, "{before}{rest[1..]}")
    if rest.size >= 2 {
      expect similar(written, "{before}{rest[1..2]}{rest[..1]}{rest[2..]}")
    }
  }
}

test "any name resembles itself, and the order never matters" (a: Text, b: Text) {
  expect similar("x{a}", "x{a}")
  _ = similar("{a} x", "x {b}")
}

// Each word that a comparison may drop.
fn dropped_words() -> List<Text> {
  [titles, ranks, honours, connectives, legal_forms, common_words].flat_map(words => words.keys())
}

test "adding words to a name never hides it, whatever its own words are" (seed: u64) {
  var rng = random.new(seed)
  pool = dropped_words() + List.filled(10, Text("Okafor")) + ["J", "Jane", "Shipping"]
  var missed = List<(Text, Text)>()
  for _ in 0..50 {
    var words = List.filled_by(1 + rng.below(3), _ => pick(edit rng, pool))
    short = words.join(" ")
    for _ in 0..=rng.below(3) {
      words.insert(rng.below(words.size + 1), pick(edit rng, pool + ["Kestrel"]))
    }

    long = words.join(" ")
    if not similar(short, long) { missed.push((short, long)) }
  }

  // A leading "The" is no part of a name, so "The" alone isn't like "The Acme Company".
  expect missed.filter(((short, _)) => name(short).key != "the") == []
}

// Each pair is one party, and each # is a surname.
const ways_to_write: List<(Text, Text)> = [
  ("P. #", "Peter #"),
  ("Mr #", "Peter #"),
  ("#, Peter", "P #"),
  ("#, Chris", "Christopher #"),
  ("#, Dr Peter", "Peter John #"),
  ("The Estate of Mr #", "Peter # KC"),
  ("Mr # deceased", "#, Peter"),
  ("# plc", "# Shipping Ltd"),
  ("# Group Ltd", "# Shipping Ltd"),
]

test "a surname is matched in the same ways, though it's also a title or a common word" {
  surname = each(words_of("Okafor Baron Borough Council Dame Doctor Holding Hon Lady Lord Sá"))
  (a, b) = each(ways_to_write)
  expect similar(a.replace("#", surname), b.replace("#", surname))
  expect not similar("Peter {surname}", "Jane {surname}")
  expect not similar("Samsung {surname}", "Santander {surname}")
}

test "a name that's all filler keeps its likenesses, and gains no strangers" {
  expect similar("AG Ltd", "AG plc")
  expect similar("International Group plc", "International Shipping Group Ltd")
  expect not similar("International Group Ltd", "Acme International Ltd")
  expect not similar("The", "The Acme Company")
}
