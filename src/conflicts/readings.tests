// Whatever a clerk copies beside two names, it mustn't hide that they match.
import random
import unicode
import ./helpers { draw_honour, name, pick, second_name_marks }

// Each pair matches in a different way.
const alike: List<(Text, Text)> = [
  ("Acme Shipping Ltd", "ACME SHIPPING LIMITED"),
  ("Acme Shipping Ltd", "Acme Shiping Ltd"),
  ("Acme Shipping BV", "Acme Shipping Europe Ltd"),
  ("North Gate Homes", "Northgate Homes"),
  ("Jane Okafor", "Jane Mary Okafor"),
  ("Okafor, J.", "Dr Jane Okafor KC"),
  ("Kathryn MacDonald", "Catherine McDonald"),
  ("Bill Lord", "William Lord"),
  ("BBC", "British Broadcasting Corporation"),
  ("J. P. Aka", "Peter Aka"),
  ("X", "X"),
  ("王 小明", "王小明"),
]

const remarks: List<Text> = [
  "in receivership",
  "First Defendant",
  "a company incorporated in Jersey",
  "No. 2",
  "",
  "Émile",
  "formerly Orbit (Europe) Ltd",
  "see [2019] EWHC 12",
  "t/a Bolt Freight",
  "a director of Vale plc",
]

fn draw_mark(edit rng: random.Rng) -> Text {
  mark = pick(edit rng, second_name_marks)
  pick(edit rng, [mark, mark.upper_ascii(), mark.replace(" ", "\u{a0} ")])
}

// Puts up to two notes in brackets among the words, and perhaps a note that runs to the end.
fn with_notes(edit rng: random.Rng, written: Str) -> Text {
  var words = written.words().map(word => Text(word))
  for _ in 0..rng.below(3) {
    (open, close) = pick(edit rng, [("(", ")"), ("[", "]"), ("（", "）")])
    words.insert(rng.below(words.size + 1), "{open}{pick(edit rng, remarks)}{close}")
  }

  if rng.below(2) == 0 {
    start = pick(edit rng, ["(", "[", "t/a ", "T/A ", "trading as ", "- TRADING\u{a0} As: "])
    words.push("{start}{pick(edit rng, remarks)}")
  }

  words.join(" ")
}

fn expect_match(a: Str, b: Str) {
  missed = [(a, b), (b, a)].filter(((one, other)) => not name(one).resembles(name(other)))
  expect missed == []
}

test "names that match still do with notes on either or both" (seed: u64) {
  var rng = random.new(seed)
  for (a, b) in alike {
    expect_match(with_notes(edit rng, a), with_notes(edit rng, b))
  }
}

fn without_brackets(text: Str) -> Text {
  unicode.split_where(unicode.nfkc(text), c => c is '(' | ')' | '[' | ']').join("")
}

test "a note can say anything" (first: Text, second: Text) {
  for (a, b) in alike {
    expect_match("{a} t/a {first}", "{b} trading as {second}")
    expect_match("{a} ({without_brackets(first)}", "[{without_brackets(second)}] {b}")
  }
}

test "a trading name matches what it would alone, whoever uses it" (seed: u64) {
  var rng = random.new(seed)
  for (a, b) in alike {
    trader = with_notes(edit rng, "Peter Marsh")
    trading_name = with_notes(edit rng, a)
    expect_match("{trader} t/a {trading_name}", with_notes(edit rng, b))
    expect_match("Peter Marsh (trading as {a}) and partners", with_notes(edit rng, b))
  }
}

test "both of a party's names match what they would alone, whatever joins them" (seed: u64) {
  var rng = random.new(seed)
  for (a, b) in alike {
    mark = draw_mark(edit rng)
    for written in [
      "{a} {mark} Peter Marsh",
      "{a} ({mark} Peter Marsh)",
      "Peter Marsh, {mark} {with_notes(edit rng, a)}",
      "Peter Marsh [{mark} {a}] and partners",
      "Peter Marsh {draw_mark(edit rng)} Vale Bakery {mark} {a}",
    ] {
      expect_match(written, b)
    }
  }
}

test "a mark joins no strangers, and isn't one inside a word or at the end" {
  mark = each(second_name_marks)
  for (a, b) in [
    ("Zenith Ltd ({mark} Harcourt Ltd)", "Orbit plc ({mark} Vale Bakery Ltd)"),
    ("Zenith Ltd (Jersey, {mark} Harcourt Ltd)", "Jersey Dairy"),
    ("Kestrel Os{mark} Marine Ltd", "Baltic Marine Ltd"),
    ("Kestrel {mark.trim_suffix(".").replace(" ", "x ")}ne Marine Ltd", "Kestrel Freight Ltd"),
  ] {
    expect (a, name(a).resembles(name(b))) == (a, false)
  }

  expect name("John {mark}.").resembles(name("John Whitlock")) == (mark is "t/a" | "trading as")
}

test "what R's first bracket holds matches what it would alone" (seed: u64) {
  var rng = random.new(seed)
  for (a, b) in alike {
    (open, close) = pick(edit rng, [("R (", ")"), ("r.[", "]"), (" R（", "）")])
    applicant = pick(edit rng, [a, "{a} (a child)", "{a} {draw_mark(edit rng)} Vale Bakery"])
    after = pick(edit rng, ["", close, "{close} (No 2)", "{close} v Orbit plc"])
    expect_match("{open}{applicant}{after}", b)
  }
}

// These lists are README.md's, and not the code's. The titles include some older ones.
const titles = "Captain Major Colonel Sergeant Inspector PC DC Councillor Cllr. Judge Dr Sir Lord"
const legal_forms = "Ltd plc LLP LLC LP CIC Inc Corp Co GmbH AG SA SARL SpA BV NV Pty Pte"

// Some of these have a title for a surname, or initials that spell an honour or a legal form.
const people: List<(Text, Text)> = [
  ("Jane Okafor", "Jane Mary Okafor"),
  ("J. Okafor", "Okafor, Jane"),
  ("Bill Hussain", "William Hussein"),
  ("John Major", "John Roy Major"),
  ("Mr Judge", "Peter Judge"),
  ("Mr Lord", "Peter Lord"),
  ("JP Morgan", "John Morgan"),
  ("S.A. Okafor", "Sarah Okafor"),
]

// Adds one or two honours, and up to two titles.
fn with_honours(edit rng: random.Rng, written: Str) -> Text {
  var text = Text(written)
  for _ in 0..rng.below(3) { text = "{pick(edit rng, titles.words().list())} {text}" }
  for _ in 0..=rng.below(2) { text.add(", {draw_honour(edit rng)}") }
  text
}

test "people who match still do with titles, honours and notes" (seed: u64) {
  var rng = random.new(seed)
  for (a, b) in people {
    first = with_honours(edit rng, a)
    second = with_honours(edit rng, b)
    expect_match(first, b)
    expect_match(with_notes(edit rng, first), with_notes(edit rng, second))
  }
}

test "each title is set aside, but not from a company's name" {
  title = each(titles.words().list().first_items(10))
  expect_match("{title} Jane Okafor", "Jane Mary Okafor")

  // No title begins with one of these dotted letters, which as written could be its initial.
  form = each("Ltd", "Limited", "B.V.", "N.V. (in liquidation)")
  expect not name("{title} Foods {form}").resembles(name("Harcourt Foods {form}"))
}

test "each legal form is known with dots, wherever it's known without" {
  letters = each(legal_forms.words().list()).chars.map(c => "{c}")
  form = letters.join(each(".", ". ")) + each(".", "")
  expect_match("Acme Shipping {form}", "Acme Shipping Europe Ltd")
  expect_match("{form} Acme Shipping", "Acme Shipping Europe Ltd")
  expect_match("Peter Marsh t/a Acme Shipping {form} (in liquidation)", "Acme Shipping Europe")
  expect not name("Acme Shipping {form}").resembles(name("Vale Bakery {form}"))
}

fn draw_form_or_honour(edit rng: random.Rng) -> Text {
  form = pick(edit rng, legal_forms.words().list())
  match rng.below(4) {
    0 => form
    1 => form.chars.map(c => "{c}.").join(pick(edit rng, ["", " "]))
    2 => pick(edit rng, ["Limited", "Company", "Public Limited Company"])
    else => draw_honour(edit rng)
  }
}

test "a second name needs a word that's no legal form or honour" (seed: u64) {
  var rng = random.new(seed)
  for _ in 0..10 {
    ending = List.filled_by(1 + rng.below(2), _ => draw_form_or_honour(edit rng)).join(" ")
    (mark, note) = (draw_mark(edit rng), pick(edit rng, ["", " (in receivership)", " [No. 2"]))

    // No dotted letter is U, W or Z. As written, it could be the initial of one of these words.
    (umber, stranger) = ("Umber {mark} {ending}{note}", "Zenith Wharf {ending}{note}")
    expect [umber].filter(one => name(one).resembles(name(stranger))) == []
    expect_match(umber, "Umber Europe")
    expect_match("Peter Marsh {mark} Zenith {ending}{note}", stranger)
  }
}

test "a legal form is no second name if it's written out twice, or follows a mark's last dot" {
  ending = each("Public Limited Company Public Limited Company", "C. o. r. p.")
  expect not name("Studio a.k.a. {ending}").resembles(name("Zenith Wharf {ending}"))
}

test "a first name may be only a legal form, and a second may have its words in brackets" {
  expect_match("SpA (Jersey) aka Bolt", "SpA [First Defendant]")
  expect_match("Peter Marsh t/a JP (Plumbing) Ltd", "JP Plumbing Services")
  expect_match("Maria Costa (formerly Sá)", "Maria Sá")
}

// Half of these are words that a key rewrites, or that a comparison may set aside.
const word_pool = "Walmart Okafor Jane Mary HSBC Shipping Stores Eon Müller 24seven "
  + "Limited Ltd plc Company Group UK of Dr Major OBE"

fn draw_words(edit rng: random.Rng, count: Int) -> List<Str> {
  rng.sample(word_pool.words().list(), count)
}

// Breaks up some of the words that are in `other` too, each in any number of places.
fn broken_up(edit rng: random.Rng, words: [Str], other: [Str]) -> Text {
  var text = ""
  for word in words {
    gaps = if other.has(word) and rng.below(3) > 0 { ["", "", "", ".", "-", " ", ". "] } else { [] }
    for c in word.chars { text.add("{c}{rng.choice(gaps) else ""}") }
    text.add(" ")
  }

  text
}

test "names that match still do if the words that they share are broken up in one" (seed: u64) {
  var rng = random.new(seed)
  for _ in 0..30 {
    cast = draw_words(edit rng, 5)
    (a, b) = (rng.sample(cast, 1 + rng.below(4)), rng.sample(cast, 1 + rng.below(4)))
    if not name(a.join(" ")).resembles(name(b.join(" "))) { continue }

    broken = broken_up(edit rng, a, b)
    expect_match(broken, b.join(" "))
    expect_match(with_notes(edit rng, broken), with_notes(edit rng, b.join(" ")))
  }
}

// This list is README.md's, and not the code's.
const short_forms: List<(Text, Text)> = [
  ("Brothers", "Bros"),
  ("Department", "Dept"),
  ("Management", "Mgmt"),
  ("Services", "Svcs"),
]

fn shortened(edit rng: random.Rng, written: Str) -> Text {
  var text = Text(written)
  for (long, short) in short_forms {
    text = text.replace(long, pick(edit rng, [long, short, "{short}.", short.upper_ascii()]))
  }

  text
}

test "names that match still do with short forms in either or both" (seed: u64) {
  var rng = random.new(seed)
  near_misses = "Brother Departmnet Managment Service".words().list()
  for _ in 0..30 {
    cast = draw_words(edit rng, 2)
      + rng.sample(short_forms.map(form => form.0[..]), 3)
      + rng.sample(near_misses, 1)
    a = rng.sample(cast, 1 + rng.below(4)).join(" ")
    b = rng.sample(cast, 1 + rng.below(4)).join(" ")
    if not name(a).resembles(name(b)) { continue }

    expect_match(shortened(edit rng, a), with_notes(edit rng, shortened(edit rng, b)))
  }
}
