import random
import ./helpers { family, name, pick, renaming, second_name_marks }
import ./register { Family, Renaming }

fn link(party: Str, recorded: Str) -> Text {
  book = Register.new(
    [renaming("Zenith Ltd", ["Harcourt Marine Ltd"]), renaming("Okafor Ltd", ["Quill Ltd"])],
    [family("Bolt Ltd", ["Zenith Ltd", "Zenith Tankers Ltd"]), family("Vale plc", ["Quill plc"])],
  )

  found = Search.new(book, name(party)).link_to(name(recorded)) else return "none"
  "{found.certainty.name}{found.steps.map(step => ", {step.relation.phrase} {step.to}").join("")}"
}

test "a recorded link is certain" {
  expect link("Stranger Limited", "STRANGER LTD.") == "same_party"
  expect link("Zenith Ltd", "Harcourt Marine Limited")
    == "same_party, was formerly Harcourt Marine Ltd"
  expect link("Harcourt Marine Ltd", "Bolt Ltd")
    == "same_family, was later Zenith Ltd, is a subsidiary of Bolt Ltd"
}

test "a recorded link wins over a likeness" {
  expect link("Zenith Ltd", "Zenith Tankers Ltd")
    == "same_family, is a subsidiary of Bolt Ltd, is a parent of Zenith Tankers Ltd"
}

test "a misspelling at either end, or both, leaves an uncertain link" {
  expect link("Stranger Ltd", "Strangler Ltd") == "uncertain, looks like Strangler Ltd"
  expect link("Zenith Ltd", "Harcort Marine")
    == "uncertain, was formerly Harcourt Marine Ltd, looks like Harcort Marine"
  expect link("Harcort Marine", "Zenith Ltd")
    == "uncertain, looks like Harcourt Marine Ltd, was later Zenith Ltd"
  expect link("Harcort Marine", "Zennith")
    == "uncertain, looks like Harcourt Marine Ltd, was later Zenith Ltd, looks like Zennith"
}

test "the list of families may spell a name differently from the list of former names" {
  expect link("Okafor Ltd", "Vale plc")
    == "uncertain, was formerly Quill Ltd, looks like Quill plc, is a subsidiary of Vale plc"
}

test "a link shows each step, though ties follow its second similar name" {
  route = "uncertain, looks like Okafor Ltd, was formerly Quill Ltd, looks like Quill plc, "
    + "is a subsidiary of Vale plc"
  expect link("Okafor", "Vale plc") == route
  expect link("Okafor", "Vale plc (Jersey)") == "{route}, looks like Vale plc (Jersey)"
}

test "likeness isn't passed along" {
  expect link("Bolt Shipping", "Bolt Bakery") == "none"
  expect link("Zenith Ltd", "Okafor Ltd") == "none"
}

test "a note in the register counts, though the same words were seen first without brackets" {
  spellings = ["Acme Shipping Europe Ltd", "Acme Shipping (Europe) Ltd"]
  first = each(0, 1)
  book = Register.new(
    [renaming(spellings[first], ["Harcourt Ltd"])],
    [family("Orbit plc", [spellings[1 - first]])],
  )

  other = name("Acme Shipping Asia Ltd")
  for written in ["Orbit plc", spellings[0]] {
    expect Search.new(book, name(written)).link_to(other)?.certainty == :uncertain
  }

  expect Search.new(book, other).link_to(name("Orbit plc"))?.certainty == :uncertain
}

test "a note doesn't use up one of a link's two similar names" {
  expect link("Okafor Ltd (in liquidation)", "Vale plc")
    == "uncertain, looks like Okafor Ltd, was formerly Quill Ltd, looks like Quill plc, "
      + "is a subsidiary of Vale plc"
}

// These differ only in punctuation, but have different readings.
const of_one_key: List<Text> = [
  "Acme Shipping T A Bolt B V",
  "Acme Shipping T A Bolt B.V.",
  "Acme Shipping t/a Bolt B V",
  "Acme (Shipping T A) Bolt B V",
  "Acme [Shipping T A Bolt B V",
]

test "whatever resembles any spelling of a registered name is linked to its family" {
  listed = [each(of_one_key), each(of_one_key)]
  book = Register.new([renaming(listed[0], ["Quill Ltd"])], [family("Vale plc", [listed[1]])])
  others = [
    "Acme Bakery",
    "Acme Shipping Europe",
    "Bolt Europe B V",
    "Acme Shipping T A Bolt Europe",
  ]
  for other in others.map(written => name(written)) {
    if not listed.any(written => name(written).resembles(other)) { continue }
    expect Search.new(book, other).link_to(name("Vale plc")) is not none
    for party in ["Vale plc", "Quill Limited", "Vale Ltd", of_one_key[0]] {
      expect Search.new(book, name(party)).link_to(other) is not none
    }
  }
}

test "each spelling's namesakes are followed, whichever spelling is the first to look alike" {
  spellings = ["Kestrel Shipping T A Bolt aka Vale", "Kestrel Shipping t/a Bolt aka Vale"]
  book = Register.new(
    [renaming("Quill Ltd", each(spellings, [spellings[1], spellings[0]]))],
    [family("Orbit plc", ["Kestrel (Shipping)"])],
  )

  search = Search.new(book, name("Vale Bolt Aka Europe"))
  expect search.link_to(name("Orbit plc"))?.certainty == :uncertain
}

test "notes neither pass a likeness along nor unite a joint venture's owners" {
  book = Register.new(
    [renaming("Bolt Ltd t/a Vale Bakery", ["Quill Ltd"])],
    [family("Bolt Ltd (Jersey)", ["Harcourt Ltd"]), family("Orbit plc", ["Harcourt Ltd"])],
  )

  search = Search.new(book, name(each("Bolt Ltd", "Bolt Ltd (in liquidation)")))
  expect search.link_to(name("Harcourt Ltd"))?.certainty == :uncertain
  expect search.link_to(name("Quill Ltd"))?.certainty == :uncertain
  expect search.link_to(name("Orbit plc")) is none
  expect search.link_to(name("Vale Bakery"))?.certainty == :uncertain
  expect Search.new(book, name("Bolt plc")).link_to(name("Vale Bakery"))?.certainty == :uncertain
}

test "a likeness is passed from one of a recorded name's parts only to the others" {
  book = Register.new([], [family("Orbit plc", ["Acme Ltd t/a Bolt"])])
  (near, far) = each(("Acme", "Bolt"), ("Bolt", "Acme"))
  search = Search.new(book, name("{near} Shipping"))
  expect search.link_to(name("{far} Freight"))?.certainty == :uncertain
  expect search.link_to(name("{near} Freight")) is none
}

test "a second name is linked to an entry that differs from it only in brackets" {
  book = Register.new(
    [renaming("Acme Ltd t/a Bolt Leeds", ["Quill Ltd"])],
    [family("Orbit plc", ["Bolt (Leeds)"])],
  )

  (party, recorded) = each(("Orbit", "Quill"), ("Quill", "Orbit"))
  expect Search.new(book, name(party)).link_to(name(recorded))?.certainty == :uncertain
}

test "a link through a second name shows the name that has it" {
  book = Register.new([renaming("Acme Ltd t/a Bolt", [])], [family("Orbit plc", ["Bolt"])])
  found = Search.new(book, name("Acme Ltd")).link_to(name("Orbit plc"))
  expect found.map(one => one.steps.map(step => step.to))
    == ["Acme Ltd t/a Bolt", "Bolt", "Orbit plc"]
}

test "a relative's trading name counts, though only a namesake of the relative has it" {
  book = Register.new(
    [renaming("Bolt Ltd t/a Vale Bakery", ["Quill Ltd"])],
    [family("Bolt Ltd (Jersey)", ["Harcourt Ltd"])],
  )

  (party, recorded) = each(("Harcourt Ltd", "Vale Bakery"), ("Vale Bakery", "Harcourt Ltd"))
  expect Search.new(book, name(party)).link_to(name(recorded))?.certainty == :uncertain
}

test "a note on the way doesn't hide the trading name of a relative who has a namesake" {
  trader = family(each("Vale Ltd", "Vale Ltd (Jersey)"), ["Peter Marsh t/a Acme"])
  (party, listed) = each(
    ("Orbit Ltd", family("Orbit plc", ["Vale Ltd", "Peter Marsh"])),
    ("P. Marsh", family("Peter Marsh", ["Vale Ltd"])),
  )

  search = Search.new(Register.new([], [listed, trader]), name(party))
  expect search.link_to(name("Acme Ltd"))?.certainty == :uncertain
}

// How a company on a chain is written on one side of it, and on the other.
table Spelled  | likenesses: Int {
  the_same     | 0
  with_a_note  | 0
  misspelled   | 1
  as_it_trades | 1
}

// None of these is like another, or begins with a letter that "t/a" could be the initial of.
const stems = "Bolt Vale Quill Zenith Orbit Kestrel Harcourt Marsh Foxglove Juniper Willow Dunmore"

// What a register is made from.
data Ties { renamings: List<Renaming> = [], families: List<Family> = [] }

fn Ties.register(self) -> Register { Register.new(@renamings, @families) }

// Up to four companies, each of which is a former name or the parent of the one before.
data Chain { ends: List<Text> = [], ties: Ties = Ties {}, likenesses: Int = 0 }

fn Chain.draw(edit rng: random.Rng) -> Chain {
  var chain = Chain {}
  for words in stems.words().list().chunks(3).list().first_items(1 + rng.below(4)) {
    (plain, spelled) = ("{words[0]} Ltd", pick(edit rng, Spelled.all))
    mark = pick(edit rng, second_name_marks)
    other: Text = match spelled {
      :the_same => plain
      :with_a_note => pick(edit rng, ["{plain} (Jersey)", "{plain} {mark} {words[2]}"])
      :misspelled => "{words[0]} plc"
      :as_it_trades => {
        chain.ties.renamings.push(renaming("{plain} {mark} {words[1]}", [words[2]]))
        "{words[1]} Ltd"
      }
    }

    (near, far) = pick(edit rng, [(plain, other), (other, plain)])
    chain.likenesses += spelled.likenesses
    if chain.ends.pop() is some(previous) {
      if rng.below(2) == 0 {
        chain.ties.renamings.push(renaming(previous, [near]))
      } else {
        chain.ties.families.push(family(near, [previous]))
      }
    } else {
      chain.ends.push(near)
    }

    chain.ends.push(far)
  }

  chain
}

test "a chain is followed from either end, just when it has at most two similar names" (seed: u64) {
  var rng = random.new(seed)
  for _ in 0..20 {
    chain = Chain.draw(edit rng)
    book = chain.ties.register()
    for ends in [chain.ends, chain.ends.reversed()] {
      is_linked = Search.new(book, name(ends[0])).link_to(name(ends[1])) is not none
      expect (ends, is_linked) == (ends, chain.likenesses <= 2)
    }
  }
}

fn draw_company(edit rng: random.Rng, cast: [Str]) -> Text {
  pick(edit rng, cast)
    + pick(edit rng, ["", " Ltd", " Ltd", " plc", " Ltd (Jersey)", " Marine Ltd"])
}

// The same facts twice: with second names, and with each of those as a former name instead.
data Twins { with_marks: Ties = Ties {}, with_former_names: Ties = Ties {} }

// Returns a name with up to two second names, and its first name alone.
fn Twins.draw_name(edit self, edit rng: random.Rng, cast: [Str]) -> (Text, Text) {
  first = draw_company(edit rng, cast)
  var whole = first
  for _ in 0..rng.below(3) {
    (mark, second) = (pick(edit rng, second_name_marks), draw_company(edit rng, cast))
    whole.add(pick(edit rng, [" {mark} {second}", " ({mark} {second})"]))
    @with_former_names.renamings.push(renaming(first, [second]))
  }

  (whole, first)
}

fn Twins.draw(edit rng: random.Rng, cast: [Str]) -> Twins {
  var twins = Twins {}
  for _ in 0..=rng.below(4) {
    (whole, first) = twins.draw_name(edit rng, cast)
    listed = List.filled_by(rng.below(2), _ => twins.draw_name(edit rng, cast))
    (wholes, firsts) = (listed.map(one => one.0[..]), listed.map(one => one.1[..]))
    if rng.below(2) == 0 {
      twins.with_marks.renamings.push(renaming(whole, wholes))
      twins.with_former_names.renamings.push(renaming(first, firsts))
    } else {
      twins.with_marks.families.push(family(whole, wholes))
      twins.with_former_names.families.push(family(first, firsts))
    }
  }

  twins
}

test "recorded second names link all that former names would, but never for certain" (seed: u64) {
  var rng = random.new(seed)
  cast = rng.sample(stems.words().list(), 4 + rng.below(9))
  Twins { with_marks, with_former_names } = Twins.draw(edit rng, cast)
  (book, plain_book) = (with_marks.register(), with_former_names.register())
  others = List.filled_by(20, _ => name(draw_company(edit rng, cast)))
  for party in others[..8] {
    (search, plain) = (Search.new(book, party), Search.new(plain_book, party))
    linked = others.filter(other => plain.link_to(other) is not none)
    missed = linked.filter(other => search.link_to(other) is none)
    expect missed.map(other => "{party} to {other}") == []
    for other in linked {
      if party.key != other.key and (book.find(party) is none or book.find(other) is none) {
        expect search.link_to(other)?.certainty == :uncertain
      }
    }
  }
}
