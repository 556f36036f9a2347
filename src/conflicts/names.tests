import random
import ./chambers { Chambers, Records }
import ./helpers { date, name, pick, second_name_marks }
import ./matches { Match }
import ./records { Barrister, Connection, Instruction, Matter, Offer, Party, Role, Tie }
import ./register { Family, Renaming }
import ./screening { Screening }

fn key(written: Str) -> Text? { Name.of(written)?.key }

test key {
  "Acme Limited"                   => "acme ltd"
  "  ACME   Ltd. "                 => "acme ltd"
  "The Acme Company Limited"       => "acme co ltd"
  "Acme Public Limited Company"    => "acme plc"
  "Acme P.L.C."                    => "acme plc"
  "Unlimited Acme"                 => "unlimited acme"
  "Marsh&Vale"                     => "marsh and vale"
  "Siobhán O’Neill-Straße"         => "siobhan oneill strasse"
  "Siobha\u{301}n O'Neill Strasse" => "siobhan oneill strasse"
  "Ac\u{200b}me™\u{a0}Ltd"         => "acme ltd"
  "ＡＣＭＥ 24"                    => "acme 24"
  "王小明"                         => "王小明"
  "हिन्दी"                          => "हिन्दी"
  "The"                            => "the"
  ""                               => none
  " ?? - "                         => none
}

test "a name keeps its spelling, and spaces around it don't count" (written: Text) {
  if Name.of(written) is some(name) {
    expect name.written == written and not name.key.is_empty()
    expect key(" {written}\t") == name.key
  }
}

fn resemble(a: Str, b: Str) -> Bool { name(a).resembles(name(b)) }

test resemble {
  // A name is still compared as it's written.
  "Acme (Shipping) Ltd", "ASL"                                  => true
  "R (Miller)", "Gina Miller R"                                 => true
  "(Acme)", "Acme Shipping Ltd"                                 => true
  // Nothing, or only R, is no reading.
  "(Miller)", "[Okafor]"                                        => false
  "t/a Bolt Freight", "t/a Vale Bakery"                         => false
  "R. [Miller]", "R Okafor"                                     => false
  "R t/a Bolt Freight", "R (Okafor)"                            => false
  "R (Miller) t/a Bolt Freight", "Bolt Freight Logistics Ltd"   => true
  // A note ends at its own bracket, and is no reading by itself.
  "Acme (x (y) z) Shipping", "Acme Bakery"                      => false
  "Acme (a] b) Shipping", "Acme Shipping Europe"                => true
  "Acme) Shipping (UK)", "Acme Shipping Europe"                 => true
  "Acme Shipping (Jersey)", "Jersey Dairy"                      => false
  "Acme(Jersey)Shipping", "Shipping by Acme"                    => true
  // Only whole words begin a trading name.
  "Acme Trading Associates", "Acme Bakery"                      => false
  "Acme Daytrading AS", "Acme Bakery"                           => false
  "Smart/A Bolt", "Bolt Freight"                                => false
  "Acme T/Agile", "Acme Bakery"                                 => false
  "Peter Marsh,t/a:Bolt", "Bolt Freight"                        => true
  "Peter Marsh t/a (Bolt)", "Bolt Freight"                      => true
  "Peter Marsh t/a Bolt t/a Vale", "Bolt Freight"               => true
  // A "t/a" in brackets is read both ways.
  "Peter Marsh (t/a Bolt), First Defendant", "Peter John Marsh" => true
  "Peter Marsh (t/a Bolt), First Defendant", "Bolt Freight"     => true
  // The other marks are also read as ordinary words.
  "Peter Marsh t/a Bolt Aka Vale", "BAV"                        => true
  "John Aka Smith (deceased)", "JAS"                            => true
  "Aka Ltd formerly Bolt Ltd", "Aka Marine Europe"              => true
  // The last dot of "a.k.a." isn't needed, and nor is a space after it.
  "Peter Marsh a.k.a Bolt", "Bolt Freight"                      => true
  "Peter Marsh a.k.a.Bolt", "Bolt Freight"                      => true
  // Only R's first bracket is a reading, and it has its own brackets.
  "R (Acme (Shipping) Ltd)", "ASL"                              => true
  "R (Miller) (Jersey)", "Jersey Dairy"                         => false
  "R (Miller (Jersey))", "Jersey Dairy"                         => false
  "R Okafor (Jersey)", "Jersey Dairy"                           => false
}

test "honours count only at the end, and titles only at the start" {
  expect resemble("Jane Okafor OBE and others", "Jane Mary Okafor")
  expect resemble("Captain and Mrs Okafor", "John Okafor")
  expect resemble("Captain John Okafor (of Acme Ltd)", "Major John Okafor (of Vale Ltd)")
  expect not resemble("MP Okafor", "Jane Okafor")
  expect not resemble("John Major", "John Okafor")
  expect not resemble("Major Group", "Judge Group")
  expect not resemble("Acme Ltd MP", "Acme Bakery Ltd")
  expect not resemble("Major Foods S.p.A.", "Harcourt Foods S.p.A.")
}

test "dotted letters are an honour only at the end, and are still initials there" {
  expect resemble("Jane Okafor O.B.E. and others", "Jane Mary Okafor")
  expect resemble("Pedro Sá K.C.", "Pedro Maria Sá")
  expect resemble("Okafor, J.P.", "Mary Okafor")
  expect resemble("Okafor, J.P.", "OJP")
  expect not resemble("K.C. Okafor", "Jane Okafor")
  expect not resemble("Jane K.C. Okafor", "Jane Mary Okafor")
  expect not resemble("Okafor, A.J.P.", "Alan Tom Okafor")
  expect not resemble("Jane Okafor K C", "Jane Mary Okafor")
  expect not resemble("K.C.", "Jane Okafor QC")
}

test "words are run together only to spell a word of the other name exactly" {
  expect resemble("KC", "Jane Okafor KC") and resemble("K.C.", "Jane Okafor KC")
  expect resemble("The Works", "TheWorks Retail Ltd")
  expect resemble("Coop JP Morgan", "Co-op JPMorgan Bank")
  expect resemble("Wal-Mart Stores Europe", "Walmarts Stores (a Walmart subsidiary)")
  expect not resemble("A. Jones", "Thea Mary Jones")
  expect not resemble("Wal-Mart", "Walmark Stores Inc")
  expect not resemble("Wal-Mart Bakery", "Walmart Stores Inc")
}

test "a word that's set aside in one reading still counts in another" {
  expect resemble("PC World", "PCWorld")
  expect resemble("Major Tom", "Mr Major")
  expect resemble("Okafor JP", "JP")
  expect resemble("S.A. Okafor", "SAO")
}

test "only a whole legal form, written with dots, is one" {
  expect resemble("Acme Shipping S.à r.l.", "Acme Shipping Europe")
  expect resemble("Acme Shipping G.m.b.H.&Co.", "Acme Shipping Europe")
  expect not resemble("A G Smith", "John Smith")
  expect not resemble("Acme U.S.A.", "Acme Utilities Europe")
  expect key("Acme Shipping B.V.") != key("Acme Shipping BV")
}

fn spellings(text: Str) -> (Text, Text, Text?) {
  plain = key_of(words_in(text))
  (plain, undotted_key(text, plain), with_honours_joined(text))
}

// `notes_hide_no_likeness` takes this on trust.
test "setting a note aside leaves just the name, whatever they say" (written: Text, said: Text) {
  plain = "x {folded(written)}".words().list().join(" ")
  remark = unicode.split_where(folded(said), c => c is '(' | ')' | '[' | ']').join("")
  marks = second_name_marks.map(mark => mark.trim_suffix("."))
  if plain.has('(') or plain.has('[') or marks.any(mark => plain.contains(mark)) { return }

  expect notes.set_aside(plain).all(reading => spellings(reading) == spellings(plain))
  for noted in [
    "{plain} ({remark})",
    "[{remark}] {plain}",
    "{plain} [{remark}",
    "{plain} t/a {remark}",
    "({remark}) {plain} trading as {remark} ({remark})",
  ] {
    expect notes.may_have_note(noted) and spellings(notes.set_aside(noted)[0]) == spellings(plain)
  }

  for mark in second_name_marks {
    noted = "{plain} {mark} x {remark}"
    expect notes.may_have_note(noted)
      and notes.set_aside(noted).any(reading => spellings(reading) == spellings(plain))
  }
}

// The name as it was compared before it had other readings.
fn only_as_written(written: Str) -> Name {
  plain = name(written).key
  Name {
    written,
    key: plain,
    bare_keys: [plain],
    readings: [Profile.of(plain, folding.with_legal_forms_in_full(plain))],
    has_article: false,
  }
}

// Many of these match only by a word that another reading sets aside, or share a key but not their
// other readings.
const awkward_names: List<Text> = [
  "Acme (Shipping) Ltd",
  "Acme Shipping Ltd",
  "Acme Ltd",
  "ASL",
  "Shipping Ltd",
  "Acme Shipping B.V.",
  "Acme Shipping B V",
  "Bolt Vale Acme Shipping",
  "Peter Marsh t/a Bolt",
  "Peter Marsh aka Bolt",
  "Peter Aka",
  "Acme Ltd (formerly Bolt Freight)",
  "Peter Marsh",
  "Bolt Freight",
  "Trading AS",
  "Major Tom",
  "Mr Major",
  "PC World",
  "PCWorld",
  "Okafor JP",
  "Okafor, J.P.",
  "JP",
  "S.A. Okafor",
  "SAO",
  "R (Miller)",
  "Gina Miller R",
  "(Jersey)",
  "Jersey Dairy",
  "Asha Rao",
  "Judge Asha Rao OBE",
]

fn draw_name(edit rng: random.Rng, cast: [Text], read: fn(Str) -> Name) -> Name {
  read(pick(edit rng, cast) + pick(edit rng, ["", "", "", " (Jersey)", " t/a Bolt", " OBE"]))
}

// The same seed gives the same records and instruction, however their names are read.
fn screen_drawn(seed: u64, read: fn(Str) -> Name) -> Screening {
  var rng = random.new(seed)
  cast = rng.sample(awkward_names, 4 + rng.below(12))
  connection = Connection { name: draw_name(edit rng, cast, read), tie: pick(edit rng, Tie.all) }
  members: List<Name> = [read("Asha Rao KC"), read("Ben Cole")]
  supplied = Records {
    barristers: [
      Barrister { name: members[0] },
      Barrister { name: members[1], connections: [connection] },
    ],
    matters: List.filled_by(6, at => Matter {
      reference: "M-{at}",
      name: "Case {at}",
      barristers: [pick(edit rng, members)],
      parties: [Role.client, pick(edit rng, Role.all[1..])].map(role => {
        Party { name: draw_name(edit rng, cast, read), role }
      }),
    }),
    former_names: List.filled_by(rng.below(4), _ => Renaming {
      name: draw_name(edit rng, cast, read),
      formerly: [draw_name(edit rng, cast, read)],
    }),
    families: List.filled_by(rng.below(4), _ => Family {
      parent: draw_name(edit rng, cast, read),
      subsidiaries: List.filled_by(1 + rng.below(2), _ => draw_name(edit rng, cast, read)),
    }),
  }

  loop {
    parties = Role.all.map(role => Party { name: draw_name(edit rng, cast, read), role })
    offered = Instruction.new(Offer { name: "New", date: date("2027-01-07"), parties }) catch _ {
      continue  // The client was drawn as the opponent too.
    }

    return screening.screen(Chambers.new(supplied), offered)
  }
}

// Each party has its own role, and each record its own source and name, so no two of these are
// equal.
fn summary(found: Match) -> Text {
  "{found.party.role}: {found.recorded_name}, {found.source}, {found.link.certainty}"
}

test "in a whole screening, other readings only add matches, and only uncertain ones" (seed: u64) {
  var rng = random.new(seed)
  for _ in 0..5 {
    drawn = rng.next()
    (before, after) = (screen_drawn(drawn, only_as_written), screen_drawn(drawn, name))
    (was, now) = (before.matches.map(summary), after.matches.map(summary))
    expect was.filter(one => not now.has(one)) == []
    expect now.filter(one => not was.has(one) and not one.ends_with("uncertain")) == []
    for at, verdict in after.verdicts {
      earlier = before.verdicts[at].status
      expect verdict.status == earlier or (verdict.status == :needs_review and earlier != :barred)
    }
  }
}

test "whatever resembles a part of a name resembles the whole" {
  whole = name(each(awkward_names) + " t/a Bolt")
  expect awkward_names.filter(written => {
    other = name(written)
    whole.parts().any(one => one.resembles(other)) and not whole.resembles(other)
  }) == []
}
