import ./helpers { name }

fn key(written: Str) -> Text? { Name.of(written)?.key }

test key {
  "Acme Limited"                   => "acme ltd"
  "  ACME   Ltd. "                 => "acme ltd"
  "The Acme Company Limited"       => "acme co ltd"
  "Acme Public Limited Company"    => "acme plc"
  "Acme P.L.C."                    => "acme plc"
  "Unlimited Acme"                 => "unlimited acme"
  "Marsh&Vale"                     => "marsh and vale"
  "Siobhán O’Neill-Straße"         => "siobhan oneill strasse"
  "Siobha\u{301}n O'Neill Strasse" => "siobhan oneill strasse"
  "Ac\u{200b}me™\u{a0}Ltd"         => "acme ltd"
  "ＡＣＭＥ 24"                    => "acme 24"
  "王小明"                         => "王小明"
  "हिन्दी"                          => "हिन्दी"
  "The"                            => "the"
  ""                               => none
  " ?? - "                         => none
}

test "a name keeps its spelling, and spaces around it don't count" (written: Text) {
  if Name.of(written) is some(name) {
    expect name.written == written and not name.key.is_empty()
    expect key(" {written}\t") == name.key
  }
}

fn resemble(a: Str, b: Str) -> Bool { name(a).resembles(name(b)) }

test resemble {
  // A name is still compared as it's written.
  "Acme (Shipping) Ltd", "ASL"                                  => true
  "R (Miller)", "Gina Miller R"                                 => true
  "(Acme)", "Acme Shipping Ltd"                                 => true
  // Nothing, or only R, is no reading.
  "(Miller)", "[Okafor]"                                        => false
  "t/a Bolt Freight", "t/a Vale Bakery"                         => false
  "R. [Miller]", "R Okafor"                                     => false
  "R t/a Bolt Freight", "R (Okafor)"                            => false
  "R (Miller) t/a Bolt Freight", "Bolt Freight Logistics Ltd"   => true
  // A note ends at its own bracket, and is no reading by itself.
  "Acme (x (y) z) Shipping", "Acme Bakery"                      => false
  "Acme (a] b) Shipping", "Acme Shipping Europe"                => true
  "Acme) Shipping (UK)", "Acme Shipping Europe"                 => true
  "Acme Shipping (Jersey)", "Jersey Dairy"                      => false
  "Acme(Jersey)Shipping", "Shipping by Acme"                    => true
  // Only whole words begin a trading name.
  "Acme Trading Associates", "Acme Bakery"                      => false
  "Acme Daytrading AS", "Acme Bakery"                           => false
  "Smart/A Bolt", "Bolt Freight"                                => false
  "Acme T/Agile", "Acme Bakery"                                 => false
  "Peter Marsh,t/a:Bolt", "Bolt Freight"                        => true
  "Peter Marsh t/a (Bolt)", "Bolt Freight"                      => true
  "Peter Marsh t/a Bolt t/a Vale", "Bolt Freight"               => true
  // A "t/a" in brackets is read both ways.
  "Peter Marsh (t/a Bolt), First Defendant", "Peter John Marsh" => true
  "Peter Marsh (t/a Bolt), First Defendant", "Bolt Freight"     => true
}

test "honours count only at the end, and titles only at the start" {
  expect resemble("Jane Okafor OBE and others", "Jane Mary Okafor")
  expect resemble("Captain and Mrs Okafor", "John Okafor")
  expect resemble("Captain John Okafor (of Acme Ltd)", "Major John Okafor (of Vale Ltd)")
  expect not resemble("MP Okafor", "Jane Okafor")
  expect not resemble("John Major", "John Okafor")
  expect not resemble("Major Group", "Judge Group")
  expect not resemble("Acme Ltd MP", "Acme Bakery Ltd")
  expect not resemble("Major Foods S.p.A.", "Harcourt Foods S.p.A.")
}

test "a word that's set aside in one reading still counts in another" {
  expect resemble("PC World", "PCWorld")
  expect resemble("Major Tom", "Mr Major")
  expect resemble("Okafor JP", "JP")
  expect resemble("S.A. Okafor", "SAO")
}

test "only a whole legal form, written with dots, is one" {
  expect resemble("Acme Shipping S.à r.l.", "Acme Shipping Europe")
  expect resemble("Acme Shipping G.m.b.H.&Co.", "Acme Shipping Europe")
  expect not resemble("A G Smith", "John Smith")
  expect not resemble("Acme U.S.A.", "Acme Utilities Europe")
  expect key("Acme Shipping B.V.") != key("Acme Shipping BV")
}
