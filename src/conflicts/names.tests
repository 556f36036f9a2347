import ./helpers { name }

fn key(written: Str) -> Text? { Name.of(written)?.key }

test key {
  "Acme Limited"                   => "acme ltd"
  "  ACME   Ltd. "                 => "acme ltd"
  "The Acme Company Limited"       => "acme co ltd"
  "Acme Public Limited Company"    => "acme plc"
  "Acme P.L.C."                    => "acme plc"
  "Unlimited Acme"                 => "unlimited acme"
  "Marsh&Vale"                     => "marsh and vale"
  "Siobhán O’Neill-Straße"         => "siobhan oneill strasse"
  "Siobha\u{301}n O'Neill Strasse" => "siobhan oneill strasse"
  "Ac\u{200b}me™\u{a0}Ltd"         => "acme ltd"
  "ＡＣＭＥ 24"                    => "acme 24"
  "王小明"                         => "王小明"
  "हिन्दी"                          => "हिन्दी"
  "The"                            => "the"
  ""                               => none
  " ?? - "                         => none
}

test "a name keeps its spelling, and spaces around it don't count" (written: Text) {
  if Name.of(written) is some(name) {
    expect name.written == written and not name.key.is_empty()
    expect key(" {written}\t") == name.key
  }
}

fn resemble(a: Str, b: Str) -> Bool { name(a).resembles(name(b)) }

test resemble {
  // A name is still compared as it's written.
  "Acme (Shipping) Ltd", "ASL"                                  => true
  "R (Miller)", "Gina Miller R"                                 => true
  "(Acme)", "Acme Shipping Ltd"                                 => true
  // Nothing, or only R, is no reading.
  "(Miller)", "[Okafor]"                                        => false
  "t/a Bolt Freight", "t/a Vale Bakery"                         => false
  "R. [Miller]", "R Okafor"                                     => false
  "R t/a Bolt Freight", "R (Okafor)"                            => false
  "R (Miller) t/a Bolt Freight", "Bolt Freight Logistics Ltd"   => true
  // A note ends at its own bracket, and is no reading by itself.
  "Acme (x (y) z) Shipping", "Acme Bakery"                      => false
  "Acme (a] b) Shipping", "Acme Shipping Europe"                => true
  "Acme) Shipping (UK)", "Acme Shipping Europe"                 => true
  "Acme Shipping (Jersey)", "Jersey Dairy"                      => false
  "Acme(Jersey)Shipping", "Shipping by Acme"                    => true
  // Only whole words begin a trading name.
  "Acme Trading Associates", "Acme Bakery"                      => false
  "Acme Daytrading AS", "Acme Bakery"                           => false
  "Smart/A Bolt", "Bolt Freight"                                => false
  "Acme T/Agile", "Acme Bakery"                                 => false
  "Peter Marsh,t/a:Bolt", "Bolt Freight"                        => true
  "Peter Marsh t/a (Bolt)", "Bolt Freight"                      => true
  "Peter Marsh t/a Bolt t/a Vale", "Bolt Freight"               => true
  // A "t/a" in brackets is read both ways.
  "Peter Marsh (t/a Bolt), First Defendant", "Peter John Marsh" => true
  "Peter Marsh (t/a Bolt), First Defendant", "Bolt Freight"     => true
}
