fn key(written: Str) -> Text? { Name.of(written)?.key }

test key {
  "Acme Limited"                   => "acme ltd"
  "  ACME   Ltd. "                 => "acme ltd"
  "The Acme Company Limited"       => "acme co ltd"
  "Acme Public Limited Company"    => "acme plc"
  "Acme P.L.C."                    => "acme plc"
  "Unlimited Acme"                 => "unlimited acme"
  "Marsh&Vale"                     => "marsh and vale"
  "Siobhán O’Neill-Straße"         => "siobhan oneill strasse"
  "Siobha\u{301}n O'Neill Strasse" => "siobhan oneill strasse"
  "Ac\u{200b}me™\u{a0}Ltd"         => "acme ltd"
  "ＡＣＭＥ 24"                    => "acme 24"
  "王小明"                         => "王小明"
  "हिन्दी"                          => "हिन्दी"
  "The"                            => "the"
  ""                               => none
  " ?? - "                         => none
}

test "a name keeps its spelling, and spaces around it don't count" (written: Text) {
  if Name.of(written) is some(name) {
    expect name.written == written and not name.key.is_empty()
    expect key(" {written}\t") == name.key
  }
}
