import ./chambers { Records }
import ./helpers { against, barrister, family, marks, matter, renaming, screen_for }
import ./records { Matter }

fn with_matters(matters: [Matter]) -> Records {
  Records { barristers: [barrister("Asha Rao"), barrister("Ben Cole")], matters: copy matters }
}

fn acme_case(closed: Str = "") -> Matter {
  matter("M-1", ["Asha Rao"], [("Acme Ltd", :client), ("Bolt plc", :opponent)], closed)
}

test "strangers and returning clients are clear" {
  expect marks(screen_for(with_matters([]), "Quill", "Vale")) == [:clear, :clear]
  expect marks(screen_for(with_matters([acme_case()]), "Quill", "Vale")) == [:clear, :clear]
  expect marks(screen_for(with_matters([acme_case()]), "Acme Ltd", "Bolt plc")) == [:clear, :clear]
}

test "one's own client is a bar, and a colleague's needs a barrier" {
  expect marks(screen_for(with_matters([acme_case()]), "Quill", "ACME LIMITED"))
    == [:barred, :needs_barrier]
  expect marks(screen_for(with_matters([acme_case("2015-01-01")]), "Quill", "Acme Ltd"))
    == [:needs_review, :clear]
}

test "a leader and a junior are both barred" {
  led = matter("M-1", ["Asha Rao", "Ben Cole"], [("Acme Ltd", :client)])
  expect marks(screen_for(with_matters([led]), "Quill", "Acme Ltd")) == [:barred, :barred]
}

test "a middle name, a note or a surname that's also a title tells two barristers apart" {
  var supplied = with_matters([matter("2026/1", ["Asha Rao"], [("Zenith Ltd", :client)])])
  for other in ["Asha Meena Rao KC", "Asha Rao (2019 call)", "Ben Lord", "Ben Judge"] {
    supplied.barristers.push(barrister(other))
  }

  expect marks(against(supplied, "Zenith Ltd"))
    == [Status.barred] + List.filled(5, Status.needs_barrier)
}

test "a matter with an opponent needs a client, however long ago it closed" {
  roles: List<(Str, records.Role)> = [("Zenith Ltd", :opponent), ("Baltic Grain GmbH", :opponent)]
  supplied = with_matters([matter("2026/1", ["Asha Rao"], roles, each("", "2010-06-01"))])
  expect Chambers.new(supplied) fails chambers.Mistake.no_client("2026/1")
}

test "no slip in the role of a matter's only client leaves its barrister free to oppose it" {
  others = records.Role.all.filter(role => role != :client)
  roles: List<(Str, records.Role)> = [
    ("Zenith Ltd", each(others)),
    ("Baltic Grain GmbH", each(others)),
    ("Vale", each(others)),
  ]
  supplied = with_matters([matter("M-1", ["Asha Rao"], roles[..each(1..=3)])])
  found = marks(against(supplied, "Zenith Ltd")) catch _ { return }
  expect found[0] == :needs_review
}

test "an arbitrator's matter has neither a client nor an opponent" {
  arbitration = matter(
    "2026/1",
    ["Asha Rao"],
    [("Zenith Ltd", :interested), ("Baltic Grain GmbH", :interested)],
  )
  expect marks(against(with_matters([arbitration]), "Zenith Ltd")) == [:needs_review, :clear]
}

test "an arbitrator's colleagues are clear to act in the same dispute" {
  sides: List<(Str, records.Role)> = [
    ("Quill Foods Ltd", :interested),
    ("Zenith Marine Ltd", :interested),
  ]
  supplied = Records { ..helpers.with_clara(), matters: [matter("2026/1", ["Asha Rao"], sides)] }
  expect marks(against(supplied)) == [:needs_review, :clear, :clear]
}

test "a barrier against a colleague's matter doesn't lift a bar, in either order" {
  bens = matter("M-2", ["Ben Cole"], [("Vale", :client), ("Quill", :opponent)])
  supplied = with_matters(each([acme_case(), bens], [bens, acme_case()]))
  expect marks(screen_for(supplied, "Quill", "Acme Ltd")) == [:barred, :needs_review]
}

test "a similar name goes to review, however old or harmless the matter" {
  expect marks(screen_for(with_matters([acme_case()]), "Quill", "Acne Ltd"))
    == [:needs_review, :needs_review]
  expect marks(screen_for(with_matters([acme_case("1990-01-01")]), "Acne Ltd", "Vale"))
    == [:needs_review, :clear]
}

test "a former name bars, and a sister company goes to review" {
  supplied = Records {
    ..with_matters([acme_case()]),
    former_names: [renaming("Zenith Ltd", ["Acme Ltd"])],
    families: [family("Orbit plc", ["Zenith Ltd", "Vale Ltd"])],
  }

  expect marks(screen_for(supplied, "Quill", "Zenith Ltd")) == [:barred, :needs_barrier]
  expect marks(screen_for(supplied, "Quill", "Vale Ltd")) == [:needs_review, :needs_barrier]
}

test "a joint venture doesn't link its owners, though it looks like one of them" {
  (client, opponent, expected) =
    each(("Orbit plc", "Acme Ltd", Status.clear), ("Acme Ltd", "Orbit plc", Status.needs_review))

  supplied = Records {
    ..with_matters([matter("M-1", ["Asha Rao"], [(client, :client)])]),
    families: [
      family("Acme Ltd", ["Acme Shipping Ltd"]),
      family("Orbit plc", ["Acme Shipping Ltd"]),
    ],
  }

  expect marks(screen_for(supplied, "Quill", opponent)) == [expected, expected]
}

test "a client may oppose its own former name or its parent" {
  supplied = Records {
    ..with_matters([acme_case()]),
    former_names: [renaming("Zenith Ltd", ["Acme Ltd"])],
    families: [family("Orbit plc", ["Zenith Ltd"])],
  }

  expect marks(screen_for(supplied, "Zenith Ltd", "Acme Ltd")) == [:barred, :needs_barrier]
  expect marks(screen_for(supplied, "Zenith Ltd", "Orbit plc")) == [:needs_review, :needs_barrier]
}

test "connections and a barrister's own name are screened" {
  asha = barrister("Asha Rao", [("Acme Ltd", :financial), ("Bolt plc", :office), ("Vale", :social)])
  supplied = Records { barristers: [asha, barrister("Ben Cole")], matters: [] }
  expect marks(screen_for(supplied, "Acme Ltd", "Quill")) == [:barred, :clear]
  expect marks(screen_for(supplied, "Quill", "Bolt plc")) == [:barred, :needs_barrier]
  expect marks(screen_for(supplied, "Quill", "Vale")) == [:needs_review, :clear]
  expect marks(screen_for(supplied, "Quill", "Ben Cole")) == [:needs_barrier, :barred]
}

// Screens an instruction against `opponent`, when Asha has an open matter for `client`.
fn opposing(client: Str, opponent: Str) -> Screening {
  supplied = with_matters([matter("M-1", ["Asha Rao"], [(client, :client)])])
  against(supplied, opponent)
}

// Returns Asha's mark and Ben's, which don't depend on which of the names is her client's.
fn marks_for_pair(a: Str, b: Str) -> List<Status> {
  found = marks(opposing(a, b))
  expect marks(opposing(b, a)) == found
  found
}

test "a note beside each name doesn't hide a current client" {
  (a, b) = each(
    ("Acme Shipping Ltd (in receivership)", "Acme Shipping Ltd t/a Bolt Freight"),
    ("Acme Shipping Ltd [First Defendant]", "Acme Shiping Ltd (a company incorporated in Jersey"),
    ("Peter Marsh T/A Bolt Freight", "Bolt Freight Logistics Ltd"),
    ("Peter Marsh Trading As Bolt Freight", "Bolt Freight Logistics Ltd"),
    ("Acme Shipping (UK) Ltd", "Acme Shipping (Europe) Ltd"),
  )

  expect marks_for_pair(a, b) == [:needs_review, :needs_review]
  for (client, opponent) in [(a, b), (b, a)] {
    expect opposing(client, opponent).matches.map(
      found => (found.link.certainty.name, found.recorded_name[..], found.party.name.written[..])
    ) == [("uncertain", client, opponent)]
  }
}

test "the same name with the same note is still the same party" {
  expect marks_for_pair("Acme Shipping (UK) Ltd", "ACME SHIPPING (UK) LIMITED")
    == [:barred, :needs_barrier]
}

test "a note in common isn't a match, and nor is the Crown" {
  expect marks_for_pair("Acme Shipping Ltd (First Defendant)", "Vale Bakery Ltd (First Defendant)")
    == [:clear, :clear]
  expect marks_for_pair("R (Miller)", "R (Okafor)") == [:clear, :clear]
}

test "the applicant in a case of the Crown's is a possible match" {
  crown_case = each("R (Miller)", "R (oao Miller)", "The King (on the application of Miller)")
  expect marks_for_pair("Gina Miller", crown_case) == [:needs_review, :needs_review]
}

test "a second name doesn't hide a current client, and isn't hidden" {
  (a, b) = each(
    ("Zenith Ltd (formerly Harcourt Marine Ltd)", "Harcourt Marine Services Ltd"),
    ("Zenith Ltd formerly known as Harcourt Marine Ltd", "Harcourt Marine Europe Ltd"),
    ("John Smith AKA Jack Carter", "Jack Peter Carter"),
    ("John Smith aka Jack Carter", "John Andrew Smith"),
    ("Peter Marsh t/as Bolt Freight", "Bolt Freight Logistics Ltd"),
    // Even the very same name only goes to review.
    ("John Smith aka Jack Carter", "John Smith"),
    ("Zenith Ltd (formerly Harcourt Marine Ltd)", "Harcourt Marine Ltd"),
    ("R (Miller)", "Miller"),
  )

  expect marks_for_pair(a, b) == [:needs_review, :needs_review]
}

test "the words that begin a second name aren't a match" {
  (a, b) = each(
    ("R (Miller) (No 2)", "R (Okafor) (No 2)"),
    ("R (on the application of Miller)", "R (on the application of Okafor)"),
    ("Zenith Ltd (formerly Harcourt Marine Ltd)", "Orbit plc (formerly Vale Bakery Ltd)"),
    ("John Aka", "John Smith"),
    ("Osaka Marine Ltd", "Baltic Marine Ltd"),
  )

  expect marks_for_pair(a, b) == [:clear, :clear]
}

test "notes don't hide a connection to the opponent's parent" {
  names = ["Orbit Group plc (ordinary shares)", "Orbit Group plc (listed in London)"]
  at = each(0, 1)
  supplied = Records {
    barristers: [barrister("Asha Rao"), barrister("Ben Cole", [(names[at], :financial)])],
    matters: [acme_case()],
    families: [family(names[1 - at], ["Zenith Shipping Ltd"])],
  }

  expect marks(against(supplied, "Zenith Shipping Ltd")) == [:clear, :needs_review]
}

test "an honour, a title or a dotted legal form doesn't hide a current client" {
  (a, b) = each(
    ("Jane Okafor OBE", "Jane Mary Okafor"),
    ("Captain John Okafor", "Major John Okafor"),
    ("Acme Shipping B.V.", "Acme Shipping Europe Ltd"),
  )

  expect marks_for_pair(a, b) == [:needs_review, :needs_review]
}

test "an honour that's written with dots doesn't hide a current client" {
  honoured = each("Jane Okafor K.C.", "Jane Okafor O.B.E.", "Jane Okafor Ph.D.")
  expect marks_for_pair("Jane Mary Okafor", honoured) == [:needs_review, :needs_review]
  expect marks_for_pair("Jane Okafor", honoured) == [:needs_review, :needs_review]
  expect marks_for_pair("Peter Marsh K.C.", honoured) == [:clear, :clear]
}

test "a word that's mistaken for a title or for filler doesn't hide a current client" {
  (a, b) = each(
    ("Baron Holdings Ltd", "Baron Ltd"),
    ("Baron Ltd", "Baron Shipping Ltd"),
    ("Lord, Peter", "P. Lord"),
    ("M. Holding", "Michael Holding"),
    ("Mr Sá", "Pedro Sá"),
    ("The International Group", "The International Group of P&I Clubs"),
  )

  expect marks_for_pair(a, b) == [:needs_review, :needs_review]
}

test "a title that isn't the first word doesn't hide a current client" {
  (a, b) = each(("The Estate of Mr Smith", "John Smith"), ("Smith, Dr John", "John Paul Smith"))
  expect marks_for_pair(a, b) == [:needs_review, :needs_review]
}

test "an honour in common isn't a match, and a company's first word isn't a title" {
  expect marks_for_pair("Jane Okafor OBE", "Peter Marsh OBE") == [:clear, :clear]
  expect marks_for_pair("Major Foods Ltd", "Harcourt Foods Ltd") == [:clear, :clear]
}

test "a trading name in the families isn't lost when the trader is named without it" {
  (client, opponent) = each(("Vale Bakery", "Bolt Ltd"), ("Bolt Ltd", "Vale Bakery"))
  supplied = Records {
    ..with_matters([matter("M-1", ["Asha Rao"], [(client, :client)])]),
    families: [family("Orbit plc", ["Bolt Ltd t/a Vale Bakery"])],
  }

  expect marks(screen_for(supplied, "Quill", opponent)) == [:needs_review, :needs_review]
}

test "two similar names with a tie between don't hide a client, from either end" {
  (client, opponent) = each(("Orbit plc", "Zenith"), ("Zenith", "Orbit plc"))
  supplied = Records {
    ..with_matters([matter("M-1", ["Asha Rao"], [(client, :client)])]),
    former_names: [renaming("Zenith Ltd", ["Harcourt Ltd"])],
    families: [family("Orbit plc", ["Harcourt plc"])],
  }

  expect marks(screen_for(supplied, "Quill", opponent)) == [:needs_review, :needs_review]
}

test "a legal form after AKA isn't a second name" {
  expect marks_for_pair("Studio AKA Ltd", "Baltic Grain Ltd") == [:clear, :clear]
  expect marks_for_pair("Studio AKA Ltd", "Studio AKA plc") == [:needs_review, :needs_review]
}

test "a dot, hyphen or space inside a word doesn't hide a current client" {
  (a, b) = each(
    ("E.ON Energy Ltd", "EON UK plc"),
    ("HSBC Bank plc", "H.S.B.C."),
    ("Walmart Stores Inc", "Wal-Mart"),
    ("JPMorgan Chase Bank", "JP Morgan Chase"),
    ("Maria DeSouza", "Ms De Souza"),
  )

  expect marks_for_pair(a, b) == [:needs_review, :needs_review]
  expect marks_for_pair("Walmart Stores Inc", "Mart Foods Ltd") == [:clear, :clear]
}

test "a dot inside a word doesn't hide a current client's parent" {
  supplied = Records {
    ..with_matters([matter("M-1", ["Asha Rao"], [("Npower Ltd", :client)])]),
    families: [family("E.ON Energy Ltd", ["Npower Ltd"])],
  }

  expect marks(against(supplied, "EON")) == [:needs_review, :needs_review]
}

test "a common short form doesn't hide a current client" {
  (a, b) = each(
    ("Smith Bros Ltd", "Smith Brothers Ltd"),
    ("Dept for Transport", "Department for Transport"),
    ("Acme Mgmt. Ltd", "Acme Management Europe Ltd"),
    ("Acme Svcs Ltd", "Acme Services Ltd"),
  )

  expect marks_for_pair(a, b) == [:needs_review, :needs_review]
  expect marks_for_pair("Smith Bros Ltd", "Okafor Brothers Ltd") == [:clear, :clear]
}

fn for_bright_sparks() -> Records {
  with_matters([matter("M-1", ["Asha Rao"], [("Bright Sparks", :client)])])
}

test "a recorded name's second names are all linked" {
  (subsidiary, opponent) = each(
    ("Acme Ltd t/a Bright Sparks", "Acme Ltd"),
    ("Acme Ltd t/a Bright Sparks", "Acme"),
    ("Acme Ltd t/a Bright Sparks", "Acme Ltd in liquidation"),
    ("Acme Ltd (formerly Harcourt Ltd) t/a Bright Sparks", "Harcourt Ltd"),
  )

  supplied = Records { ..for_bright_sparks(), families: [family("Orbit plc", [subsidiary])] }
  expect marks(against(supplied, opponent)) == [:needs_review, :needs_review]
}

test "a recorded second name counts, though its entry has an empty list" {
  var supplied = for_bright_sparks()
  if each(true, false) {
    supplied.former_names = [renaming("Acme Ltd t/a Bright Sparks", [])]
  } else {
    supplied.families = [family("Acme Ltd t/a Bright Sparks", [])]
  }

  expect marks(against(supplied, "Acme Ltd")) == [:needs_review, :needs_review]
  expect marks(against(supplied, "Vale Bakery Ltd")) == [:clear, :clear]
}
