import ./chambers { Records }
import ./helpers { barrister, family, instruction, matter, renaming }
import ./records { Matter }

fn with_matters(matters: [Matter]) -> Records {
  Records { barristers: [barrister("Asha Rao"), barrister("Ben Cole")], matters: copy matters }
}

// Returns Asha's status, and then Ben's.
fn statuses(supplied: Records, client: Str, opponent: Str) -> List<Status> {
  screen(Chambers.new(supplied), instruction(client, opponent)).verdicts
    .map(verdict => verdict.status)
}

fn acme_case(closed: Str = "") -> Matter {
  matter("M-1", ["Asha Rao"], [("Acme Ltd", :client), ("Bolt plc", :opponent)], closed)
}

test "strangers and returning clients are clear" {
  expect statuses(with_matters([]), "Quill", "Vale") == [:clear, :clear]
  expect statuses(with_matters([acme_case()]), "Quill", "Vale") == [:clear, :clear]
  expect statuses(with_matters([acme_case()]), "Acme Ltd", "Bolt plc") == [:clear, :clear]
}

test "one's own client is a bar, and a colleague's needs a barrier" {
  expect statuses(with_matters([acme_case()]), "Quill", "ACME LIMITED") == [:barred, :needs_barrier]
  expect statuses(with_matters([acme_case("2015-01-01")]), "Quill", "Acme Ltd")
    == [:needs_review, :clear]
}

test "a leader and a junior are both barred" {
  led = matter("M-1", ["Asha Rao", "Ben Cole"], [("Acme Ltd", :client)])
  expect statuses(with_matters([led]), "Quill", "Acme Ltd") == [:barred, :barred]
}

test "a barrier against a colleague's matter doesn't lift a bar, in either order" {
  bens = matter("M-2", ["Ben Cole"], [("Quill", :opponent)])
  supplied = with_matters(each([acme_case(), bens], [bens, acme_case()]))
  expect statuses(supplied, "Quill", "Acme Ltd") == [:barred, :needs_review]
}

test "a similar name goes to review, however old or harmless the matter" {
  expect statuses(with_matters([acme_case()]), "Quill", "Acne Ltd")
    == [:needs_review, :needs_review]
  expect statuses(with_matters([acme_case("1990-01-01")]), "Acne Ltd", "Vale")
    == [:needs_review, :clear]
}

test "a former name bars, and a sister company goes to review" {
  supplied = Records {
    ..with_matters([acme_case()]),
    former_names: [renaming("Zenith Ltd", ["Acme Ltd"])],
    families: [family("Orbit plc", ["Zenith Ltd", "Vale Ltd"])],
  }

  expect statuses(supplied, "Quill", "Zenith Ltd") == [:barred, :needs_barrier]
  expect statuses(supplied, "Quill", "Vale Ltd") == [:needs_review, :needs_barrier]
}

test "connections and a barrister's own name are screened" {
  asha = barrister("Asha Rao", [("Acme Ltd", :financial), ("Bolt plc", :office), ("Vale", :social)])
  supplied = Records { barristers: [asha, barrister("Ben Cole")], matters: [] }
  expect statuses(supplied, "Acme Ltd", "Quill") == [:barred, :clear]
  expect statuses(supplied, "Quill", "Bolt plc") == [:barred, :needs_barrier]
  expect statuses(supplied, "Quill", "Vale") == [:needs_review, :clear]
  expect statuses(supplied, "Quill", "Ben Cole") == [:needs_barrier, :barred]
}
