import ./chambers { Chambers, Records }
import ./helpers { barrister, instruction, matter }
import ./records { Matter }

fn told(asha: records.Barrister, matters: [Matter]) -> Text {
  supplied = Records { barristers: [asha, barrister("Ben Cole")], matters: copy matters }
  report(screening.screen(Chambers.new(supplied), instruction("Quill", "Acme Ltd")))
}

const barred_and_barrier = """
  Asha Rao: barred
    This barrister is unable to act. We can't give the reason.
  Ben Cole: needs a barrier
    This barrister can act once an information barrier is in place.

  """

test "the report is the same whatever the other matter is called" (reference: Text, title: Text) {
  secret = Matter { ..matter(reference, ["Asha Rao"], [("Acme Ltd", :client)]), name: title }
  expect told(barrister("Asha Rao"), [secret]) == barred_and_barrier
}

test "a connection can't be told from a matter" {
  expect told(barrister("Asha Rao", [("Acme Ltd", :office)]), []) == barred_and_barrier
}

test "a barrister who is a party to another matter is listed like any other" {
  own_case = matter("M-1", ["Asha Rao"], [("Acme Ltd", :client), ("Ben Cole", :opponent)])
  expect told(barrister("Asha Rao"), [own_case]) == """
    Asha Rao: barred
      This barrister is unable to act. We can't give the reason.
    Ben Cole: needs review
      Our conflicts officer must look further before we can answer.

    """
}
