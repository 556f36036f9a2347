// Takes a test through a whole review. Each sheet goes through JSON, as the officer's would.
import ./chambers { Chambers, Records }
import ./forms { Form }
import ./helpers { answered, date }
import ./officer
import ./policy { Status }
import ./records { Instruction, Offer }
import ./screening { Screening }
import ./sheets { Sheet }
import ./worksheet

// The three files that the officer works with.
pub data Desk { held: Records, offer: Offer, form: Form }

pub fn Desk.new(held: Records, opponent: Str = "Zenith Marine plc") -> Desk {
  parties = helpers.instruction("Quill Foods Ltd", opponent).parties
  offer = Offer { name: "Quill v Zenith", date: date("2027-01-07"), parties }
  screened = screening.screen(Chambers.new(held), Instruction.new(offer))
  Desk { held, offer, form: worksheet.form(screened) }
}

pub fn Desk.reviewed(self) -> Screening {
  screening.review(Chambers.new(@held), Instruction.new(@offer), Sheet.from_json(@form.to_json()))
}

pub fn Desk.marks(self) -> List<Status> { helpers.marks(@reviewed()) }

// Returns the first line of each answer that the officer's report lists as lapsed.
pub fn Desk.lapsed(self) -> List<Text> {
  report = officer.report(@reviewed())
  rest = report.cut_text("\nLapsed answers, with their matches as they stood\n").1 else return []
  rest.lines().filter_map(line => Text(try line.strip_suffix(signed)))
}

pub const signed = " (Jo Hart, 2027-01-08): I checked."

pub fn Desk.answer(edit self, at: Size, word: Str) {
  @form.questions[at] = answered(@form.questions[at], word)
}

// Prints the sheet again. Returns each question's answer, or its words if it's open.
pub fn Desk.reprint(edit self) -> List<Text> {
  @form = worksheet.form(@reviewed())
  @form.questions.map(one => if one.answer.is_empty() { one.question } else { one.answer })
}

pub const all_in_review: List<Status> = [:needs_review, :needs_review, :needs_review]
