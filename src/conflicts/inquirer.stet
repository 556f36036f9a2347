// What the person who offered the instruction may be told.
//
// Nothing here is taken from a matter, and so nothing has to be blanked out. The instruction's own
// parties aren't repeated either, since they may be parties to another matter too.
import printf
import ./policy { Status }
import ./screening { Screening }

// The words are the same whatever the cause, so they don't even say that there is another matter.
pub table explanation(status: Status) -> Str {
  :clear         => "Our check found nothing to prevent this barrister from acting."
  :needs_barrier => "This barrister can act once an information barrier is in place."
  :needs_review  => "Our conflicts officer must look further before we can answer."
  :barred        => "This barrister is unable to act. We can't give the reason."
}

pub fn report(screened: Screening) -> Text {
  screened.verdicts.map(verdict => entry(verdict.barrister.written, verdict.status)).join("")
}

fn entry(barrister: Str, status: Status) -> Text {
  "{printf.replace_control_chars(barrister)}: {status.phrase}\n  {explanation(status)}\n"
}

// Two screenings that give the same barristers the same marks read the same, whatever their
// matters, parties and references are.
pub proof fn only_marks_are_revealed(a: Screening, b: Screening) {
  require a.verdicts.size == b.verdicts.size
  require every at, verdict in a.verdicts {
    verdict.barrister.written == b.verdicts[at].barrister.written
      and verdict.status == b.verdicts[at].status
  }

  claim report(a) == report(b)
}
