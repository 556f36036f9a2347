// Helpers that the library's tests share.
import time
import ./names { Name }
import ./register { Family, Renaming }

pub fn name(written: Str) -> Name { Name.of(written) else panic("a test's name has a letter") }

pub fn renaming(now: Str, formerly: [Str]) -> Renaming {
  Renaming { name: name(now), formerly: formerly.map(written => name(written)) }
}

pub fn family(parent: Str, subsidiaries: [Str]) -> Family {
  Family { parent: name(parent), subsidiaries: subsidiaries.map(written => name(written)) }
}

pub fn date(text: Str) -> time.Date { time.Date.read(text) else panic("a test's date is valid") }
