// Helpers that the library's tests share.
import ./names { Name }

pub fn name(written: Str) -> Name { Name.of(written) else panic("a test's name has a letter") }
