// What the modules' tests share. It isn't in model.tests, which calls none of the program's code.
import ./sequences { Sequence }

pub fn sequence_of(letters: Str) -> Sequence { Sequence.read(letters) else panic("a sequence") }
