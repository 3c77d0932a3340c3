import ./model

test "the sequences of a length are in alphabetical order" {
  length = each(1..=8)
  expect Sequence.all(length).map(sequence => sequence.text()) == model.sequences(length).sorted()
}

test "a sequence reads back from its letters, in either case" (sequence: Sequence) {
  expect Sequence.read("{sequence}") == sequence
  expect Sequence.read("{sequence}".lower_ascii()) == sequence
}

expect Sequence.read("HP") == Sequence { beads: [:sticky, :plain] }
expect Sequence.read("H".repeat(14)) is not none

test "anything else is refused" {
  expect Sequence.read(each("", "HPX", "H P", "HPÞ", "0110", "HHHHHHHHHHHHHHH")) is none
}
