import ./fixtures { restore_of, stored }

// What `tightened` makes of these priorities for the tapes A, B and C. The urgent file u is on A
// and B, v is on A, and the less urgent x is on B and C. C has a damaged copy of v too.
fn tighter(priorities: [Priority]) -> Text {
  wanted = restore_of(
    [("ann", 1, "u v"), ("bo", 2, "x")],
    [
      stored("u", "A", 0),
      stored("v", "A", 10),
      stored("u", "B", 0),
      stored("x", "B", 10),
      stored("x", "C", 0),
      stored("v", "C", 10, :damaged),
    ],
  )

  var proposed = Needs()
  for tape, priority in priorities { proposed[TapeId(tape)] = priority }
  tightened(wanted, proposed)
    .map((tape, priority) => "{wanted.tapes[tape]}{priority}")
    .sorted()
    .join(" ")
}

test "tapes that are each needed at their priority are left alone" {
  expect tighter([1, 2]) == "A1 B2"
}

test "a tape is put off until a priority can't do without it" { expect tighter([1, 1]) == "A1 B2" }

test "of two tapes that could each be spared, only one is dropped" {
  expect tighter([1, each(1, 2), each(1, 2)]) == "A1 C2"
}
