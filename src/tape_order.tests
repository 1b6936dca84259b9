import ./fixtures { mb, restore_of, small_library, stored }
import ./intake { CatalogRow }
import ./plan

// Tape A begins with file a, B with b, and so on. On A, C and E, the studio's 900 MB come next. So
// those tapes take over a quarter of an hour, and B, D and F less than a minute.
fn catalog() -> List<CatalogRow> {
  var rows = List<CatalogRow>()
  for file in "a b c d e f".words() { rows.push(stored(file, file.upper_ascii(), 0)) }
  for tape in "A C E".words() {
    rows.push(CatalogRow { ..stored(tape, tape, 10), size: 900 * mb })
  }

  rows
}

// The second at which each of the customers finishes.
fn finishes(drives: Int, customers: [(Str, Int, Str)]) -> List<Int> {
  wanted = restore_of(customers + [("studio", 9, "A C E")], catalog())
  planned = plan.make(small_library(drives), wanted)
  planned.finishes[..customers.size].map(finish => (finish else panic("it's read")) / 1000)
}

test "busy tapes don't take every drive while an urgent customer has quick ones to come" {
  expect finishes(2, [("ann", 1, "a b c d")]) == [120]
}

test "one urgent customer's busy tape doesn't hold up another's quick ones" {
  expect finishes(1, [("ann", 1, "a b"), ("bo", 1, "a d")]) == [169, 169]
  expect finishes(2, [("ann", 1, "a b"), ("bo", 1, "c d")]) == [45, 169]
}

test "a customer of a priority in between has their busy tape last" {
  expect finishes(1, [("ann", 1, "f"), ("bo", 2, "a b")]) == [35, 169]
}
