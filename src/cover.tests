fn cover(options: [List<Int>]) -> List<Int> {
  few_tapes(options.map(tapes => tapes.map(tape => TapeId(tape)))).map(id => Int(id)).sorted()
}

test "a tape that has to be loaded anyway is used for all that it holds" {
  expect cover([[1, 0], [0], [2, 0]]) == [0]
  expect cover([]).is_empty()
}

test "the fullest tape is left out when two others hold everything" {
  expect cover([[0, 1, 3], [0, 1, 4], [0, 2, 5], [0, 2, 6], [1, 7], [2, 8]]) == [1, 2]
}

const tape_count = 10
type SomeTape = Int where 0 <= it < tape_count

// Tries every set of tapes.
fn fewest(options: [List<Int>]) -> Int {
  var best = tape_count
  for bits in 0..1 << tape_count {
    if options.all(tapes => tapes.any(tape => (bits >> tape) & 1 == 1)) {
      best = min(best, u64(bits).count_ones())
    }
  }

  best
}

test "among ten tapes, the fewest are found" (files: List<(SomeTape, SomeTape, SomeTape?)>) {
  options = files.map(((a, b, c)) => Set<Int>.of([a, b, c else a]).keys())
  found = cover(options)
  expect options.all(tapes => tapes.any(tape => found.has(tape)))
  expect found.size == fewest(options)
}

test "of a long chain of overlapping tapes, every other one is chosen" {
  options = List.filled_by(100, i => List<Int>() + [i * 37 % 100, i * 37 % 100 + 1])
  expect cover(options) == List.filled_by(50, i => 2 * i + 1)
}
