import random
import ./fixtures { mb, small_library }

fn extents_at(offsets_mb: [Size], size_mb: Size) -> List<Extent> {
  offsets_mb.map(offset => Extent { offset: offset * mb, size: size_mb * mb })
}

test "a route visits each extent once" (places: List<(u16, u8)>, head_mb: u16) {
  extents =
    places.map(((offset, size)) => Extent { offset: Int(offset) * mb, size: Int(size) * mb })
  order = find(small_library(), extents, Int(head_mb) * mb)
  expect order.sorted() == List.filled_by(places.size, i => Size(i))
}

test "files on many wraps are read in one lap, out and back" {
  // They lie 900, 800, 100, 200 and 500 MB from the load point. The second and fourth run back.
  expect find(small_library(), extents_at([900, 1200, 2100, 3800, 4500], 10)) == [2, 4, 0, 1, 3]
}

test "files that were written back to back are streamed" {
  expect find(small_library(), extents_at([1400, 0, 2100, 700], 700)) == [1, 3, 0, 2]
}

test "a route begins near the head" {
  extents = extents_at([100, 1200], 10)
  expect find(small_library(), extents) == [0, 1]
  expect find(small_library(), extents, head: 900 * mb) == [1, 0]
}

fn duration(extents: [Extent]) -> Millis { motion.time_pass(small_library(), extents).duration }

// Tries every order of the extents from `fixed` on.
fn best_duration(edit extents: [Extent], fixed: Size = 0) -> Millis {
  var best = duration(extents)
  for i in fixed..extents.size {
    extents.swap(fixed, i)
    best = min(best, best_duration(edit extents, fixed + 1))
    extents.swap(fixed, i)
  }

  best
}

test "routes over six files are within 1% of the best, taken together" {
  var rng = random.new(1), found = 0, best = 0
  for _ in 0..60 {
    var extents =
      List.filled_by(6, _ => Extent { offset: rng.below(50_000) * mb, size: rng.below(200) * mb })
    found += duration(find(small_library(), extents).map(i => extents[i]))
    best += best_duration(edit extents)
  }

  expect best <= found <= best + best / 100
}
