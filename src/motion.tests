import ./fixtures { mb, small_library }

fn seek(from_mb: Size, to_mb: Size) -> Millis {
  seek_time(small_library(), from_mb * mb, to_mb * mb)
}

test "a search pays for its winding, its turns and a change of wrap" {
  expect seek(100, 600) == 2_000 + 50_000
  expect seek(600, 100) == 2_000 + 50_000 + 2 * 3_000
  expect seek(1100, 1600) == 2_000 + 50_000
  expect seek(100, 1400) == 2_000 + 50_000 + 3_000 + 1_000
}

test "offsets that are far apart can lie side by side" {
  expect seek(100, 40_100) == 2_000 + 1_000
  expect seek(100, 1900) == 2_000 + 3_000 + 1_000
}

test "a drive streams over a short gap, but never backward" {
  expect seek(100, 100) == 0
  expect seek(100, 101) == 1_000
  expect seek(999, 1001) == 2_000
  expect seek_time(small_library(), 5, 4) == 2_000 + 1 + 2 * 3_000
}

test "a rewind depends on the distance from the load point" {
  library = small_library()
  expect rewind_time(library, 0) == 0
  expect rewind_time(library, 300 * mb) == 30_000 + 3_000
  expect rewind_time(library, 1700 * mb) == 30_000
  expect rewind_time(library, 2000 * mb) == 0
}

test "a pass follows a file around the end of a wrap" {
  extents = [Extent { offset: 900 * mb, size: 300 * mb }, Extent { offset: 1200 * mb, size: 0 }]
  expect time_pass(small_library(), extents) == PassTimes {
    reads: [Span { start: 92_000, end: 392_000 }, Span { start: 392_000, end: 392_000 }],
    duration: 472_000,
  }
}
