// The times of searches, reads and rewinds, as README.md gives them. Only claims use these, so that
// a slip in the code that works them out isn't also in what it's held to.
import ./library { Layout, Library }
import ./motion { Extent, Span }

// 1 on a wrap that runs out from the load point, and -1 on one that runs back.
spec fn direction(layout: Layout, offset: Int) -> Int {
  if offset / layout.wrap_bytes % 2 == 0 { 1 } else { -1 }
}

// From the load point, in bytes of one wrap.
spec fn distance(layout: Layout, offset: Int) -> Int {
  along = offset % layout.wrap_bytes
  if direction(layout, offset) == 1 { along } else { layout.wrap_bytes - along }
}

pub spec fn wind(library: Library, bytes: Int) -> Int {
  opaque

  claim if bytes >= 0 { result >= 0 }

  (library.drive.full_wind_seconds.units * bytes).ceil_div(library.tape.wrap_bytes)
}

pub spec fn read(library: Library, bytes: Int) -> Int {
  opaque

  claim if bytes >= 0 { result >= 0 }

  bytes.ceil_div(library.drive.read_mb_per_second.units)
}

pub spec fn search(library: Library, head: Int, target: Int) -> Int {
  opaque

  claim result >= 0

  (layout, drive) = (library.tape, library.drive)
  outward = distance(layout, target) - distance(layout, head)
  is_behind = if direction(layout, head) == 1 { outward < 0 } else { outward > 0 }
  turns = if direction(layout, head) != direction(layout, target) {
    drive.turn_seconds.units
  } else if is_behind {
    2 * drive.turn_seconds.units
  } else {
    0
  }

  changes_wrap = head / layout.wrap_bytes != target / layout.wrap_bytes
  time = drive.locate_seconds.units
    + wind(library, outward.abs())
    + turns
    + if changes_wrap { drive.wrap_change_seconds.units } else { 0 }
  if target >= head { min(time, read(library, target - head)) } else { time }
}

pub spec fn rewind(library: Library, head: Int) -> Int {
  opaque

  claim if head >= 0 { result >= 0 }

  must_turn = direction(library.tape, head) == 1 and distance(library.tape, head) > 0
  wind(library, distance(library.tape, head))
    + if must_turn { library.drive.turn_seconds.units } else { 0 }
}

// Where the head is after so many reads.
pub spec fn head_after(extents: [Extent], count: Int) -> Int {
  if 0 < count <= extents.size { extents[count - 1].offset + extents[count - 1].size } else { 0 }
}

// The time from a tape's being loaded until so many reads have ended.
pub spec fn read_end(library: Library, extents: [Extent], count: Int) -> Int {
  claim result >= 0

  if not 0 < count <= extents.size { return 0 }
  read_end(library, extents, count - 1)
    + search(library, head_after(extents, count - 1), extents[count - 1].offset)
    + read(library, extents[count - 1].size)
}

// The time from a tape's being loaded until it has been read and rewound.
pub spec fn pass_time(library: Library, extents: [Extent]) -> Int {
  claim result >= 0

  read_end(library, extents, extents.size) + rewind(library, head_after(extents, extents.size))
}

pub spec fn are_read_times(
  library: Library,
  extents: [Extent],
  spans: [Span],
  loaded_at: Int,
) -> Bool {
  spans.size == extents.size and every k, span in spans {
    span.end == loaded_at + read_end(library, extents, k + 1)
      and span.start == span.end - read(library, extents[k].size)
  }
}
