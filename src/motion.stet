// Where bytes lie on a serpentine tape, and how long a drive takes to reach and read them. Wrap 0
// runs outward from the load point, wrap 1 runs back, and so on.
import ./library { Layout, Library, Millis }
import ./model

pub type ByteCount = Int where it >= 0

// A run of bytes, whose offset counts from the start of the tape in the order they were written.
pub data Extent { offset: ByteCount, size: ByteCount }

pub fn Extent.end(self) -> ByteCount { @offset + @size }

// Where an offset physically lies. `distance` is from the load point, in bytes of one wrap.
pub type Spot { offset: ByteCount, wrap: Int, distance: ByteCount, is_outward: Bool }

pub fn spot_at(layout: Layout, offset: ByteCount) -> Spot {
  wrap = offset / layout.wrap_bytes
  along = offset % layout.wrap_bytes
  is_outward = wrap % 2 == 0
  distance = if is_outward { along } else { layout.wrap_bytes - along }
  Spot { offset, wrap, distance, is_outward }
}

// Orders offsets as one lap of the tape would pass them, out and then back. It's the distance from
// the far end, which is negative on the way out, so -p is the same place as p, going the other way.
pub fn lap_position(layout: Layout, offset: ByteCount) -> Int {
  spot = spot_at(layout, offset)
  if spot.is_outward {
    spot.distance - layout.wrap_bytes
  } else {
    layout.wrap_bytes - spot.distance
  }
}

fn wind_time(library: Library, distance: ByteCount) -> Millis {
  claim result == model.wind(library, distance)

  library.drive.full_wind_seconds.units.mul_div(distance, library.tape.wrap_bytes, :up)
    else panic("no distance is longer than the tape")
}

pub fn read_time(library: Library, size: ByteCount) -> Millis {
  claim result >= 0 and result == model.read(library, size)

  size.ceil_div(library.drive.read_mb_per_second.units)
}

// The time to bring the head from one offset to another, ready to read.
pub fn seek_time(library: Library, head: ByteCount, target: ByteCount) -> Millis {
  claim result >= 0 and result == model.search(library, head, target)

  time_between(library, spot_at(library.tape, head), spot_at(library.tape, target))
}

// `seek_time`, for a caller that tries the same places many times.
pub fn time_between(library: Library, from: Spot, to: Spot) -> Millis {
  drive = library.drive
  winds_outward = if to.distance == from.distance {
    from.is_outward
  } else {
    to.distance > from.distance
  }

  turns = Int(from.is_outward != winds_outward) + Int(winds_outward != to.is_outward)
  search = drive.locate_seconds.units
    + wind_time(library, (to.distance - from.distance).abs())
    + turns * drive.turn_seconds.units
    + Int(from.wrap != to.wrap) * drive.wrap_change_seconds.units

  // A drive streams over a short gap instead of stopping to search.
  gap = to.offset - from.offset
  if gap >= 0 { min(search, read_time(library, gap)) } else { search }
}

pub fn rewind_time(library: Library, head: ByteCount) -> Millis {
  claim result >= 0 and result == model.rewind(library, head)

  from = spot_at(library.tape, head)
  must_turn = from.is_outward and from.distance > 0
  wind_time(library, from.distance) + Int(must_turn) * library.drive.turn_seconds.units
}

pub data Span { start: Millis, end: Millis }

// The times of a tape's reads and of the end of its rewind, counted from when it's loaded.
pub data PassTimes { reads: List<Span>, duration: Millis }

// Times the reading of these extents in the order given, from the load point and back to it.
pub fn time_pass(library: Library, extents: [Extent]) -> PassTimes {
  claim result.reads.size == extents.size and result.duration >= 0
  claim every span in result.reads { 0 <= span.start <= span.end <= result.duration }
  claim every i in 1..result.reads.size { result.reads[i - 1].end <= result.reads[i].start }
  claim model.are_read_times(library, extents, result.reads, 0)
  claim result.duration == model.pass_time(library, extents)

  var reads = List<Span>(), now = 0, head: ByteCount = 0
  for at, extent in extents {
    // `now` is when the latest read ended.
    invariant now >= 0 and every span in reads { 0 <= span.start <= span.end <= now }
    invariant reads.size == at
      and head == model.head_after(extents, at)
      and now == model.read_end(library, extents, at)

    start = now + seek_time(library, head, extent.offset)
    now = start + read_time(library, extent.size)
    head = extent.end()
    reads.push(Span { start, end: now })
  }

  PassTimes { reads, duration: now + rewind_time(library, head) }
}
