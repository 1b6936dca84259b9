// Searches for a quick order in which to read the extents of one tape. This is a traveling salesman
// problem whose distances differ by direction, so the answer is good but not always the best.
import ./library { Layout, Library, Millis }
import ./motion { ByteCount, Extent, Spot }

// Returns the indexes of the extents, in the order to read them when the head starts at `head`.
pub fn find(library: Library, extents: [Extent], head: ByteCount = 0) -> List<Size> {
  by_lap = indexes(extents).sorted_by(i => motion.lap_position(library.tape, extents[i].offset))
  by_offset = indexes(extents).sorted_by(i => extents[i].offset)
  var tours = [by_offset, by_lap, nearest_first(library, extents, head)].map(
    order => Tour.new(library, extents, head, order)
  )

  // The slowest start is nearly always far behind, and would take most of the time to improve.
  tours.sort_by(tour => tour.duration())
  tours.truncate(2)

  shortcuts = tours[0].shortcuts()
  for edit tour in tours { tour.improve(shortcuts) }
  best = tours.min_by(tour => tour.duration()) else panic("there are two tours")
  best.order()
}

fn indexes(extents: [Extent]) -> List<Size> { List.filled_by(extents.size, i => Size(i)) }

// Always goes on to the unread extent that's quickest to reach.
fn nearest_first(library: Library, extents: [Extent], start: ByteCount) -> List<Size> {
  var unread = Starts.new(library.tape, extents), order = List<Size>(), head = start
  loop {
    nearby = unread.near(head)
    next = nearby.min_by(i => motion.seek_time(library, head, extents[i].offset)) else break
    unread.remove(next, extents[next].offset)
    order.push(next)
    head = extents[next].end()
  }

  order
}

// Where extents start, sorted so that those near the head can be found without looking at them all.
type Starts { layout: Layout, by_lap: List<(Int, Size)>, by_offset: List<(Int, Size)> }

// How many extents to look at on each side of a place.
const search_radius = 6

fn Starts.new(layout: Layout, extents: [Extent]) -> Starts {
  all = indexes(extents)
  Starts {
    layout,
    by_lap: all.map(i => (motion.lap_position(layout, extents[i].offset), i)).sorted(),
    by_offset: all.map(i => (Int(extents[i].offset), i)).sorted(),
  }
}

fn Starts.remove(edit self, index: Size, offset: ByteCount) {
  position = motion.lap_position(@layout, offset)
  @by_lap.remove(@by_lap.partition_point(entry => entry < (position, index)))
  @by_offset.remove(@by_offset.partition_point(entry => entry < (Int(offset), index)))
}

// Returns the extent that comes next on the tape, and the closest ones that run each way.
fn Starts.near(self, head: ByteCount) -> List<Size> {
  var found = List<Size>()
  if @by_offset.get(@by_offset.partition_point(entry => entry.0 < head)) is some(next) {
    found.push(next.1)
  }

  here = motion.lap_position(@layout, head)
  for position in [here, -here] {
    first = @by_lap.partition_point(entry => entry.0 < position) - search_radius
    for step in 0..min(2 * search_radius, @by_lap.size) {
      found.push_unique(@by_lap[(first + step).floor_mod(@by_lap.size)].1)
    }
  }

  found
}

// A round trip. Each stop is an extent's index, apart from the first, which is `home`: leaving that
// starts from `head`, and coming back to it is the rewind.
type Tour {
  library: Library,
  extents: [Extent],
  head: ByteCount,
  starts: List<Spot>,  // where each extent begins
  ends: List<Spot>,    // where the head is after each stop
  stops: List<Size>,
  places: List<Size>,   // where each stop is in `stops`
  arrivals: List<Leg>,  // the leg that leads to each stop
}

data Leg { from: Size, time: Millis }

fn Tour.new(library: Library, extents: [Extent], head: ByteCount, order: [Size]) -> Tour {
  var stops: List<Size> = [extents.size]
  stops.extend(order)
  var places = List.filled(stops.size, Size(0))
  for place, stop in stops { places[stop] = place }

  starts = extents.map(extent => motion.spot_at(library.tape, extent.offset))
  var ends = extents.map(extent => motion.spot_at(library.tape, extent.end()))
  ends.push(motion.spot_at(library.tape, head))
  arrivals = List.filled(stops.size, Leg { from: 0, time: 0 })
  var tour = Tour { library, extents, head, starts, ends, stops, places, arrivals }
  for stop in 0..stops.size { tour.note_arrival(stop) }
  tour
}

fn Tour.note_arrival(edit self, stop: Size) {
  from = @stops[(@places[stop] - 1).floor_mod(@stops.size)]
  @arrivals[stop] = Leg { from, time: @leg(from, stop) }
}

fn Tour.home(self) -> Size { @extents.size }

fn Tour.order(self) -> List<Size> { copy @stops[1..] }

fn Tour.next(self, stop: Size) -> Size { @stops.get(@places[stop] + 1) else @home() }

// How many stops the tour makes on its way from one to the other.
fn Tour.steps(self, from: Size, to: Size) -> Int {
  ahead = @places[to] - @places[from]
  if ahead < 0 { ahead + @stops.size } else { ahead }
}

fn Tour.head_after(self, stop: Size) -> ByteCount {
  if stop == @home() { @head } else { @extents[stop].end() }
}

fn Tour.leg(self, from: Size, to: Size) -> Millis {
  if to == @home() { return motion.rewind_time(@library, @head_after(from)) }
  motion.time_between(@library, @ends[from], @starts[to])
}

// The time spent between reads. The reads themselves take as long in any order.
fn Tour.duration(self) -> Millis { @arrivals.sum(leg => leg.time) }

data Shortcut { to: Size, time: Millis }

// For each stop, the legs that are worth trying from it, quickest first.
fn Tour.shortcuts(self) -> List<List<Shortcut>> {
  starts = Starts.new(@library.tape, @extents)
  List.filled_by(@stops.size, from => {
    var nearby = starts.near(@head_after(from))
    nearby.push(@home())
    nearby.retain(to => to != from)
    nearby.map(to => Shortcut { to, time: @leg(from, to) }).sorted_by(shortcut => shortcut.time)
  })
}

// Each exchange saves at least a millisecond, so this ends.
fn Tour.improve(edit self, shortcuts: [List<Shortcut>]) {
  var has_changed = true
  while has_changed {
    has_changed = false
    for stop in 0..@stops.size {
      while @find_exchange(stop, shortcuts) is some(cuts) {
        @exchange(cuts)
        has_changed = true
      }
    }
  }
}

// Looks for three legs, from a, b and c, that are quicker if each takes over the next one's
// destination. That swaps two stretches of the tour and reverses neither, which suits a tape, since
// a file can only be read one way. Returns the three destinations.
fn Tour.find_exchange(self, a: Size, shortcuts: [List<Shortcut>]) -> [Size; 3]? {
  after_a = @next(a)
  a_leg = @arrivals[after_a].time
  for first in shortcuts[a] {
    if first.time >= a_leg { break }
    after_b = first.to
    b = @arrivals[after_b].from
    saved = a_leg - first.time + @arrivals[after_b].time
    for second in shortcuts[b] {
      if second.time >= saved { break }
      after_c = second.to
      if @steps(after_a, after_c) <= @steps(after_a, after_b) { continue }
      c_leg = @arrivals[after_c]
      if second.time + @leg(c_leg.from, after_a) < saved + c_leg.time {
        return [after_a, after_b, after_c]
      }
    }
  }

  none
}

// Cuts the tour before each of these stops, and swaps the two stretches between the cuts.
fn Tour.exchange(edit self, stops: [Size; 3]) {
  cuts = stops.map(stop => if stop == @home() { @stops.size } else { @places[stop] }).sorted()
  @stops[cuts[0]..cuts[2]].rotate_left(cuts[1] - cuts[0])
  for place in cuts[0]..cuts[2] { @places[@stops[place]] = place }
  for stop in stops { @note_arrival(stop) }
}
