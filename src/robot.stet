// Makes a timetable, by sharing the drives and the arm among a queue of passes.
import ./library { Library, Millis }
import ./motion { Span }
import ./restore { TapeId }
import ./timetable {
  Booking, Mount, Placement, Timetable, are_apart, are_fetched_as_needed, are_fetched_in_order,
  arm_carries_one_at_a_time, drives_hold_one_at_a_time, fill_their_mounts, follow_at_once,
  leave_no_idle_time, none_is_in_two_drives, time_in,
}

// Gives out the passes in order. One whose cartridge is still in a drive follows on there. For any
// other, if the drives are full, the arm goes to the first to eject, and puts that cartridge back.
pub fn schedule(library: Library, bookings: [Booking]) -> Timetable {
  proved require every booking in bookings { booking.duration >= 0 }
  claim result.placements.size == bookings.size
    and fill_their_mounts(library, result.placements, result.mounts)
  claim every i, placement in result.placements {
    result.mounts[placement.mount].tape == bookings[i].tape
      and placement.end == placement.start + bookings[i].duration
  }

  claim drives_hold_one_at_a_time(library, result.mounts) and none_is_in_two_drives(result.mounts)
  claim arm_carries_one_at_a_time(result.mounts)
  claim every placement in result.placements { placement.is_during(result.mounts[placement.mount]) }
  claim are_fetched_in_order(result.mounts)
    and are_fetched_as_needed(result.placements, result.mounts.size)
  claim if library.drives == 1 {
    leave_no_idle_time(result.mounts) and follow_at_once(library, result.placements)
  }

  claim if have_different_tapes(bookings) {
    result.mounts.size == bookings.size and every i, mount in result.mounts {
      result.placements[i].mount == i
        and result.placements[i].start == mount.loaded_at
        and mount.has_time_for(library, bookings[i].duration)
    }
  }

  var robot = Robot { library }
  for at, booking in bookings {
    invariant robot.has_given(library, bookings[..at])
    invariant are_fetched_as_needed(robot.placements, robot.stays.size)
    invariant if library.drives == 1 {
      robot.has_not_idled()
        and robot.is_on_last_pass()
        and follow_at_once(library, robot.placements)
    }

    invariant if have_different_tapes(bookings) { robot.has_one_stay_each(bookings[..at]) }

    robot.give_out(booking)
  }

  while not robot.loaded.is_empty() {
    invariant robot.has_given(library, bookings)
    invariant are_fetched_as_needed(robot.placements, robot.stays.size)
    invariant if library.drives == 1 {
      robot.has_not_idled() and follow_at_once(library, robot.placements)
    }

    invariant if have_different_tapes(bookings) { robot.has_one_stay_each(bookings) }

    _ = robot.put_back_first()
  }

  Timetable { mounts: robot.stays.map(stay => stay.mount()), placements: robot.placements }
}

// A Mount that may not have ended yet.
data Stay {
  tape: TapeId,
  drive: Size,
  busy: Millis = 0,  // how long the passes that it has been given take
  fetch: Span,
  loaded_at: Millis,
  ejected_at: Millis,
  put_back: Span? = none,
}

fn Stay.mount(self) -> Mount {
  put_back = @put_back else panic("every cartridge has been put back")
  Mount {
    tape: @tape,
    drive: @drive,
    fetch: @fetch,
    loaded_at: @loaded_at,
    ejected_at: @ejected_at,
    put_back,
  }
}

type Robot {
  library: Library,
  stays: List<Stay> = [],
  placements: List<Placement> = [],
  loaded: List<Size> = [],  // the indexes of the stays that haven't ended
  arm_free_at: Millis = 0,
}
  claim @arm_free_at >= 0
  claim every i in @loaded { i < @stays.size and @stays[i].put_back is none }
  claim every j in 0..@loaded.size {
    every i in 0..j { @loaded[i] < @loaded[j] }
  }
  claim every i, stay in @stays {
    if stay.put_back is none { @loaded.has(i) }
  }
  claim every stay in @stays {
    stay.drive < @library.drives
      and 0 <= stay.fetch.start
      and stay.fetch.end == stay.fetch.start + @library.arm.fetch_seconds.units
      and stay.fetch.end <= @arm_free_at
      and stay.loaded_at == stay.fetch.end + @library.drive.load_seconds.units
      and stay.ejected_at == stay.loaded_at + stay.busy + @library.drive.unload_seconds.units
  }
  claim every stay in @stays {
    if stay.put_back is some(trip) {
      stay.ejected_at <= trip.start
        and trip.end == trip.start + @library.arm.return_seconds.units
        and trip.end <= @arm_free_at
    }
  }
  claim every j in 0..@stays.size {
    every i in 0..j { may_follow(@stays[i], @stays[j]) }
  }
  claim every i, stay in @stays {
    stay.drive <= i and stay.busy >= 0 and stay.busy == time_in(@placements, i)
  }
  claim every placement in @placements {
    placement.mount < @stays.size
      and @stays[placement.mount].loaded_at
        <= placement.start
        <= placement.end
        <= @stays[placement.mount].loaded_at + @stays[placement.mount].busy
  }
  claim every i, placement in @placements {
    placement.mount < @stays.size
      and placement.start
        == @stays[placement.mount].loaded_at + time_in(@placements[..i], placement.mount)
  }

spec fn may_follow(earlier: Stay, later: Stay) -> Bool {
  if earlier.fetch.end > later.fetch.start { return false }
  if later.put_back is some(trip) and earlier.fetch.end > trip.start { return false }
  left = earlier.put_back else return earlier.drive != later.drive and earlier.tape != later.tape
  if later.put_back is some(trip) and not are_apart(left, trip) { return false }
  if earlier.drive == later.drive or earlier.tape == later.tape {
    left.end <= later.fetch.start
  } else {
    are_apart(left, later.fetch)
  }
}

spec fn Robot.is_free(self, drive: Int) -> Bool {
  drive < @library.drives
    and every stay in @stays { stay.drive != drive or stay.put_back is not none }
}

spec fn Robot.is_in_slot(self, tape: TapeId) -> Bool {
  every stay in @stays { stay.tape != tape or stay.put_back is not none }
}

// `leave_no_idle_time` so far, for one drive.
spec fn Robot.has_not_idled(self) -> Bool {
  (every i, stay in @stays {
    (if stay.put_back is some(trip) { trip.start == stay.ejected_at } else { i == @stays.size - 1 })
      and stay.fetch.start == if i == 0 { 0 } else { @stays[i - 1].arm_done_at() }
  }) and @arm_free_at == if @stays.last() is some(last) { last.arm_done_at() } else { 0 }
}

spec fn Stay.arm_done_at(self) -> Int { (@put_back else @fetch).end }

spec fn Robot.has_given(self, library: Library, bookings: [Booking]) -> Bool {
  @library == library and @placements.size == bookings.size and every i, placement in @placements {
    placement.mount < @stays.size
      and @stays[placement.mount].tape == bookings[i].tape
      and placement.end == placement.start + bookings[i].duration
  }
}

spec fn have_different_tapes(bookings: [Booking]) -> Bool {
  every j in 0..bookings.size {
    every i in 0..j { bookings[i].tape != bookings[j].tape }
  }
}

spec fn Robot.has_one_stay_each(self, bookings: [Booking]) -> Bool {
  @stays.size == bookings.size and @placements.size == bookings.size and every i, stay in @stays {
    @placements[i].mount == i
      and @placements[i].start == stay.loaded_at
      and stay.tape == bookings[i].tape
      and stay.busy == bookings[i].duration
  }
}

// The latest pass is the last of the latest stay, which hasn't ended.
spec fn Robot.is_on_last_pass(self) -> Bool {
  placement = @placements.last() else return @stays.is_empty()
  stay = @stays.last() else return false
  placement.mount == @stays.size - 1
    and stay.put_back is none
    and placement.end == stay.loaded_at + stay.busy
}

fn Robot.give_out(edit self, booking: Booking) {
  proved require booking.duration >= 0

  mount = @holding(booking.tape) else @bring(booking.tape)
  @run(mount, booking.duration)
}

// The index of the tape's stay, if it's still in a drive.
fn Robot.holding(self, tape: TapeId) -> Size? {
  claim if result is some(i) {
    i < @stays.size and @stays[i].tape == tape and @stays[i].put_back is none
  }

  claim if result is none { @is_in_slot(tape) }

  @loaded.first_where(i => @stays[i].tape == tape)
}

// Fetches the cartridge to the first drive that's free, and returns the index of its stay.
fn Robot.bring(edit self, tape: TapeId) -> Size {
  proved require @is_in_slot(tape)

  drive = if @stays.size < @library.drives { @stays.size } else { @put_back_first() }
  @fetch(drive, tape)
  @stays.size - 1
}

fn Robot.fetch(edit self, drive: Size, tape: TapeId) {
  proved require @is_free(drive) and drive <= @stays.size and @is_in_slot(tape)
  claim if (old self).has_not_idled() and (old @loaded).is_empty() { @has_not_idled() }

  fetch = Span { start: @arm_free_at, end: @arm_free_at + @library.arm.fetch_seconds.units }
  loaded_at = fetch.end + @library.drive.load_seconds.units
  ejected_at = loaded_at + @library.drive.unload_seconds.units
  @loaded.push(@stays.size)
  @stays.push(Stay { tape, drive, fetch, loaded_at, ejected_at })
  @arm_free_at = fetch.end
}

// Adds a pass to a stay, after any that it has.
fn Robot.run(edit self, mount: Size, duration: Millis) {
  proved require mount < @stays.size and @stays[mount].put_back is none and duration >= 0

  edit stay = @stays[mount]
  start = stay.loaded_at + stay.busy
  stay.busy += duration
  stay.ejected_at += duration
  @placements.push(Placement { mount, start, end: start + duration })
}

// Puts back the cartridge that's ejected first, and returns the drive that it leaves free.
fn Robot.put_back_first(edit self) -> Size {
  claim @is_free(result)
  claim if (old self).has_not_idled() { @has_not_idled() }

  first = @loaded.find_min_by(i => @stays[i].ejected_at) else panic("a drive is loaded")
  edit stay = @stays[@loaded.remove(first)]
  start = max(@arm_free_at, stay.ejected_at)
  @arm_free_at = start + @library.arm.return_seconds.units
  stay.put_back = Span { start, end: @arm_free_at }
  stay.drive
}
