// Shares the drives and the arm among a queue of passes.
import ./library { Library, Millis }
import ./motion { Span }
import ./restore { TapeId }

// `duration` is how long it takes to read and rewind the tape.
pub data Pass { tape: TapeId, duration: Millis }

// When a pass leaves the load point and is back there. `mount` is an index of the mounts.
pub data Turn { mount: Size, start: Millis, end: Millis }

// One cartridge's stay in a drive.
pub data Mount {
  tape: TapeId,
  drive: Size,  // counted from 0
  fetch: Span,  // the arm's trip from the slot to the drive
  loaded_at: Millis,
  ejected_at: Millis,
  put_back: Span,  // the arm's trip back to the slot
}

// The mounts are in the order that they're fetched, and there's a turn for each pass.
pub data Timetable { mounts: List<Mount>, turns: List<Turn> }

pub spec fn are_apart(a: Span, b: Span) -> Bool { a.end <= b.start or b.end <= a.start }

// Every step is given its full time, including `passes` to read and rewind the tape.
pub spec fn Mount.has_time_for(self, library: Library, passes: Int) -> Bool {
  0 <= @fetch.start
    and @fetch.end == @fetch.start + library.arm.fetch_seconds.units
    and @loaded_at == @fetch.end + library.drive.load_seconds.units
    and @ejected_at == @loaded_at + passes + library.drive.unload_seconds.units
    and @ejected_at <= @put_back.start
    and @put_back.end == @put_back.start + library.arm.return_seconds.units
}

pub spec fn drives_hold_one_at_a_time(library: Library, mounts: [Mount]) -> Bool {
  (every mount in mounts { mount.drive < library.drives }) and every j in 0..mounts.size {
    every i in 0..j {
      if mounts[i].drive == mounts[j].drive { mounts[i].put_back.end <= mounts[j].fetch.start }
    }
  }
}

// A cartridge is back in its slot before it's fetched again.
pub spec fn none_is_in_two_drives(mounts: [Mount]) -> Bool {
  every j in 0..mounts.size {
    every i in 0..j {
      if mounts[i].tape == mounts[j].tape { mounts[i].put_back.end <= mounts[j].fetch.start }
    }
  }
}

pub spec fn arm_carries_one_at_a_time(mounts: [Mount]) -> Bool {
  every i, a in mounts {
    every j, b in mounts {
      if i != j {
        are_apart(a.fetch, b.fetch)
          and are_apart(a.fetch, b.put_back)
          and are_apart(a.put_back, b.put_back)
      }
    }
  }
}

pub spec fn are_fetched_in_order(mounts: [Mount]) -> Bool {
  every j in 0..mounts.size {
    every i in 0..j { mounts[i].fetch.end <= mounts[j].fetch.start }
  }
}

// Each cartridge is put back as soon as it's ejected, and the next is then fetched at once.
pub spec fn leave_no_idle_time(mounts: [Mount]) -> Bool {
  every i, mount in mounts {
    mount.put_back.start == mount.ejected_at
      and mount.fetch.start == if i == 0 { 0 } else { mounts[i - 1].put_back.end }
  }
}

// How long these turns keep one mount's drive busy.
pub spec fn time_in(turns: [Turn], mount: Int) -> Int {
  turns.sum(turn => if turn.mount == mount { turn.end - turn.start } else { 0 })
}

// A mount's passes run back to back from when it's loaded, and it's unloaded after the last.
pub spec fn fill_their_mounts(library: Library, turns: [Turn], mounts: [Mount]) -> Bool {
  (every i, turn in turns {
    turn.mount < mounts.size
      and turn.start == mounts[turn.mount].loaded_at + time_in(turns[..i], turn.mount)
  }) and every m, mount in mounts { mount.has_time_for(library, time_in(turns, m)) }
}

// The pass lies between its cartridge's loading and its unloading.
pub spec fn Turn.is_during(self, mount: Mount) -> Bool {
  mount.loaded_at <= @start <= @end <= mount.ejected_at
}

// No cartridge is fetched ahead of its first pass's turn, or without one.
pub spec fn are_fetched_as_needed(turns: [Turn], mounts: Int) -> Bool {
  (every m in 0..mounts {
    any turn in turns { turn.mount == m }
  })
    and every j, turn in turns {
      every m in 0..turn.mount {
        any i in 0..j { turns[i].mount == m }
      }
    }
}

// On a single drive, all that comes between two passes is any change of cartridge.
pub spec fn follow_at_once(library: Library, turns: [Turn]) -> Bool {
  to_load = library.arm.fetch_seconds.units + library.drive.load_seconds.units
  to_change = library.drive.unload_seconds.units + library.arm.return_seconds.units + to_load
  every i, turn in turns {
    turn.start
      == if i == 0 {
        to_load
      } else {
        turns[i - 1].end + if turn.mount == turns[i - 1].mount { 0 } else { to_change }
      }
  }
}

spec fn have_different_tapes(passes: [Pass]) -> Bool {
  every j in 0..passes.size {
    every i in 0..j { passes[i].tape != passes[j].tape }
  }
}

// Gives out the passes in order. One whose cartridge is still in a drive follows on there. For any
// other, if the drives are full, the arm goes to the first to eject, and puts that cartridge back.
pub fn schedule(library: Library, passes: [Pass]) -> Timetable {
  proved require every pass in passes { pass.duration >= 0 }
  claim result.turns.size == passes.size and fill_their_mounts(library, result.turns, result.mounts)
  claim every i, turn in result.turns {
    result.mounts[turn.mount].tape == passes[i].tape and turn.end == turn.start + passes[i].duration
  }

  claim drives_hold_one_at_a_time(library, result.mounts) and none_is_in_two_drives(result.mounts)
  claim arm_carries_one_at_a_time(result.mounts)
  claim every turn in result.turns { turn.is_during(result.mounts[turn.mount]) }
  claim are_fetched_in_order(result.mounts)
    and are_fetched_as_needed(result.turns, result.mounts.size)
  claim if library.drives == 1 {
    leave_no_idle_time(result.mounts) and follow_at_once(library, result.turns)
  }

  claim if have_different_tapes(passes) {
    result.mounts.size == passes.size and every i, mount in result.mounts {
      result.turns[i].mount == i
        and result.turns[i].start == mount.loaded_at
        and mount.has_time_for(library, passes[i].duration)
    }
  }

  var robot = Robot { library }
  for at, pass in passes {
    invariant robot.has_given(library, passes[..at])
    invariant are_fetched_as_needed(robot.turns, robot.stays.size)
    invariant if library.drives == 1 {
      robot.has_not_idled() and robot.is_on_last_turn() and follow_at_once(library, robot.turns)
    }

    invariant if have_different_tapes(passes) { robot.has_one_stay_each(passes[..at]) }

    robot.give_out(pass)
  }

  while not robot.loaded.is_empty() {
    invariant robot.has_given(library, passes)
    invariant are_fetched_as_needed(robot.turns, robot.stays.size)
    invariant if library.drives == 1 {
      robot.has_not_idled() and follow_at_once(library, robot.turns)
    }

    invariant if have_different_tapes(passes) { robot.has_one_stay_each(passes) }

    _ = robot.put_back_first()
  }

  Timetable { mounts: robot.stays.map(stay => stay.mount()), turns: robot.turns }
}

// Tells when `schedule` would start each pass. It keeps no history, so it's cheap to copy and try
// another order on.
pub type Drives {
  pub readonly library: Library,
  pub readonly turns: Size = 0,  // how many passes it has given out
  // with the turn that fetched each tape in a drive
  ejections: Heap<(Millis, Size, TapeId)> = Heap(),
  arm_free_at: Millis = 0,
}

pub fn Drives.new(library: Library) -> Drives { Drives { library } }

pub fn Drives.holds(self, tape: TapeId) -> Bool {
  @ejections.unordered().any(entry => entry.2 == tape)
}

// For a tape that's in no drive. Returns when it's loaded.
pub fn Drives.load(edit self, pass: Pass) -> Millis {
  if @ejections.size >= @library.drives {
    (ejected_at, _, _) = @ejections.pop(ejects_first) else panic("a drive is loaded")
    @arm_free_at = max(@arm_free_at, ejected_at) + @library.arm.return_seconds.units
  }

  @arm_free_at += @library.arm.fetch_seconds.units
  loaded_at = @arm_free_at + @library.drive.load_seconds.units
  @ejections.push(
    (loaded_at + pass.duration + @library.drive.unload_seconds.units, @turns, pass.tape),
    ejects_first,
  )
  @turns += 1
  loaded_at
}

// For any tape. Returns when the pass starts.
pub fn Drives.give_out(edit self, pass: Pass) -> Millis {
  (ejected_at, turn, _) =
    @ejections.unordered().first_where(entry => entry.2 == pass.tape) else return @load(pass)
  @ejections.retain(entry => entry.2 != pass.tape, ejects_first)
  @ejections.push((ejected_at + pass.duration, turn, pass.tape), ejects_first)
  @turns += 1
  ejected_at - @library.drive.unload_seconds.units
}

fn ejects_first(a: (Millis, Size, TapeId), b: (Millis, Size, TapeId)) -> Bool {
  (a.0, a.1) < (b.0, b.1)
}

// The turn that fetched each drive's latest tape, counted from 0.
pub fn Drives.still_loaded(self) -> List<Size> { @ejections.unordered().map(entry => entry.1) }

// A Mount that may not have ended yet.
data Stay {
  tape: TapeId,
  drive: Size,
  passes: Millis = 0,  // how long those that it has been given take
  fetch: Span,
  loaded_at: Millis,
  ejected_at: Millis,
  put_back: Span? = none,
}

fn Stay.mount(self) -> Mount {
  put_back = @put_back else panic("every cartridge has been put back")
  Mount {
    tape: @tape,
    drive: @drive,
    fetch: @fetch,
    loaded_at: @loaded_at,
    ejected_at: @ejected_at,
    put_back,
  }
}

type Robot {
  library: Library,
  stays: List<Stay> = [],
  turns: List<Turn> = [],
  loaded: List<Size> = [],  // the indexes of the stays that haven't ended
  arm_free_at: Millis = 0,
}
  claim @arm_free_at >= 0
  claim every i in @loaded { i < @stays.size and @stays[i].put_back is none }
  claim every j in 0..@loaded.size {
    every i in 0..j { @loaded[i] < @loaded[j] }
  }
  claim every i, stay in @stays {
    if stay.put_back is none { @loaded.has(i) }
  }
  claim every stay in @stays {
    stay.drive < @library.drives
      and 0 <= stay.fetch.start
      and stay.fetch.end == stay.fetch.start + @library.arm.fetch_seconds.units
      and stay.fetch.end <= @arm_free_at
      and stay.loaded_at == stay.fetch.end + @library.drive.load_seconds.units
      and stay.ejected_at == stay.loaded_at + stay.passes + @library.drive.unload_seconds.units
  }
  claim every stay in @stays {
    if stay.put_back is some(trip) {
      stay.ejected_at <= trip.start
        and trip.end == trip.start + @library.arm.return_seconds.units
        and trip.end <= @arm_free_at
    }
  }
  claim every j in 0..@stays.size {
    every i in 0..j { may_follow(@stays[i], @stays[j]) }
  }
  claim every i, stay in @stays {
    stay.drive <= i and stay.passes >= 0 and stay.passes == time_in(@turns, i)
  }
  claim every turn in @turns {
    turn.mount < @stays.size
      and @stays[turn.mount].loaded_at
        <= turn.start
        <= turn.end
        <= @stays[turn.mount].loaded_at + @stays[turn.mount].passes
  }
  claim every i, turn in @turns {
    turn.mount < @stays.size
      and turn.start == @stays[turn.mount].loaded_at + time_in(@turns[..i], turn.mount)
  }

spec fn may_follow(earlier: Stay, later: Stay) -> Bool {
  if earlier.fetch.end > later.fetch.start { return false }
  if later.put_back is some(trip) and earlier.fetch.end > trip.start { return false }
  left = earlier.put_back else return earlier.drive != later.drive and earlier.tape != later.tape
  if later.put_back is some(trip) and not are_apart(left, trip) { return false }
  if earlier.drive == later.drive or earlier.tape == later.tape {
    left.end <= later.fetch.start
  } else {
    are_apart(left, later.fetch)
  }
}

spec fn Robot.is_free(self, drive: Int) -> Bool {
  drive < @library.drives
    and every stay in @stays { stay.drive != drive or stay.put_back is not none }
}

spec fn Robot.is_in_slot(self, tape: TapeId) -> Bool {
  every stay in @stays { stay.tape != tape or stay.put_back is not none }
}

// `leave_no_idle_time` so far, for one drive.
spec fn Robot.has_not_idled(self) -> Bool {
  (every i, stay in @stays {
    (if stay.put_back is some(trip) { trip.start == stay.ejected_at } else { i == @stays.size - 1 })
      and stay.fetch.start == if i == 0 { 0 } else { @stays[i - 1].arm_done_at() }
  }) and @arm_free_at == if @stays.last() is some(last) { last.arm_done_at() } else { 0 }
}

spec fn Stay.arm_done_at(self) -> Int { (@put_back else @fetch).end }

spec fn Robot.has_given(self, library: Library, passes: [Pass]) -> Bool {
  @library == library and @turns.size == passes.size and every i, turn in @turns {
    turn.mount < @stays.size
      and @stays[turn.mount].tape == passes[i].tape
      and turn.end == turn.start + passes[i].duration
  }
}

spec fn Robot.has_one_stay_each(self, passes: [Pass]) -> Bool {
  @stays.size == passes.size and @turns.size == passes.size and every i, stay in @stays {
    @turns[i].mount == i
      and @turns[i].start == stay.loaded_at
      and stay.tape == passes[i].tape
      and stay.passes == passes[i].duration
  }
}

// The latest pass is the last of the latest stay, which hasn't ended.
spec fn Robot.is_on_last_turn(self) -> Bool {
  turn = @turns.last() else return @stays.is_empty()
  stay = @stays.last() else return false
  turn.mount == @stays.size - 1
    and stay.put_back is none
    and turn.end == stay.loaded_at + stay.passes
}

fn Robot.give_out(edit self, pass: Pass) {
  proved require pass.duration >= 0

  mount = @holding(pass.tape) else @bring(pass.tape)
  @run(mount, pass.duration)
}

// The index of the tape's stay, if it's still in a drive.
fn Robot.holding(self, tape: TapeId) -> Size? {
  claim if result is some(i) {
    i < @stays.size and @stays[i].tape == tape and @stays[i].put_back is none
  }

  claim if result is none { @is_in_slot(tape) }

  @loaded.first_where(i => @stays[i].tape == tape)
}

// Fetches the cartridge to the first drive that's free, and returns the index of its stay.
fn Robot.bring(edit self, tape: TapeId) -> Size {
  proved require @is_in_slot(tape)

  drive = if @stays.size < @library.drives { @stays.size } else { @put_back_first() }
  @fetch(drive, tape)
  @stays.size - 1
}

fn Robot.fetch(edit self, drive: Size, tape: TapeId) {
  proved require @is_free(drive) and drive <= @stays.size and @is_in_slot(tape)
  claim if (old self).has_not_idled() and (old @loaded).is_empty() { @has_not_idled() }

  fetch = Span { start: @arm_free_at, end: @arm_free_at + @library.arm.fetch_seconds.units }
  loaded_at = fetch.end + @library.drive.load_seconds.units
  ejected_at = loaded_at + @library.drive.unload_seconds.units
  @loaded.push(@stays.size)
  @stays.push(Stay { tape, drive, fetch, loaded_at, ejected_at })
  @arm_free_at = fetch.end
}

// Adds a pass to a stay, after any that it has.
fn Robot.run(edit self, mount: Size, duration: Millis) {
  proved require mount < @stays.size and @stays[mount].put_back is none and duration >= 0

  edit stay = @stays[mount]
  start = stay.loaded_at + stay.passes
  stay.passes += duration
  stay.ejected_at += duration
  @turns.push(Turn { mount, start, end: start + duration })
}

// Puts back the cartridge that's ejected first, and returns the drive that it leaves free.
fn Robot.put_back_first(edit self) -> Size {
  claim @is_free(result)
  claim if (old self).has_not_idled() { @has_not_idled() }

  first = @loaded.find_min_by(i => @stays[i].ejected_at) else panic("a drive is loaded")
  edit stay = @stays[@loaded.remove(first)]
  start = max(@arm_free_at, stay.ejected_at)
  @arm_free_at = start + @library.arm.return_seconds.units
  stay.put_back = Span { start, end: @arm_free_at }
  stay.drive
}
