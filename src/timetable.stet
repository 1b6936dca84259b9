// When the drives and the arm do what, and the rules that they have to keep. robot.stet makes a
// timetable, and drives.stet forecasts one.
import ./library { Library, Millis }
import ./motion { Span }
import ./restore { TapeId }

// `duration` is how long it takes to read and rewind the tape.
pub data Pass { tape: TapeId, duration: Millis }

// When a pass leaves the load point and is back there. `mount` is an index of the mounts.
pub data Turn { mount: Size, start: Millis, end: Millis }

// One cartridge's stay in a drive.
pub data Mount {
  tape: TapeId,
  drive: Size,  // counted from 0
  fetch: Span,  // the arm's trip from the slot to the drive
  loaded_at: Millis,
  ejected_at: Millis,
  put_back: Span,  // the arm's trip back to the slot
}

// The mounts are in the order that they're fetched, and there's a turn for each pass.
pub data Timetable { mounts: List<Mount>, turns: List<Turn> }

pub spec fn are_apart(a: Span, b: Span) -> Bool { a.end <= b.start or b.end <= a.start }

// Every step is given its full time, including `passes` to read and rewind the tape.
pub spec fn Mount.has_time_for(self, library: Library, passes: Int) -> Bool {
  0 <= @fetch.start
    and @fetch.end == @fetch.start + library.arm.fetch_seconds.units
    and @loaded_at == @fetch.end + library.drive.load_seconds.units
    and @ejected_at == @loaded_at + passes + library.drive.unload_seconds.units
    and @ejected_at <= @put_back.start
    and @put_back.end == @put_back.start + library.arm.return_seconds.units
}

pub spec fn drives_hold_one_at_a_time(library: Library, mounts: [Mount]) -> Bool {
  (every mount in mounts { mount.drive < library.drives }) and every j in 0..mounts.size {
    every i in 0..j {
      if mounts[i].drive == mounts[j].drive { mounts[i].put_back.end <= mounts[j].fetch.start }
    }
  }
}

// A cartridge is back in its slot before it's fetched again.
pub spec fn none_is_in_two_drives(mounts: [Mount]) -> Bool {
  every j in 0..mounts.size {
    every i in 0..j {
      if mounts[i].tape == mounts[j].tape { mounts[i].put_back.end <= mounts[j].fetch.start }
    }
  }
}

pub spec fn arm_carries_one_at_a_time(mounts: [Mount]) -> Bool {
  every i, a in mounts {
    every j, b in mounts {
      if i != j {
        are_apart(a.fetch, b.fetch)
          and are_apart(a.fetch, b.put_back)
          and are_apart(a.put_back, b.put_back)
      }
    }
  }
}

pub spec fn are_fetched_in_order(mounts: [Mount]) -> Bool {
  every j in 0..mounts.size {
    every i in 0..j { mounts[i].fetch.end <= mounts[j].fetch.start }
  }
}

// Each cartridge is put back as soon as it's ejected, and the next is then fetched at once.
pub spec fn leave_no_idle_time(mounts: [Mount]) -> Bool {
  every i, mount in mounts {
    mount.put_back.start == mount.ejected_at
      and mount.fetch.start == if i == 0 { 0 } else { mounts[i - 1].put_back.end }
  }
}

// How long these turns keep one mount's drive busy.
pub spec fn time_in(turns: [Turn], mount: Int) -> Int {
  turns.sum(turn => if turn.mount == mount { turn.end - turn.start } else { 0 })
}

// A mount's passes run back to back from when it's loaded, and it's unloaded after the last.
pub spec fn fill_their_mounts(library: Library, turns: [Turn], mounts: [Mount]) -> Bool {
  (every i, turn in turns {
    turn.mount < mounts.size
      and turn.start == mounts[turn.mount].loaded_at + time_in(turns[..i], turn.mount)
  }) and every m, mount in mounts { mount.has_time_for(library, time_in(turns, m)) }
}

// The pass lies between its cartridge's loading and its unloading.
pub spec fn Turn.is_during(self, mount: Mount) -> Bool {
  mount.loaded_at <= @start <= @end <= mount.ejected_at
}

// No cartridge is fetched ahead of its first pass's turn, or without one.
pub spec fn are_fetched_as_needed(turns: [Turn], mounts: Int) -> Bool {
  (every m in 0..mounts {
    any turn in turns { turn.mount == m }
  })
    and every j, turn in turns {
      every m in 0..turn.mount {
        any i in 0..j { turns[i].mount == m }
      }
    }
}

// On a single drive, all that comes between two passes is any change of cartridge.
pub spec fn follow_at_once(library: Library, turns: [Turn]) -> Bool {
  to_load = library.arm.fetch_seconds.units + library.drive.load_seconds.units
  to_change = library.drive.unload_seconds.units + library.arm.return_seconds.units + to_load
  every i, turn in turns {
    turn.start
      == if i == 0 {
        to_load
      } else {
        turns[i - 1].end + if turn.mount == turns[i - 1].mount { 0 } else { to_change }
      }
  }
}
