// When the drives and the arm do what, and the rules that they have to keep. robot.stet makes a
// timetable, and drives.stet forecasts one.
import ./library { Library, Millis }
import ./motion { Span }
import ./restore { TapeId }

// All that a timetable needs to know of a pass. `duration` is how long it takes to read and rewind
// the tape.
pub data Booking { tape: TapeId, duration: Millis }

// Where a pass is in the timetable. `mount` is an index of the mounts, and the times are when it
// leaves the load point and is back there.
pub data Placement { mount: Size, start: Millis, end: Millis }

// One cartridge's stay in a drive.
pub data Mount {
  tape: TapeId,
  drive: Size,  // counted from 0
  fetch: Span,  // the arm's trip from the slot to the drive
  loaded_at: Millis,
  ejected_at: Millis,
  put_back: Span,  // the arm's trip back to the slot
}

// The mounts are in the order that they're fetched, and there's a placement for each booking.
pub data Timetable { mounts: List<Mount>, placements: List<Placement> }

pub spec fn are_apart(a: Span, b: Span) -> Bool { a.end <= b.start or b.end <= a.start }

// Every step is given its full time, including `busy` to read and rewind the tape.
pub spec fn Mount.has_time_for(self, library: Library, busy: Int) -> Bool {
  0 <= @fetch.start
    and @fetch.end == @fetch.start + library.arm.fetch_seconds.units
    and @loaded_at == @fetch.end + library.drive.load_seconds.units
    and @ejected_at == @loaded_at + busy + library.drive.unload_seconds.units
    and @ejected_at <= @put_back.start
    and @put_back.end == @put_back.start + library.arm.return_seconds.units
}

pub spec fn drives_hold_one_at_a_time(library: Library, mounts: [Mount]) -> Bool {
  (every mount in mounts { mount.drive < library.drives }) and every j in 0..mounts.size {
    every i in 0..j {
      if mounts[i].drive == mounts[j].drive { mounts[i].put_back.end <= mounts[j].fetch.start }
    }
  }
}

// A cartridge is back in its slot before it's fetched again.
pub spec fn none_is_in_two_drives(mounts: [Mount]) -> Bool {
  every j in 0..mounts.size {
    every i in 0..j {
      if mounts[i].tape == mounts[j].tape { mounts[i].put_back.end <= mounts[j].fetch.start }
    }
  }
}

pub spec fn arm_carries_one_at_a_time(mounts: [Mount]) -> Bool {
  every i, a in mounts {
    every j, b in mounts {
      if i != j {
        are_apart(a.fetch, b.fetch)
          and are_apart(a.fetch, b.put_back)
          and are_apart(a.put_back, b.put_back)
      }
    }
  }
}

pub spec fn are_fetched_in_order(mounts: [Mount]) -> Bool {
  every j in 0..mounts.size {
    every i in 0..j { mounts[i].fetch.end <= mounts[j].fetch.start }
  }
}

// Each cartridge is put back as soon as it's ejected, and the next is then fetched at once.
pub spec fn leave_no_idle_time(mounts: [Mount]) -> Bool {
  every i, mount in mounts {
    mount.put_back.start == mount.ejected_at
      and mount.fetch.start == if i == 0 { 0 } else { mounts[i - 1].put_back.end }
  }
}

// How long these passes keep one mount's drive busy.
pub spec fn time_in(placements: [Placement], mount: Int) -> Int {
  placements.sum(placement => if placement.mount == mount {
    placement.end - placement.start
  } else {
    0
  })
}

// A mount's passes run back to back from when it's loaded, and it's unloaded after the last.
pub spec fn fill_their_mounts(library: Library, placements: [Placement], mounts: [Mount]) -> Bool {
  (every i, placement in placements {
    placement.mount < mounts.size
      and placement.start
        == mounts[placement.mount].loaded_at + time_in(placements[..i], placement.mount)
  }) and every m, mount in mounts { mount.has_time_for(library, time_in(placements, m)) }
}

// The pass lies between its cartridge's loading and its unloading.
pub spec fn Placement.is_during(self, mount: Mount) -> Bool {
  mount.loaded_at <= @start <= @end <= mount.ejected_at
}

// No cartridge is fetched before its first pass is given out, or without one.
pub spec fn are_fetched_as_needed(placements: [Placement], mounts: Int) -> Bool {
  (every m in 0..mounts {
    any placement in placements { placement.mount == m }
  })
    and every j, placement in placements {
      every m in 0..placement.mount {
        any i in 0..j { placements[i].mount == m }
      }
    }
}

// On a single drive, all that comes between two passes is any change of cartridge.
pub spec fn follow_at_once(library: Library, placements: [Placement]) -> Bool {
  to_load = library.arm.fetch_seconds.units + library.drive.load_seconds.units
  to_change = library.drive.unload_seconds.units + library.arm.return_seconds.units + to_load
  every i, placement in placements {
    placement.start
      == if i == 0 {
        to_load
      } else {
        placements[i - 1].end
          + if placement.mount == placements[i - 1].mount { 0 } else { to_change }
      }
  }
}
