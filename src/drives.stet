// Forecasts when `robot.schedule` would start each pass. It keeps no history, so it's cheap to copy
// and try another order on.
import ./library { Library, Millis }
import ./restore { TapeId }
import ./timetable { Booking }

pub type Drives {
  pub readonly library: Library,
  pub readonly given_out: Size = 0,  // how many passes it has given out
  // with the number of the pass that each tape in a drive was fetched for
  ejections: Heap<(Millis, Size, TapeId)> = Heap(),
  arm_free_at: Millis = 0,
}

pub fn Drives.new(library: Library) -> Drives { Drives { library } }

pub fn Drives.holds(self, tape: TapeId) -> Bool {
  @ejections.unordered().any(entry => entry.2 == tape)
}

// For a tape that's in no drive. Returns when it's loaded.
pub fn Drives.load(edit self, booking: Booking) -> Millis {
  if @ejections.size >= @library.drives {
    (ejected_at, _, _) = @ejections.pop(ejects_first) else panic("a drive is loaded")
    @arm_free_at = max(@arm_free_at, ejected_at) + @library.arm.return_seconds.units
  }

  @arm_free_at += @library.arm.fetch_seconds.units
  loaded_at = @arm_free_at + @library.drive.load_seconds.units
  @ejections.push(
    (loaded_at + booking.duration + @library.drive.unload_seconds.units, @given_out, booking.tape),
    ejects_first,
  )
  @given_out += 1
  loaded_at
}

// For any tape. Returns when the pass starts.
pub fn Drives.give_out(edit self, booking: Booking) -> Millis {
  (ejected_at, fetched_for, _) =
    @ejections.unordered().first_where(entry => entry.2 == booking.tape) else return @load(booking)
  @ejections.retain(entry => entry.2 != booking.tape, ejects_first)
  @ejections.push((ejected_at + booking.duration, fetched_for, booking.tape), ejects_first)
  @given_out += 1
  ejected_at - @library.drive.unload_seconds.units
}

fn ejects_first(a: (Millis, Size, TapeId), b: (Millis, Size, TapeId)) -> Bool {
  (a.0, a.1) < (b.0, b.1)
}

// The pass that each drive's latest tape was fetched for, counted from 0.
pub fn Drives.still_loaded(self) -> List<Size> { @ejections.unordered().map(entry => entry.1) }
