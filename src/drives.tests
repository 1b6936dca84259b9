import ./fixtures { small_library }
import ./robot { on_own_tapes, schedule }

test "Drives agrees with the schedule" (extra_drives: u8, pass_seconds: List<u8>) {
  library = small_library(1 + Int(extra_drives) % 4)
  bookings = on_own_tapes(pass_seconds.map(seconds => Int(seconds)))
  mounts = schedule(library, bookings).mounts
  var drives = Drives.new(library), latest = Map<Size, Size>()
  for i, mount in mounts {
    expect drives.load(bookings[i]) == mount.loaded_at
    latest[mount.drive] = i
    expect drives.still_loaded().sorted() == latest.values().sorted()
  }
}

test "Drives agrees with the schedule where tapes have several passes" (
  extra_drives: u8,
  drawn: List<(u8, u8)>,
) {
  library = small_library(1 + Int(extra_drives) % 4)
  bookings = drawn.map(((tape, tens)) => Booking {
    tape: TapeId(Int(tape) % 6),
    duration: Int(tens) % 8 * 10_000,
  })

  var drives = Drives.new(library)
  for i, placement in schedule(library, bookings).placements {
    expect drives.give_out(bookings[i]) == placement.start
  }
}
