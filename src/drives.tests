import ./fixtures { small_library }
import ./robot { on_own_tapes, schedule }

test "Drives agrees with the schedule" (extra_drives: u8, pass_seconds: List<u8>) {
  library = small_library(1 + Int(extra_drives) % 4)
  passes = on_own_tapes(pass_seconds.map(seconds => Int(seconds)))
  mounts = schedule(library, passes).mounts
  var drives = Drives.new(library), latest = Map<Size, Size>()
  for turn, mount in mounts {
    expect drives.load(passes[turn]) == mount.loaded_at
    latest[mount.drive] = turn
    expect drives.still_loaded().sorted() == latest.values().sorted()
  }
}

test "Drives agrees with the schedule where tapes have several passes" (
  extra_drives: u8,
  drawn: List<(u8, u8)>,
) {
  library = small_library(1 + Int(extra_drives) % 4)
  passes = drawn.map(((tape, tens)) => Pass {
    tape: TapeId(Int(tape) % 6),
    duration: Int(tens) % 8 * 10_000,
  })

  var drives = Drives.new(library)
  for i, turn in schedule(library, passes).turns { expect drives.give_out(passes[i]) == turn.start }
}
