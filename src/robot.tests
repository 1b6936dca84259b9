import ./fixtures { small_library }

// Each pass is on a tape of its own.
pub fn on_own_tapes(pass_seconds: [Int]) -> List<Booking> {
  List.filled_by(pass_seconds.size, i => Booking {
    tape: TapeId(i),
    duration: pass_seconds[i] * 1000,
  })
}

// Each mount's drive, and the seconds at which its fetch and its return begin.
fn trips(drives: Int, pass_seconds: [Int]) -> List<(Int, Int, Int)> {
  schedule(small_library(drives), on_own_tapes(pass_seconds)).mounts
    .map(mount => (Int(mount.drive), mount.fetch.start / 1000, mount.put_back.start / 1000))
}

test "one drive takes its cartridges in turn" {
  expect trips(1, [100, 50]) == [(0, 0, 145), (0, 153, 248)]
}

test "the next cartridge goes to the drive that ejects first" {
  expect trips(2, [1000, 100, 100]) == [(0, 0, 1045), (1, 10, 155), (1, 163, 308)]
}

test "when two drives eject at once, one waits for the arm" {
  expect trips(2, [110, 100, 0, 0]) == [(0, 0, 155), (1, 10, 173), (0, 163, 208), (1, 181, 226)]
}

test "spare drives stay idle" {
  expect trips(Int.max_value(), [0]) == [(0, 0, 45)]
  expect trips(3, []).is_empty()
}

// Each pass has a tape and its seconds. Returns its mount, its drive and the second that it starts.
fn starts(drives: Int, passes: [(Size, Int)]) -> List<(Int, Int, Int)> {
  bookings =
    passes.map(((tape, seconds)) => Booking { tape: TapeId(tape), duration: seconds * 1000 })
  Timetable { mounts, placements } = schedule(small_library(drives), bookings)
  placements.map(
    placement => (Int(placement.mount), Int(mounts[placement.mount].drive), placement.start / 1000)
  )
}

test "a cartridge that's still in a drive goes straight on to its next pass" {
  expect starts(1, [(0, 100), (0, 50), (1, 5)]) == [(0, 0, 25), (0, 0, 125), (1, 0, 228)]
}

test "a cartridge stays though another drive is free, and later passes are given out meanwhile" {
  expect starts(3, [(0, 100), (0, 50), (1, 5)]) == [(0, 0, 25), (0, 0, 125), (1, 1, 35)]
}

test "a drive isn't free until the last of its passes is over" {
  expect starts(2, [(0, 10), (1, 100), (0, 500), (2, 5)])
    == [(0, 0, 25), (1, 1, 35), (0, 0, 35), (2, 1, 188)]
}

test "a cartridge that made room for another is fetched again, to the first drive that's free" {
  expect starts(2, [(0, 10), (1, 100), (2, 500), (0, 5)])
    == [(0, 0, 25), (1, 1, 35), (2, 0, 88), (3, 1, 188)]
}

test "if two drives eject at once, the cartridge that was fetched first makes room" {
  expect starts(2, [(0, 10), (1, 100), (0, 100), (2, 5)])[3] == (2, 0, 188)
}
