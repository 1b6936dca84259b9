import ./fixtures { small_library }

// Each mount's drive, and the seconds at which its fetch and its return begin.
fn trips(drives: Int, pass_seconds: [Int]) -> List<(Int, Int, Int)> {
  schedule(small_library(drives), pass_seconds.map(seconds => seconds * 1000))
    .map(mount => (Int(mount.drive), mount.fetch.start / 1000, mount.put_back.start / 1000))
}

test "one drive takes its cartridges in turn" {
  expect trips(1, [100, 50]) == [(0, 0, 145), (0, 153, 248)]
}

test "the next cartridge goes to the drive that ejects first" {
  expect trips(2, [1000, 100, 100]) == [(0, 0, 1045), (1, 10, 155), (1, 163, 308)]
}

test "when two drives eject at once, one waits for the arm" {
  expect trips(2, [110, 100, 0, 0]) == [(0, 0, 155), (1, 10, 173), (0, 163, 208), (1, 181, 226)]
}

test "spare drives stay idle" {
  expect trips(Int.max_value(), [0]) == [(0, 0, 45)]
  expect trips(3, []).is_empty()
}

test "Drives agrees with the schedule" (extra_drives: u8, pass_seconds: List<u8>) {
  library = small_library(1 + Int(extra_drives) % 4)
  passes = pass_seconds.map(seconds => Int(seconds) * 1000)
  mounts = schedule(library, passes)
  var drives = Drives.new(library), latest = Map<Size, Size>()
  for turn, mount in mounts {
    expect drives.load(passes[turn]) == mount.loaded_at
    latest[mount.drive] = turn
    expect drives.still_loaded().sorted() == latest.values().sorted()
  }
}
