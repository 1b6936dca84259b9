// Tells how long one priority's customers would wait, without planning the whole restore again. The
// priorities are settled in turn, the most urgent first.
import ./drives { Drives }
import ./library { Library, Millis }
import ./motion
import ./passes { Pass }
import ./read_order
import ./restore { Customer, FileId }
import ./timetable { Booking }

// What the passes that are settled so far will do.
pub type Forecast { drives: Drives, read_at: Map<FileId, Millis> = Map() }

pub fn Forecast.new(library: Library) -> Forecast { Forecast { drives: Drives.new(library) } }

pub fn Forecast.settle(edit self, pass: Pass) {
  times = motion.time_pass(@drives.library, read_order.extents(pass.reads))
  start = @drives.give_out(Booking { tape: pass.tape, duration: times.duration })
  for k, item in pass.reads { @read_at[item.file] = start + times.reads[k].end }
}

// The passes of the next priority, and its customers. Both are known by their indexes.
pub type Level {
  drives: Drives,
  pub readonly bookings: List<Booking>,
  // whether an earlier round has left each pass's tape in a drive
  pub readonly in_drives: List<Bool>,
  pub readonly waits: List<List<Wait>>,  // for each pass
  earlier: List<Millis>,                 // when each customer's files in settled passes are read
}

// How long after a pass starts a customer's files in it have been read.
pub data Wait { customer: Size, usual: Millis, hurried: Millis }

fn Wait.end(self, is_hurried: Bool) -> Millis {
  if is_hurried { @hurried } else { @usual }
}

// `hurried` has the same passes as `usual`, with their urgent files first.
pub fn Forecast.level(self, customers: [Customer], usual: [Pass], hurried: [Pass]) -> Level {
  usual_ends = read_ends(@drives.library, usual)
  hurried_ends = read_ends(@drives.library, hurried)
  var waits = List.filled(usual.size, List<Wait>())
  for at, customer in customers {
    var wait_on = Map<Size, Wait>()
    for file in customer.files {
      (pass, end) = usual_ends.get(file) else continue
      edit wait = wait_on.get_or_insert(pass, Wait { customer: at, usual: 0, hurried: 0 })
      wait.usual = max(wait.usual, end)
      wait.hurried = max(wait.hurried, hurried_ends[file].1)
    }

    for pass, wait in wait_on { waits[pass].push(wait) }
  }

  Level {
    drives: @drives,
    bookings: usual.map(pass => Booking {
      tape: pass.tape,
      duration: read_order.duration(@drives.library, pass.reads),
    }),
    in_drives: usual.map(pass => @drives.holds(pass.tape)),
    waits,
    earlier: customers.map(each => each.files.filter_map(file => @read_at.get(file)).max() else 0),
  }
}

// Each file's pass, and how long after that starts the file has been read.
fn read_ends(library: Library, queue: [Pass]) -> Map<FileId, (Size, Millis)> {
  var ends = Map<FileId, (Size, Millis)>()
  for i, pass in queue {
    times = motion.time_pass(library, read_order.extents(pass.reads))
    for k, item in pass.reads { ends[item.file] = (i, times.reads[k].end) }
  }

  ends
}

pub fn Level.as_queued(self) -> List<Size> { List.filled_by(@bookings.size, pass => Size(pass)) }

// How long after the pass starts the customers are done with it.
pub fn Level.last_end(self, pass: Size, is_hurried: Bool) -> Millis {
  @waits[pass].map(wait => wait.end(is_hurried)).max()
    else panic("a pass has a file of its own priority")
}

pub fn Level.gains_by_hurrying(self, pass: Size) -> Bool {
  @waits[pass].sum(wait => i128(wait.usual - wait.hurried)) > 0
}

// When each pass starts, and whether it's the level's last on its drive. Only those may be
// hurried, since a longer pass there can't hold up another of the level's tapes.
pub data Load { at: Millis, is_last: Bool }

pub fn Level.loads(self, order: [Size]) -> List<Load> {
  var drives = copy @drives, loads = List.filled(order.size, Load { at: 0, is_last: false })
  for pass in order {
    // This is the search's inner loop, so it only looks for a tape that may be in a drive.
    loads[pass].at = if @in_drives[pass] {
      drives.give_out(@bookings[pass])
    } else {
      drives.load(@bookings[pass])
    }
  }

  for number in drives.still_loaded() {
    if order.get(number - @drives.given_out) is some(pass) { loads[pass].is_last = true }
  }

  loads
}

// The sum of the customers' finish times.
pub fn Level.total_wait(self, loads: [Load], is_hurried: fn(Size) -> Bool) -> i128 {
  var finishes = copy @earlier
  for pass, waits in @waits {
    hurries = is_hurried(pass)
    for wait in waits {
      finishes[wait.customer] = max(finishes[wait.customer], loads[pass].at + wait.end(hurries))
    }
  }

  finishes.sum(finish => i128(finish))
}
