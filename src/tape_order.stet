// Searches for the order of one priority's tapes in which its customers wait least, added up. The
// answer isn't always the best.
import ./forecast { Level }

// Returns the indexes of the level's passes. `work` is about how many passes and waits it may look
// at.
pub fn find(level: Level, work: Int) -> List<Size> {
  queued = level.as_queued()
  var starts: List<List<Size>> = [
    queued,
    busy_tapes_last(level),
    queued.sorted_by(pass => level.bookings[pass].duration),
  ]
  if level.in_drives.has(true) {
    starts += starts.map(start => start.sorted_by(pass => not level.in_drives[pass]))
  }

  tries = work / starts.size / (queued.size + level.waits.sum(waits => waits.size))
  starts.map(start => improved(level, start, tries)).min_by(order => estimate(level, order))
    else panic("there are at least three starts")
}

// The customers' total wait, if each drive's last tape is hurried wherever that helps on the tape.
fn estimate(level: Level, order: [Size]) -> i128 {
  loads = level.loads(order)
  level.total_wait(loads, pass => loads[pass].is_last and level.gains_by_hurrying(pass))
}

// Keeps the customers in their turns. Each one's tapes begin with those that take long to reach
// their files, and end with those that have much left to do afterward.
fn busy_tapes_last(level: Level) -> List<Size> {
  var last_pass_of = Map<Size, Size>()
  for pass, waits in level.waits {
    for wait in waits { last_pass_of[wait.customer] = pass }
  }

  level.as_queued().sorted_by(pass => {
    turn = level.waits[pass].map(wait => last_pass_of[wait.customer]).min()
    before = level.last_end(pass, level.gains_by_hurrying(pass))
    after = level.bookings[pass].duration - before
    (turn else panic("a pass has a file of its own priority"), after - before)
  })
}

// Moves one pass at a time, until no move helps or the tries run out. The last places matter most,
// so they're tried first.
fn improved(level: Level, start: [Size], tries: Int) -> List<Size> {
  var best = copy start, least = estimate(level, start), tries_left = tries
  loop {
    before = least
    for to in reverse 0..best.size {
      for from in 0..best.size {
        if from == to { continue }
        if tries_left == 0 { return best }
        tries_left -= 1

        var order = copy best
        pass = order.remove(from)
        order.insert(to, pass)
        total = estimate(level, order)
        if total < least {
          best = order
          least = total
        }
      }
    }

    if least == before { return best }
  }
}
