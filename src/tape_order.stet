// Searches for the order of one priority's tapes in which its customers wait least, added up. The
// answer isn't always the best.
import ./forecast { Level }

// Returns the indexes of the level's jobs. `work` is about how many jobs and waits it may look at.
pub fn find(level: Level, work: Int) -> List<Size> {
  queued = level.as_queued()
  var starts: List<List<Size>> = [
    queued,
    busy_tapes_last(level),
    queued.sorted_by(job => level.bookings[job].duration),
  ]
  if level.in_drives.has(true) {
    starts += starts.map(start => start.sorted_by(job => not level.in_drives[job]))
  }

  tries = work / starts.size / (queued.size + level.waits.sum(waits => waits.size))
  starts.map(start => improved(level, start, tries)).min_by(order => estimate(level, order))
    else panic("there are at least three starts")
}

// The customers' total wait, if each drive's last tape is hurried wherever that helps on the tape.
fn estimate(level: Level, order: [Size]) -> i128 {
  loads = level.loads(order)
  level.total_wait(loads, job => loads[job].is_last and level.gains_by_hurrying(job))
}

// Keeps the customers in their turns. Each one's tapes begin with those that take long to reach
// their files, and end with those that have much left to do afterward.
fn busy_tapes_last(level: Level) -> List<Size> {
  var last_job_of = Map<Size, Size>()
  for job, waits in level.waits {
    for wait in waits { last_job_of[wait.customer] = job }
  }

  level.as_queued().sorted_by(job => {
    turn = level.waits[job].map(wait => last_job_of[wait.customer]).min()
    before = level.last_end(job, level.gains_by_hurrying(job))
    after = level.bookings[job].duration - before
    (turn else panic("a job has a file of its own priority"), after - before)
  })
}

// Moves one job at a time, until no move helps or the tries run out. The last places matter most,
// so they're tried first.
fn improved(level: Level, start: [Size], tries: Int) -> List<Size> {
  var best = copy start, least = estimate(level, start), tries_left = tries
  loop {
    before = least
    for to in reverse 0..best.size {
      for from in 0..best.size {
        if from == to { continue }
        if tries_left == 0 { return best }
        tries_left -= 1

        var order = copy best
        job = order.remove(from)
        order.insert(to, job)
        total = estimate(level, order)
        if total < least {
          best = order
          least = total
        }
      }
    }

    if least == before { return best }
  }
}
