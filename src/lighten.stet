// Reads urgent files from lighter tapes, where that saves their customers at least as much waiting
// as it adds in drive time.
import ./jobs { Job }
import ./library { Library }
import ./light
import ./ordering { Orderer }
import ./restore { Priority, Restore }
import ./timing

pub fn lightened(edit orderer: Orderer, queue: [Job]) -> List<Job> {
  claim light.is_no_better(orderer.library, orderer.restore, result)

  // Each round cuts the wait, so it ends. The second finds the same copies as the first.
  var best = copy queue
  loop {
    priority = best.first()?.priority else return best
    rival = orderer.order(light.choose_copies(orderer.restore, best, priority))
    if not pays(orderer.library, orderer.restore, best, rival, priority) { return best }
    best = rival
  }
}

// Saving drive time isn't enough, since the rival may have urgent files wait for another tape.
fn pays(
  library: Library,
  restore: Restore,
  queue: [Job],
  rival: [Job],
  priority: Priority,
) -> Bool {
  saved = timing.total_wait(library, restore, queue, priority)
    - timing.total_wait(library, restore, rival, priority)
  saved > 0 and saved >= jobs.drive_time(library, rival) - jobs.drive_time(library, queue)
}
