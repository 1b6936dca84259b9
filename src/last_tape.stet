// With one drive, a customer waits out the whole of each of their tapes except the last. So their
// finish depends only on which tape that is.
import ./jobs { Job }
import ./library { Library, Millis }
import ./motion
import ./read_order
import ./restore { Restore }

// There's one drive, several priorities and one most urgent customer.
pub fn is_promised(library: Library, restore: Restore, queue: [Job]) -> Bool {
  library.drives == 1
    and restore.has_several_priorities()
    and queue.first() is some(first)
    and restore.count_waiting(first.priority) == 1
}

// No other order of the most urgent tapes, each read as planned, has their files read sooner.
pub spec fn is_soonest(library: Library, restore: Restore, queue: [Job]) -> Bool {
  urgent = queue.filter(job => job.priority == queue[0].priority)
  every other: List<Job> {
    if is_permutation(other, urgent) {
      finish(library, restore, urgent) <= finish(library, restore, other)
    }
  }
}

// When the last tape's urgent files have been read, if one drive takes the tapes in this order.
spec fn finish(library: Library, restore: Restore, order: [Job]) -> Int {
  last = order.last() else return 0
  loading = library.arm.fetch_seconds.units + library.drive.load_seconds.units
  unloading = library.drive.unload_seconds.units + library.arm.return_seconds.units
  order[..order.size - 1].sum(job => loading + read_order.duration(library, job.reads) + unloading)
    + loading
    + urgent_end(library, restore, last)
}

// Ends the most urgent tapes with the one that has the most left to do after its urgent files.
pub fn settled(library: Library, restore: Restore, queue: [Job]) -> List<Job> {
  claim is_permutation(result, queue)
  claim if is_promised(library, restore, result) { is_soonest(library, restore, result) }

  var order = copy queue
  if not is_promised(library, restore, queue) { return order }
  tails = queue.filter(job => job.priority == queue[0].priority).map(job => {
    read_order.duration(library, job.reads) - urgent_end(library, restore, job)
  })

  longest = tails.find_max_by(tail => tail) else panic("the first job is among them")
  last = tails.size - 1
  if tails[longest] > tails[last] { order.swap(longest, last) }
  order
}

// The time from a tape's being loaded until its most urgent files have been read.
fn urgent_end(library: Library, restore: Restore, job: Job) -> Millis {
  last = job.reads.find_last_where(item => restore.files[item.file].priority == job.priority)
    else panic("a job has its most urgent file's priority")
  motion.time_pass(library, read_order.extents(job.reads)).reads[last].end
}
