// With one drive, a customer waits out the whole of each of their tapes except the last. So their
// finish depends only on which tape that is.
import ./jobs { Job }
import ./library { Library, Millis }
import ./motion
import ./read_order
import ./restore { Restore }

// There's one drive, several priorities and one most urgent customer.
pub fn is_promised(library: Library, restore: Restore, queue: [Job]) -> Bool {
  library.drives == 1
    and restore.has_several_priorities()
    and queue.first() is some(first)
    and restore.count_waiting(first.priority) == 1
}

pub spec fn is_settled(library: Library, restore: Restore, queue: [Job]) -> Bool {
  not is_promised(library, restore, queue) or is_soonest(library, restore, queue)
}

// No other order of the most urgent tapes, each read as planned, has their files read sooner.
pub spec fn is_soonest(library: Library, restore: Restore, queue: [Job]) -> Bool {
  urgent = queue[..urgent_count(queue)]
  every other: List<Job> {
    if is_permutation(other, urgent) {
      finish(library, restore, urgent) <= finish(library, restore, other)
    }
  }
}

// How many jobs at the front of the queue have its first priority.
fn urgent_count(queue: [Job]) -> Size {
  claim result <= queue.size
  claim every i in 0..result { queue[i].priority == queue[0].priority }
  claim result == queue.size or queue[result].priority != queue[0].priority

  queue.find_where(job => job.priority != queue[0].priority) else queue.size
}

// When the last tape's urgent files have been read, if one drive takes the tapes in this order.
spec fn finish(library: Library, restore: Restore, order: [Job]) -> Int {
  last = order.last() else return 0
  order[..order.size - 1].sum(job => stay(library, job))
    + library.arm.fetch_seconds.units
    + library.drive.load_seconds.units
    + urgent_end(library, restore, last)
}

// From the start of a tape's fetch until it's back in its slot.
spec fn stay(library: Library, job: Job) -> Int {
  library.arm.fetch_seconds.units
    + library.drive.load_seconds.units
    + read_order.duration(library, job.reads)
    + library.drive.unload_seconds.units
    + library.arm.return_seconds.units
}

// Ends the most urgent tapes with the one that has the most left to do after its urgent files.
pub fn settled(library: Library, restore: Restore, queue: [Job]) -> List<Job> {
  claim is_permutation(result, queue)
  claim if jobs.are_in_priority_order(queue) {
    jobs.are_in_priority_order(result) and is_settled(library, restore, result)
  }

  var order = copy queue
  if not is_promised(library, restore, queue) { return order }
  last = urgent_count(queue) - 1
  tails = queue[..last + 1].map(job => {
    read_order.duration(library, job.reads) - urgent_end(library, restore, job)
  })

  longest = tails.find_max_by(time => time) else panic("the first job is among them")
  if tails[longest] > tails[last] { order.swap(longest, last) }
  prove urgent_count(order) == last + 1
  spec urgent = order[..last + 1]
  prove every job in urgent {
    tail(library, restore, job) <= tail(library, restore, urgent[last])
  }

  prove every other: List<Job> {
    if is_permutation(other, urgent) {
      finish(library, restore, urgent) <= finish(library, restore, other)
    }
  } by {
    longest_tail_is_best(library, restore, urgent, other)
  }

  order
}

// Every order takes as long in all, and the customer doesn't wait for the last tape's tail.
proof fn longest_tail_is_best(library: Library, restore: Restore, order: [Job], other: [Job]) {
  require order.size > 0 and is_permutation(other, order)
  require every job in order {
    tail(library, restore, job) <= tail(library, restore, order[order.size - 1])
  }

  claim finish(library, restore, order) <= finish(library, restore, other)
}

// How long a tape is still read and rewound after its most urgent files.
spec fn tail(library: Library, restore: Restore, job: Job) -> Int {
  read_order.duration(library, job.reads) - urgent_end(library, restore, job)
}

// The time from a tape's being loaded until its most urgent files have been read.
fn urgent_end(library: Library, restore: Restore, job: Job) -> Millis {
  last = job.reads.find_last_where(item => restore.files[item.file].priority == job.priority)
    else panic("a job has its most urgent file's priority")
  motion.time_pass(library, read_order.extents(job.reads)).reads[last].end
}
