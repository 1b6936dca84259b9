// With one drive, a customer waits out the whole of each of their tapes except the last. So their
// finish depends only on which tape that is.
import ./library { Library, Millis }
import ./model
import ./motion
import ./passes { Pass }
import ./read_order
import ./restore { Customer, Priority, Read, Restore }
import ./timetable { Placement }
import ./timing { Timing }

part proofs/last_tape

// There's one drive, several priorities and one most urgent customer.
pub fn is_promised(library: Library, restore: Restore, queue: [Pass]) -> Bool {
  restore.customers_differ_in_priority() and has_lone_customer(library, restore, queue)
}

// There's one drive and one most urgent customer.
pub fn has_lone_customer(library: Library, restore: Restore, queue: [Pass]) -> Bool {
  library.drives == 1
    and queue.first() is some(first)
    and restore.count_waiting(first.priority) == 1
}

pub spec fn is_settled(library: Library, restore: Restore, queue: [Pass]) -> Bool {
  not is_promised(library, restore, queue) or is_soonest(library, restore, queue)
}

// The passes that have the queue's first priority.
pub spec fn front(queue: [Pass]) -> [Pass] {
  queue[..queue.find_where(pass => pass.priority != queue[0].priority) else queue.size]
}

// The same promise for a first round that's express, whatever comes after it.
pub spec fn is_front_settled(library: Library, restore: Restore, queue: [Pass]) -> Bool {
  first = queue.first() else return true
  library.drives > 1
    or restore.count_waiting(first.priority) != 1
    or is_soonest(library, restore, front(queue))
}

// No other order of the tapes, each read as planned, has the most urgent files read sooner.
pub spec fn is_soonest(library: Library, restore: Restore, queue: [Pass]) -> Bool {
  first = queue.first() else return true
  every other: List<Pass> {
    if is_permutation(other, queue) {
      finish(library, restore, queue, first.priority)
        <= finish(library, restore, other, first.priority)
    }
  }
}

// Something is read for this customer, and everyone else for whom anything is read is less urgent.
pub spec fn is_alone_in_front(restore: Restore, queue: [Pass], id: Int) -> Bool {
  0 <= id < restore.customers.size
    and (any pass in queue { pass.serves(restore.customers[id]) })
    and every other, customer in restore.customers {
      if other != id and any pass in queue { pass.serves(customer) } {
        customer.priority > restore.customers[id].priority
      }
    }
}

// However else the tapes are ordered, `timing.of` gives this customer no sooner a finish.
pub spec fn no_order_is_sooner(
  library: Library,
  restore: Restore,
  queue: [Pass],
  finishes: [Millis?],
  id: Int,
) -> Bool {
  opaque
  0 <= id < finishes.size and finishes[id] is some(time) and every other: List<Pass> {
    every times: Timing {
      if is_permutation(other, queue) and times.is_for(library, restore, other) {
        id < times.finishes.size and times.finishes[id] is some(later) and time <= later
      }
    }
  }
}

// How many passes at the front of the queue have its first priority.
fn urgent_count(queue: [Pass]) -> Size {
  claim result <= queue.size
  claim every i in 0..result { queue[i].priority == queue[0].priority }
  claim result == queue.size or queue[result].priority != queue[0].priority

  queue.find_where(pass => pass.priority != queue[0].priority) else queue.size
}

// When the files of the most urgent priority have been read, if one drive takes the tapes in this
// order. `finish_is_given` shows that it's the time that their customer is given.
spec fn finish(library: Library, restore: Restore, order: [Pass], priority: Priority) -> Int {
  opaque
  last = order.find_last_where(pass => pass.priority == priority) else return 0
  order[..last].sum(pass => stay(library, pass))
    + library.arm.fetch_seconds.units
    + library.drive.load_seconds.units
    + wait_on(library, restore, order[last])
}

// From the start of a tape's fetch until it's back in its slot.
spec fn stay(library: Library, pass: Pass) -> Int {
  library.arm.fetch_seconds.units
    + library.drive.load_seconds.units
    + model.pass_time(library, pass.extents())
    + library.drive.unload_seconds.units
    + library.arm.return_seconds.units
}

pub fn settled(library: Library, restore: Restore, queue: [Pass]) -> List<Pass> {
  claim is_permutation(result, queue)
  claim if passes.are_in_priority_order(queue) {
    passes.are_in_priority_order(result) and is_settled(library, restore, result)
  }

  if is_promised(library, restore, queue) { soonest(library, restore, queue) } else { queue }
}

// Ends the most urgent tapes with the one that has the most left to do after its urgent files.
pub fn soonest(library: Library, restore: Restore, queue: [Pass]) -> List<Pass> {
  require queue.size > 0
  claim is_permutation(result, queue)
  claim if passes.are_in_priority_order(queue) {
    passes.are_in_priority_order(result) and is_soonest(library, restore, result)
  }

  var order = copy queue
  last = urgent_count(queue) - 1
  tails = queue[..last + 1].map(pass => {
    read_order.duration(library, pass.reads) - urgent_end(library, restore, pass)
  })

  longest = tails.find_max_by(time => time) else panic("the first pass is among them")
  if tails[longest] > tails[last] { order.swap(longest, last) }

  prove every other: List<Pass> {
    if passes.are_in_priority_order(queue) and is_permutation(other, order) {
      finish(library, restore, order, order[0].priority)
        <= finish(library, restore, other, order[0].priority)
    }
  } by {
    longest_tail_is_best(library, restore, order, last, other)
  }

  order
}

// How long a tape is still read and rewound after its most urgent files.
spec fn tail(library: Library, restore: Restore, pass: Pass) -> Int {
  model.pass_time(library, pass.extents()) - wait_on(library, restore, pass)
}

// The time from a tape's being loaded until its most urgent files have been read.
spec fn wait_on(library: Library, restore: Restore, pass: Pass) -> Int {
  last = pass.reads.find_last_where(item => is_urgent(restore, pass, item)) else return 0
  model.read_end(library, pass.extents(), last + 1)
}

spec fn is_urgent(restore: Restore, pass: Pass, item: Read) -> Bool {
  restore.files.get(Int(item.file)) is some(file) and file.priority == pass.priority
}

fn urgent_end(library: Library, restore: Restore, pass: Pass) -> Millis {
  claim result == wait_on(library, restore, pass)

  last = pass.reads.find_last_where(item => restore.files[item.file].priority == pass.priority)
    else panic("a pass has its most urgent file's priority")
  motion.time_pass(library, read_order.extents(pass.reads)).reads[last].end
}
