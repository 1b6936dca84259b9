// What a choice of copies costs its customers in waiting and the drives in time, and when one may
// be traded for the other. `cuts_waiting_enough` spends drive time to save waiting, and
// `cuts_drive_time_enough` spends waiting to save drive time.
import ./library { Library, Millis }
import ./passes { Pass }
import ./restore { Priority, Restore, has_no_repeats }
import ./timing

part proofs/cost

pub data Cost { wait: i128, drive_time: Millis }

pub fn of(library: Library, restore: Restore, queue: [Pass], priority: Priority) -> Cost {
  claim timing.of(library, restore, queue) returns _
  claim result.wait == timing.total_wait(library, restore, queue, priority)
  claim result.drive_time == passes.drive_time(library, queue)

  Cost {
    wait: timing.total_wait(library, restore, queue, priority),
    drive_time: passes.drive_time(library, queue),
  }
}

// It saves waiting, and at least as much as it adds in drive time. Saving drive time alone isn't
// enough, since that may have urgent files wait for another tape.
pub fn Cost.cuts_waiting_enough(self, other: Cost) -> Bool {
  saved = other.wait - @wait
  saved > 0 and saved >= @drive_time - other.drive_time
}

// How often the time that another choice adds to a tape counts against what it saves on others.
// Counting it twice allows for the urgent customers whom that tape may keep waiting.
pub table DelayWeight | factor: Int {
  once                | 1
  twice               | 2
}

// What a tape's time `after` a change counts as.
pub fn DelayWeight.counted(self, before: Millis, after: Millis) -> Millis {
  if after > before { before + @factor * (after - before) } else { after }
}

// From the most urgent customers down to any priority but the least urgent, no more waiting is
// added than the drive time that's `saved`. If none is saved, none is added.
pub spec fn adds_no_unpaid_wait(
  restore: Restore,
  before: [Millis?],
  after: [Millis?],
  saved: Int,
) -> Bool {
  every priority: Int {
    if is_above_last(restore, priority) {
      growth(restore, before, after, priority) <= max(saved, 0)
    }
  }
}

spec fn is_above_last(restore: Restore, priority: Int) -> Bool {
  any customer in restore.customers { customer.files.size > 0 and customer.priority > priority }
}

spec fn growth(restore: Restore, before: [Millis?], after: [Millis?], priority: Int) -> Int {
  wait_down_to(restore, after, priority) - wait_down_to(restore, before, priority)
}

spec fn wait_down_to(restore: Restore, finishes: [Millis?], priority: Int) -> Int {
  range_list(0, min(restore.customers.size, finishes.size)).sum(id => {
    if restore.customers[id].priority <= priority { finishes[id] else 0 } else { 0 }
  })
}

// The rival saves drive time, and at least as much as it adds in waiting.
pub fn cuts_drive_time_enough(
  library: Library,
  restore: Restore,
  queue: [Pass],
  rival: [Pass],
) -> Bool {
  claim if result {
    passes.drive_time(library, rival) < passes.drive_time(library, queue)
  }

  passes.drive_time(library, rival) < passes.drive_time(library, queue)
    and drive_time_saved_covers_waiting(library, restore, queue, rival)
}

// The rival adds no more waiting than it saves in drive time. If it saves none, it adds none.
pub fn drive_time_saved_covers_waiting(
  library: Library,
  restore: Restore,
  queue: [Pass],
  rival: [Pass],
) -> Bool {
  claim result == adds_no_unpaid_wait(
    restore,
    timing.of(library, restore, queue).finishes,
    timing.of(library, restore, rival).finishes,
    passes.drive_time(library, queue) - passes.drive_time(library, rival),
  )

  saved = passes.drive_time(library, queue) - passes.drive_time(library, rival)
  before = timing.of(library, restore, queue).finishes
  after = timing.of(library, restore, rival).finishes
  most_wait_added(restore, before, after) <= max(saved, 0)
}

// The most that the waiting grows down to any priority but the least urgent, or 0 if it never does.
fn most_wait_added(restore: Restore, before: [Millis?], after: [Millis?]) -> i128 {
  proved require before.size == restore.customers.size and after.size == restore.customers.size
  claim result >= 0 and every priority: Int {
    if is_above_last(restore, priority) { growth(restore, before, after, priority) <= result }
  }

  claim result == 0 or any priority: Int {
    is_above_last(restore, priority) and growth(restore, before, after, priority) == result
  }

  added_at = added_by_priority(restore, before, after)
  least_urgent = restore.asked_priorities().max() else return 0
  priorities = added_at.keys().filter(priority => priority < least_urgent).sorted()
  prove every priority: Int {
    is_above_last(restore, priority) == (priority < least_urgent)
  }

  prove has_no_repeats(priorities)
  prove every j in 0..priorities.size {
    every i in 0..j { priorities[i] < priorities[j] }
  }

  prove every customer in restore.customers {
    customer.priority >= least_urgent or priorities.has(customer.priority)
  }

  prove every priority: Int {
    if priority <= 0 { growth(restore, before, after, priority) == 0 }
  }

  var added = i128(0), most = i128(0)
  spec var done = 0, worst = 0
  for at, priority in priorities {
    invariant done == if at == 0 { 0 } else { Int(priorities[at - 1]) }
    invariant added == growth(restore, before, after, done) and added <= most and 0 <= most
    invariant worst < least_urgent and most == growth(restore, before, after, worst)
    invariant every each: Int {
      if each <= done { growth(restore, before, after, each) <= most }
    }

    proof grows_at_customers(restore, before, after, done, priority)
    added += added_at[priority]
    spec worst = if added > most { Int(priority) } else { worst }
    most = max(most, added)
    spec done = priority
  }

  proof grows_at_customers(restore, before, after, done, least_urgent)
  most
}

fn added_by_priority(restore: Restore, before: [Millis?], after: [Millis?]) -> Map<Priority, i128> {
  proved require before.size == restore.customers.size and after.size == restore.customers.size
  claim every customer in restore.customers { result.has(customer.priority) }
  claim every priority: Priority {
    (result.get(priority) else 0) == added_among(restore, before, after, priority, after.size)
  }

  var added_at = Map<Priority, i128>()
  for id, customer in restore.customers {
    invariant every priority: Priority {
      (added_at.get(priority) else 0) == added_among(restore, before, after, priority, id)
    }

    added_at.get_or_insert(customer.priority, 0) += (after[id] else 0) - (before[id] else 0)
  }

  added_at
}
