// What a choice of copies costs one priority's customers and the drives, and when another is
// better.
import ./jobs { Job }
import ./library { Library, Millis }
import ./restore { Priority, Restore }
import ./timing

pub data Cost { wait: i128, drive_time: Millis }

pub fn of(library: Library, restore: Restore, queue: [Job], priority: Priority) -> Cost {
  claim timing.of(library, restore, queue) returns _
  claim result.wait == timing.total_wait(library, restore, queue, priority)
  claim result.drive_time == jobs.drive_time(library, queue)

  Cost {
    wait: timing.total_wait(library, restore, queue, priority),
    drive_time: jobs.drive_time(library, queue),
  }
}

// Saving drive time isn't enough, since the rival may have urgent files wait for another tape.
pub fn Cost.beats(self, other: Cost) -> Bool {
  saved = other.wait - @wait
  saved > 0 and saved >= @drive_time - other.drive_time
}

pub fn pays(
  library: Library,
  restore: Restore,
  queue: [Job],
  rival: [Job],
  priority: Priority,
) -> Bool {
  of(library, restore, rival, priority).beats(of(library, restore, queue, priority))
}

// From the most urgent customers down to any priority but the least urgent, no more waiting is
// added than the drive time that's `saved`. If none is saved, none is added.
pub spec fn adds_no_unpaid_wait(
  restore: Restore,
  before: [Millis?],
  after: [Millis?],
  saved: Int,
) -> Bool {
  every priority: Int {
    if any customer in restore.customers {
      customer.files.size > 0 and customer.priority > priority
    } {
      wait_down_to(restore, after, priority) - wait_down_to(restore, before, priority)
        <= max(saved, 0)
    }
  }
}

spec fn wait_down_to(restore: Restore, finishes: [Millis?], priority: Int) -> Int {
  range_list(0, min(restore.customers.size, finishes.size)).sum(id => {
    if restore.customers[id].priority <= priority { finishes[id] else 0 } else { 0 }
  })
}

// The rival saves drive time, and at least as much as it adds in waiting.
pub fn is_worth_the_wait(library: Library, restore: Restore, queue: [Job], rival: [Job]) -> Bool {
  claim if result {
    jobs.drive_time(library, rival) < jobs.drive_time(library, queue)
  }

  jobs.drive_time(library, rival) < jobs.drive_time(library, queue)
    and pays_for_its_wait(library, restore, queue, rival)
}

// The rival adds no more waiting than it saves in drive time. If it saves none, it adds none.
pub fn pays_for_its_wait(library: Library, restore: Restore, queue: [Job], rival: [Job]) -> Bool {
  saved = max(jobs.drive_time(library, queue) - jobs.drive_time(library, rival), 0)
  before = timing.of(library, restore, queue).finishes
  var added_at = Map<Priority, i128>(), added = i128(0)
  for id, after in timing.of(library, restore, rival).finishes {
    added_at.get_or_insert(restore.customers[id].priority, 0) += (after else 0)
      - (before[id] else 0)
  }

  priorities = restore.asked_priorities().sorted()
  for priority in priorities[..priorities.size - 1] {
    added += added_at[priority]
    if added > saved { return false }
  }

  true
}
