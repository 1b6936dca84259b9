// What a choice of copies costs one priority's customers and the drives, and when another is
// better.
import ./jobs { Job }
import ./library { Library, Millis }
import ./restore { Priority, Restore }
import ./timing

pub data Cost { wait: i128, drive_time: Millis }

pub fn of(library: Library, restore: Restore, queue: [Job], priority: Priority) -> Cost {
  claim timing.of(library, restore, queue) returns _
  claim result.wait == timing.total_wait(library, restore, queue, priority)
  claim result.drive_time == jobs.drive_time(library, queue)

  Cost {
    wait: timing.total_wait(library, restore, queue, priority),
    drive_time: jobs.drive_time(library, queue),
  }
}

// Saving drive time isn't enough, since the rival may have urgent files wait for another tape.
pub fn Cost.beats(self, other: Cost) -> Bool {
  saved = other.wait - @wait
  saved > 0 and saved >= @drive_time - other.drive_time
}

pub fn pays(
  library: Library,
  restore: Restore,
  queue: [Job],
  rival: [Job],
  priority: Priority,
) -> Bool {
  of(library, restore, rival, priority).beats(of(library, restore, queue, priority))
}
