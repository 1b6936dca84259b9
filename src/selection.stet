// Settles which copies are read, by timing whole choices. choice.stet takes one file at a time, so
// it may split neighbors between two mirrored tapes, and have both read nearly end to end.
import ./choice { has_healthy_copy }
import ./jobs { Job }
import ./library { Library }
import ./plain
import ./read_order { Router }
import ./restore { Restore }

pub fn queue(library: Library, restore: Restore) -> List<Job> {
  claim every job in result { job.is_sound(restore) }
  claim every job in result { read_order.is_no_slower_than_by_number(library, job.reads) }
  claim every id, file in restore.files {
    jobs.times_read(result, id) == Int(has_healthy_copy(file))
  }

  claim jobs.have_different_tapes(result) and jobs.are_in_priority_order(result)
  claim jobs.drive_time(library, result)
    <= jobs.time_to_read(library, restore, plain.choose_copies(restore, result))

  var router = Router.new(library)
  var best = jobs.queue(edit router, restore, choice.choose_copies(library, restore))

  // Each round saves time, so this ends.
  loop {
    rival = plain.choose_copies(restore, best)
    if jobs.tape_times(edit router, restore, rival).sum() >= jobs.drive_time(library, best) {
      return best
    }

    best = jobs.queue(edit router, restore, rival)
  }
}
