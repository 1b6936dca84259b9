// Settles which copies are read, by timing whole choices. choice.stet takes one file at a time, so
// it may split neighbors between two mirrored tapes, and have both read nearly end to end.
import graph { UnionFind }
import ./choice { has_healthy_copy }
import ./jobs { Job }
import ./library { Library }
import ./plain
import ./read_order { Router }
import ./restore { Read, Restore }

pub fn queue(library: Library, restore: Restore) -> List<Job> {
  claim every job in result { job.is_sound(restore) }
  claim every job in result { read_order.is_no_slower_than_by_number(library, job.reads) }
  claim every id, file in restore.files {
    jobs.times_read(result, id) == Int(has_healthy_copy(file))
  }

  claim jobs.have_different_tapes(result) and jobs.are_in_priority_order(result)
  claim jobs.drive_time(library, result)
    <= jobs.time_to_read(library, restore, plain.choose_copies(restore, result))

  var router = Router.new(library)
  chosen = choice.choose_copies(library, restore)
  first = jobs.queue(edit router, restore, chosen)
  reads = blend(edit router, restore, chosen, plain.choose_copies(restore, first))
  var best = jobs.queue(edit router, restore, reads)

  // The blend only proposes, and this keeps the promise. Each round saves time, so it ends.
  loop {
    rival = plain.choose_copies(restore, best)
    if jobs.tape_times(edit router, restore, rival).sum() >= jobs.drive_time(library, best) {
      return best
    }

    best = jobs.queue(edit router, restore, rival)
  }
}

// Takes the rival's copies wherever they save drive time. Tapes that would trade files form a
// group, and each group is decided by itself, so that a gain in one can't hide waste in another.
fn blend(edit router: Router, restore: Restore, reads: [Read], rival: [Read]) -> List<Read> {
  rival_of = Map.of(rival, item => (item.file, item))
  pairs = reads.map(item => (item, rival_of.get(item.file) else panic("both read the same files")))
  var groups = UnionFind.new()
  for (ours, theirs) in pairs {
    _ = groups.union(Int(ours.source.tape), Int(theirs.source.tape))
  }

  before = jobs.tape_times(edit router, restore, reads)
  var extra_time = List.filled(restore.tapes.size, 0)
  for tape, after in jobs.tape_times(edit router, restore, rival) {
    extra_time[groups.find(tape)] += after - before[tape]
  }

  pairs.map(((ours, theirs)) => {
    if extra_time[groups.find(Int(ours.source.tape))] < 0 { theirs } else { ours }
  })
}
