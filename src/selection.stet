// Settles which copies are read, by timing whole choices. choice.stet takes one file at a time, so
// it may split neighbors between two mirrored tapes, and have both read nearly end to end.
import graph { UnionFind }
import ./choice { has_healthy_copy }
import ./jobs { Job }
import ./library { Library }
import ./plain
import ./read_order { Router }
import ./restore { Read, Restore }

pub fn queue(library: Library, restore: Restore) -> List<Job> {
  claim every job in result { job.is_sound(restore) }
  claim every job in result { read_order.is_no_slower_than_by_number(library, job.reads) }
  claim every id, file in restore.files {
    jobs.times_read(result, id) == Int(has_healthy_copy(file))
  }

  claim jobs.have_different_tapes(result) and jobs.are_in_priority_order(result)
  claim jobs.drive_time(library, result)
    <= jobs.time_to_read(library, restore, plain.choose_copies(restore, result))

  var router = Router.new(library)
  var reads = choice.choose_copies(library, restore)
  first = jobs.queue(edit router, restore, reads)
  reads = blend(edit router, restore, reads, plain.choose_copies(restore, first))

  // This one makes urgent tapes take longer, so it has to save more time than it adds to them.
  reads =
    blend(edit router, restore, reads, on_urgent_tapes(restore, first, reads), delay_weight: 2)
  var best = jobs.queue(edit router, restore, reads)

  // The blends only propose, and this keeps the promise. Each round saves time, so it ends.
  loop {
    rival = plain.choose_copies(restore, best)
    if jobs.tape_times(edit router, restore, rival).sum() >= jobs.drive_time(library, best) {
      return best
    }

    best = jobs.queue(edit router, restore, rival)
  }
}

// Moves each read to the most urgent tape that has a healthy copy. The plain choice can't mend a
// mirror that's read end to end for urgent files, if the other mirror's label comes first.
fn on_urgent_tapes(restore: Restore, queue: [Job], reads: [Read]) -> List<Read> {
  loaded_for = Map.of(queue, job => (job.tape, job.priority))
  reads.map(item => {
    loaded = restore.files[item.file].healthy_copies().filter(source => loaded_for.has(source.tape))
    first = loaded.min_by(source => {
      (loaded_for[source.tape], restore.tapes[source.tape][..], source.number)
    })

    Read { ..item, source: first else panic("the queue reads this file") }
  })
}

// Takes the rival's copies wherever they save drive time. Tapes that would trade files form a
// group, and each group is decided by itself, so that a gain in one can't hide waste in another.
// Time that's added to a tape counts `delay_weight` times.
fn blend(
  edit router: Router,
  restore: Restore,
  reads: [Read],
  rival: [Read],
  delay_weight: Int = 1,
) -> List<Read> {
  rival_of = Map.of(rival, item => (item.file, item))
  pairs = reads.map(item => (item, rival_of.get(item.file) else panic("both read the same files")))
  var groups = UnionFind.new()
  for (ours, theirs) in pairs {
    _ = groups.union(Int(ours.source.tape), Int(theirs.source.tape))
  }

  before = jobs.tape_times(edit router, restore, reads)
  var extra_time = List.filled(restore.tapes.size, 0)
  for tape, after in jobs.tape_times(edit router, restore, rival) {
    change = after - before[tape]
    extra_time[groups.find(tape)] += if change > 0 { delay_weight * change } else { change }
  }

  pairs.map(((ours, theirs)) => {
    if extra_time[groups.find(Int(ours.source.tape))] < 0 { theirs } else { ours }
  })
}
