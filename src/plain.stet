// The plain choice of copies, which is the yardstick for any other. Each file comes from the first
// loaded tape, by label, that has a healthy copy, and from the lowest-numbered one there.
import ./jobs { Job }
import ./needs
import ./restore { File, FileCopy, FileId, Priority, Read, Restore, TapeId }

// The copy is healthy, and its tape is loaded for this file's priority or a more urgent one.
pub spec fn is_usable(queue: [Job], file: File, source: FileCopy) -> Bool {
  file.copies.has(source)
    and source.health == :healthy
    and any job in queue { job.tape == source.tape and job.priority <= file.priority }
}

pub spec fn comes_before(restore: Restore, a: FileCopy, b: FileCopy) -> Bool {
  if max(Int(a.tape), Int(b.tape)) >= restore.tapes.size { return false }
  restore.tapes[a.tape] < restore.tapes[b.tape]
    or (restore.tapes[a.tape] == restore.tapes[b.tape] and a.number < b.number)
}

// A queue that reads a file has a usable copy of it.
pub proof fn has_usable_copy(restore: Restore, queue: [Job], id: Int) {
  require every job in queue { job.is_sound(restore) }
  require 0 <= id < restore.files.size and jobs.times_read(queue, id) > 0
  claim any source in restore.files[id].copies { is_usable(queue, restore.files[id], source) }
}

// Chooses among the tapes of this queue. With several priorities, a file passes over a tape that's
// loaded only for less urgent ones.
pub fn choose_copies(restore: Restore, queue: [Job]) -> List<Read> {
  proved require jobs.have_different_tapes(queue)
  claim every item in result {
    Int(item.file) < restore.files.size and is_usable(queue, restore.files[item.file], item.source)
  }

  claim every item in result {
    every other in restore.files[item.file].copies {
      if is_usable(queue, restore.files[item.file], other) {
        not comes_before(restore, other, item.source)
      }
    }
  }

  claim every id, file in restore.files {
    result.count(item => Int(item.file) == id)
      == Int(any source in file.copies { is_usable(queue, file, source) })
  }

  loaded_for = Map.of(queue, job => (job.tape, job.priority))
  var reads = List<Read>()
  for at, file in restore.files {
    invariant every id, each in restore.files {
      reads.count(item => Int(item.file) == id)
        == Int(id < at and any source in each.copies { is_usable(queue, each, source) })
    }

    usable = needs.copies_in_time(loaded_for, file)
    first = usable.min_by(source => (restore.tapes[source.tape][..], source.number)) else continue
    reads.push(Read { file: FileId(at), source: first })
  }

  reads
}

// The plain choice for the files that these jobs read, if their tapes' labels were in this order.
pub fn in_order(restore: Restore, order: [Job]) -> List<Read> {
  loaded_for = Map.of(order, job => (job.tape, job.priority))
  place_of = Map.of_pairs(List.filled_by(order.size, place => (order[place].tape, place)))
  jobs.reads_by_file(order).map(item => {
    usable = needs.copies_in_time(loaded_for, restore.files[item.file])
    first = usable.min_by(source => (place_of[source.tape], source.number))
    Read { ..item, source: first else panic("one of the jobs reads this file") }
  })
}
