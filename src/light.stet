// The light choice of copies, which limits how long urgent customers may wait. It moves their files
// to the loaded tapes that have the fewest bytes to read for less urgent files.
import ./choice
import ./cost
import ./library { Library }
import ./ordering
import ./passes { Pass }
import ./plain
import ./restore { File, FileCopy, Priority, Read, Restore, TapeId }

// The light choice doesn't save the most urgent customers more waiting than it adds in drive time.
pub spec fn is_no_better(library: Library, restore: Restore, queue: [Pass]) -> Bool {
  first = queue.first() else return true
  rival = ordering.as_usual(library, restore, on_lightest_tapes(restore, queue, first.priority))
  gains_nothing(library, restore, queue, rival, first.priority)
}

// The rival doesn't save this priority's customers more waiting than it adds in drive time.
pub spec fn gains_nothing(
  library: Library,
  restore: Restore,
  queue: [Pass],
  rival: [Pass],
  priority: Priority,
) -> Bool {
  before = cost.of(library, restore, queue, priority)
  after = cost.of(library, restore, rival, priority)
  before.wait - after.wait <= max(after.drive_time - before.drive_time, 0)
}

// Orders the copies on loaded tapes. Ties go to the first label, and then the lowest number.
spec fn is_lighter(
  restore: Restore,
  priority: Priority,
  a: FileCopy,
  on_a: Pass,
  b: FileCopy,
  on_b: Pass,
) -> Bool {
  (load_a, load_b) = (load(restore, on_a, priority), load(restore, on_b, priority))
  if load_a != load_b { return load_a < load_b }
  plain.comes_before(restore, a, b)
}

// The bytes that the pass reads for files that are less urgent than this.
spec fn load(restore: Restore, pass: Pass, priority: Priority) -> Int {
  pass.reads.sum(item => {
    if restore.files.get(Int(item.file)) is some(file) and file.priority > priority {
      item.source.extent.size
    } else {
      0
    }
  })
}

// The read is from a loaded tape, and no healthy copy on one is lighter.
spec fn is_lightest(restore: Restore, queue: [Pass], priority: Priority, item: Read) -> Bool {
  any pass in queue {
    pass.tape == item.source.tape and every other in queue {
      every source in restore.files[item.file].copies {
        if source.health == :healthy and source.tape == other.tape {
          not is_lighter(restore, priority, source, other, item.source, pass)
        }
      }
    }
  }
}

// The reads are a choice of copies, and add no tape to the queue.
pub spec fn is_choice_among(restore: Restore, queue: [Pass], reads: [Read]) -> Bool {
  choice.is_whole(restore, reads) and passes.adds_no_tape(queue, reads)
}

// Starts from the queue's copies, and moves the files of this priority.
pub fn on_lightest_tapes(restore: Restore, queue: [Pass], priority: Priority) -> List<Read> {
  claim if passes.are_whole(restore, queue) { choice.is_whole(restore, result) }
  claim if passes.are_whole(restore, queue) { passes.adds_no_tape(queue, result) }
  claim every item in result {
    restore.files[item.file].priority == priority or any pass in queue { pass.reads.has(item) }
  }

  claim if passes.have_different_tapes(queue) {
    every item in result {
      if restore.files[item.file].priority == priority {
        is_lightest(restore, queue, priority, item)
      }
    }
  }

  bytes_on = Map.of(queue, pass => (pass.tape, less_urgent_bytes(restore, pass, priority)))
  moved = passes.reads_by_file(queue).map(item => {
    file = restore.files[item.file]
    if file.priority != priority { return item }
    Read { ..item, source: lightest_copy(restore, bytes_on, file) }
  })

  prove if passes.have_different_tapes(queue) {
    every pass in queue { bytes_on.get(pass.tape) == load(restore, pass, priority) }
  }

  prove every tape, _ in bytes_on {
    any pass in queue { pass.tape == tape }
  }

  prove every item in moved {
    if restore.files[item.file].priority == priority {
      has_fewest_bytes(restore, bytes_on, restore.files[item.file], item.source)
    }
  }

  moved
}

// The choice that demotes a spare tape. This priority's files move off it, to the others that are
// loaded for that priority.
pub fn demoting(restore: Restore, queue: [Pass], priority: Priority, tape: TapeId) -> List<Read> {
  claim if passes.are_whole(restore, queue) { is_choice_among(restore, queue, result) }
  claim result.size == passes.reads_by_file(queue).size
  claim if passes.have_different_tapes(queue)
      and every pass in queue { pass.is_sound(restore) and pass.priority >= priority } {
    other_urgent = queue.filter(pass => pass.priority == priority and pass.tape != tape)
    every i, item in passes.reads_by_file(queue) {
      if item.source.tape == tape and restore.files[item.file].priority == priority {
        result[i].file == item.file and is_lightest(restore, other_urgent, priority, result[i])
      } else {
        result[i] == item
      }
    }
  }

  others = queue.filter(pass => pass.priority == priority and pass.tape != tape)
  gathered_on(restore, queue, priority, others)
}

// Starts from the queue's copies. Each file of this priority that isn't read from one of the kept
// tapes moves to the lightest of them.
pub fn gathered_on(
  restore: Restore,
  queue: [Pass],
  priority: Priority,
  kept: [Pass],
) -> List<Read> {
  claim if passes.are_whole(restore, queue) { choice.is_whole(restore, result) }
  claim if passes.adds_no_tape(queue, kept) and passes.are_whole(restore, queue) {
    passes.adds_no_tape(queue, result)
  }

  claim result.size == passes.reads_by_file(queue).size
  claim if passes.have_different_tapes(kept) {
    every i, item in passes.reads_by_file(queue) {
      if restore.files[item.file].priority == priority
          and every pass in kept { pass.tape != item.source.tape } {
        result[i].file == item.file and is_lightest(restore, kept, priority, result[i])
      } else {
        result[i] == item
      }
    }
  }

  bytes_on = Map.of(kept, pass => (pass.tape, less_urgent_bytes(restore, pass, priority)))
  prove if passes.have_different_tapes(kept) {
    every pass in kept { bytes_on.get(pass.tape) == load(restore, pass, priority) }
  }

  prove every tape, _ in bytes_on {
    any pass in kept { pass.tape == tape }
  }

  passes.reads_by_file(queue).map(item => {
    file = restore.files[item.file]
    if file.priority != priority or bytes_on.has(item.source.tape) { return item }
    Read { ..item, source: lightest_copy(restore, bytes_on, file) }
  })
}

spec fn has_fewest_bytes(
  restore: Restore,
  bytes_on: Map<TapeId, Int>,
  file: File,
  best: FileCopy,
) -> Bool {
  bytes_on.has(best.tape) and every other in file.copies {
    if other.health == :healthy and bytes_on.has(other.tape) {
      bytes_on[best.tape] < bytes_on[other.tape]
        or (bytes_on[best.tape] == bytes_on[other.tape]
          and not plain.comes_before(restore, other, best))
    }
  }
}

fn lightest_copy(restore: Restore, bytes_on: Map<TapeId, Int>, file: File) -> FileCopy {
  claim file.copies.has(result) and result.health == :healthy
  claim has_fewest_bytes(restore, bytes_on, file, result)

  file.healthy_copies().filter(source => bytes_on.has(source.tape)).min_by(source => {
    (bytes_on[source.tape], restore.tapes[source.tape][..], source.number)
  }) else panic("one of these tapes has a healthy copy")
}

fn less_urgent_bytes(restore: Restore, pass: Pass, priority: Priority) -> Int {
  claim result == load(restore, pass, priority)

  pass.reads
    .filter(item => restore.files[item.file].priority > priority)
    .sum(item => Int(item.source.extent.size))
}
