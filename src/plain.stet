// The plain choice of copies, which any other is held to. Each file comes from the first loaded
// tape, by label, that has a healthy copy, and from the lowest-numbered one there.
import ./choice
import ./needs
import ./passes { Pass }
import ./restore { File, FileCopy, FileId, Priority, Read, Restore }

// The copy is healthy, and its tape is loaded for this file's priority or a more urgent one.
pub spec fn is_usable(queue: [Pass], file: File, source: FileCopy) -> Bool {
  file.copies.has(source)
    and source.health == :healthy
    and any pass in queue { pass.tape == source.tape and pass.priority <= file.priority }
}

// The reads are a whole choice of copies, each of which is usable in the queue.
pub spec fn is_choice_for(restore: Restore, queue: [Pass], reads: [Read]) -> Bool {
  choice.is_whole(restore, reads)
    and every item in reads { is_usable(queue, restore.files[item.file], item.source) }
}

pub spec fn comes_before(restore: Restore, a: FileCopy, b: FileCopy) -> Bool {
  if max(Int(a.tape), Int(b.tape)) >= restore.tapes.size { return false }
  restore.tapes[a.tape] < restore.tapes[b.tape]
    or (restore.tapes[a.tape] == restore.tapes[b.tape] and a.number < b.number)
}

// A queue that reads a file has a usable copy of it.
pub proof fn has_usable_copy(restore: Restore, queue: [Pass], id: Int) {
  require every pass in queue { pass.is_sound(restore) }
  require 0 <= id < restore.files.size and passes.times_read(queue, id) > 0
  claim any source in restore.files[id].copies { is_usable(queue, restore.files[id], source) }
}

// Chooses among the tapes of this queue. With several priorities, a file passes over a tape that's
// loaded only for less urgent ones.
pub fn by_label(restore: Restore, queue: [Pass]) -> List<Read> {
  proved require passes.have_different_tapes(queue)
  claim every item in result {
    Int(item.file) < restore.files.size and is_usable(queue, restore.files[item.file], item.source)
  }

  claim every item in result {
    every other in restore.files[item.file].copies {
      if is_usable(queue, restore.files[item.file], other) {
        not comes_before(restore, other, item.source)
      }
    }
  }

  claim every id, file in restore.files {
    result.count(item => Int(item.file) == id)
      == Int(any source in file.copies { is_usable(queue, file, source) })
  }

  loaded_for = Map.of(queue, pass => (pass.tape, pass.priority))
  var reads = List<Read>()
  for at, file in restore.files {
    invariant every id, each in restore.files {
      reads.count(item => Int(item.file) == id)
        == Int(id < at and any source in each.copies { is_usable(queue, each, source) })
    }

    first = needs.first_in_time(loaded_for, file, tape => restore.tapes[tape][..]) else continue
    reads.push(Read { file: FileId(at), source: first })
  }

  reads
}

// No usable copy is on an earlier tape, or has a lower number on the same one.
spec fn is_first_in(order: [Pass], file: File, first: FileCopy) -> Bool {
  every other in file.copies {
    every i, a in order {
      every j, b in order {
        if a.tape == first.tape and b.tape == other.tape and is_usable(order, file, other) {
          i < j or (i == j and first.number <= other.number)
        }
      }
    }
  }
}

// The plain choice for the files that these passes read, if their tapes' labels were in this order.
pub fn in_order(restore: Restore, order: [Pass]) -> List<Read> {
  claim result.map(item => item.file) == passes.reads_by_file(order).map(item => item.file)
  claim every item in result {
    Int(item.file) < restore.files.size and is_usable(order, restore.files[item.file], item.source)
  }

  claim if passes.have_different_tapes(order) {
    every item in result { is_first_in(order, restore.files[item.file], item.source) }
  }

  loaded_for = Map.of(order, pass => (pass.tape, pass.priority))
  place_of = Map.of_pairs(List.filled_by(order.size, place => (order[place].tape, Int(place))))
  prove if passes.have_different_tapes(order) {
    every place, pass in order {
      loaded_for.get(pass.tape) == pass.priority and place_of.get(pass.tape) == place
    }
  }

  passes.reads_by_file(order).map(item => {
    first = needs.first_in_time(loaded_for, restore.files[item.file], tape => place_of[tape])
    Read { ..item, source: first else panic("one of the passes reads this file") }
  })
}
