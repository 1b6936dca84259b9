// Which tapes are loaded, and the most urgent priority that each is loaded for.
import ./choice { has_healthy_copy }
import ./restore { File, FileCopy, FileId, Priority, Restore, TapeId }

pub type Needs = Map<TapeId, Priority>

// Whether the tape will be loaded anyway, for this file's priority or a more urgent one.
pub fn is_in_time(needed_at: Needs, tape: TapeId, file: File) -> Bool {
  needed_at.get(tape) is some(priority) and priority <= file.priority
}

pub fn copies_in_time(needed_at: Needs, file: File) -> List<FileCopy> {
  file.healthy_copies().filter(source => is_in_time(needed_at, source.tape, file))
}

// The first of those copies, by the place of its tape in some order, and then by its number.
pub fn first_in_time<Place: Ordered>(
  needed_at: Needs,
  file: File,
  place_of: fn(TapeId) -> Place,
) -> FileCopy? {
  claim (result is not none) == any source in file.copies { can_use(needed_at, file, source) }
  claim if result is some(first) { file.copies.has(first) and can_use(needed_at, file, first) }
  claim if result is some(first) {
    every other in file.copies {
      if can_use(needed_at, file, other) {
        (place_of(first.tape), first.number) <= (place_of(other.tape), other.number)
      }
    }
  }

  copies_in_time(needed_at, file).min_by(source => (place_of(source.tape), source.number))
}

pub spec fn can_use(needed_at: Needs, file: File, source: FileCopy) -> Bool {
  source.health == :healthy and is_in_time(needed_at, source.tape, file)
}

// Each file that has a healthy copy has one in time.
pub spec fn are_enough(restore: Restore, needed_at: Needs) -> Bool {
  every file in restore.files {
    if has_healthy_copy(file) {
      any source in file.copies { can_use(needed_at, file, source) }
    }
  }
}

// Some file of this priority or a more urgent one is only in time on this tape.
pub spec fn is_essential(
  restore: Restore,
  needed_at: Needs,
  tape: TapeId,
  priority: Priority,
) -> Bool {
  any file in restore.files {
    file.priority <= priority and depends_on(needed_at, file, tape)
  }
}

spec fn depends_on(needed_at: Needs, file: File, tape: TapeId) -> Bool {
  has_healthy_copy(file) and every source in file.copies {
    if can_use(needed_at, file, source) { source.tape == tape }
  }
}

// The search for few tapes can stop with one to spare, for the restore or for a priority. This puts
// each tape off until a priority can't do without it, and drops it if none has to have it.
pub fn tightened(restore: Restore, proposed: Needs) -> Needs {
  require restore.files.all(
    file => file.healthy_copies().is_empty() or not copies_in_time(proposed, file).is_empty()
  )
  claim are_enough(restore, result)
  claim every tape, priority in result { is_essential(restore, result, tape, priority) }

  files_on = files_by_tape(restore)
  tapes = proposed.keys()
  var needed_at = copy proposed
  for at, tape in tapes {
    invariant every each, priority in needed_at {
      tapes[at..].has(each) or is_essential(restore, needed_at, each, priority)
    }

    put_off(restore, edit needed_at, tape, files_on[Int(tape)])
  }

  needed_at
}

fn put_off(restore: Restore, edit needed_at: Needs, tape: TapeId, files: [FileId]) {
  proved require are_enough(restore, needed_at) and are_files_on(restore, files, Int(tape))
  claim are_enough(restore, needed_at)
  claim every each, priority in needed_at {
    (old needed_at).get(each) is some(before)
      and (before == priority or (each == tape and before <= priority))
  }

  claim if needed_at.get(tape) is some(priority) {
    is_essential(restore, needed_at, tape, priority)
  }

  dependent = files.filter(
    id => copies_in_time(needed_at, restore.files[id]).all(source => source.tape == tape)
  )
  prove every id, file in restore.files {
    if depends_on(needed_at, file, tape) {
      any each in dependent { Int(each) == id }
    }
  }

  if dependent.min_by(id => restore.files[id].priority) is some(first) {
    needed_at[tape] = restore.files[first].priority
  } else {
    needed_at.swap_remove(tape)
  }
}

spec fn is_on(file: File, tape: Int) -> Bool {
  any source in file.copies { source.health == :healthy and Int(source.tape) == tape }
}

spec fn are_files_on(restore: Restore, files: [FileId], tape: Int) -> Bool {
  (every id in files {
    Int(id) < restore.files.size and is_on(restore.files[id], tape)
  })
    and every id, file in restore.files {
      if is_on(file, tape) {
        any each in files { Int(each) == id }
      }
    }
}

// The files that have a healthy copy on each tape. One with two copies there is listed twice.
fn files_by_tape(restore: Restore) -> List<List<FileId>> {
  claim every tape, files in result { are_files_on(restore, files, tape) }

  var files_on = List.filled(restore.tapes.size, List<FileId>())
  for id, file in restore.files {
    for source in file.copies {
      if source.health == :healthy { files_on[Int(source.tape)].push(FileId(id)) }
    }
  }

  files_on
}
