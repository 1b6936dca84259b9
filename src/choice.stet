// Makes a first choice of each file's copy, which revision.stet revises. It aims first for few
// tapes in all, then for few tapes ahead of each priority's finish, and then for little winding.
import ./cover
import ./library { Library, Millis }
import ./motion { Extent }
import ./needs { Needs, copies_in_time, is_in_time }
import ./read_order
import ./restore { File, FileCopy, FileId, Priority, Read, Restore, TapeId }

pub spec fn has_healthy_copy(file: File) -> Bool {
  any source in file.copies { source.health == :healthy }
}

// The read is of a copy that the catalog lists for that file, and calls healthy.
pub spec fn is_sound(restore: Restore, item: Read) -> Bool {
  Int(item.file) < restore.files.size
    and restore.files[item.file].copies.has(item.source)
    and item.source.health == :healthy
}

// There's one sound read of each file that has a healthy copy, and no other.
pub spec fn is_whole(restore: Restore, reads: [Read]) -> Bool {
  (every item in reads { is_sound(restore, item) }) and every id, file in restore.files {
    reads.count(item => Int(item.file) == id) == Int(has_healthy_copy(file))
  }
}

// The reads have this tape loaded for this priority or a more urgent one.
pub spec fn is_loaded_for(
  restore: Restore,
  reads: [Read],
  tape: TapeId,
  priority: Priority,
) -> Bool {
  any item in reads {
    is_sound(restore, item)
      and item.source.tape == tape
      and restore.files[item.file].priority <= priority
  }
}

// No file has a tape loaded early. Each is read from one that a file at least as urgent can't do
// without, since no other tape that's loaded as urgently has a healthy copy of that.
pub spec fn loads_none_early(restore: Restore, reads: [Read]) -> Bool {
  opaque
  every item in reads {
    is_sound(restore, item) and any file in restore.files {
      file.priority <= restore.files[item.file].priority
        and has_only(restore, reads, file, item.source.tape)
    }
  }
}

pub spec fn has_only(restore: Restore, reads: [Read], file: File, tape: TapeId) -> Bool {
  has_healthy_copy(file) and every source in file.copies {
    if source.health == :healthy and is_loaded_for(restore, reads, source.tape, file.priority) {
      source.tape == tape
    }
  }
}

pub fn first_choice(library: Library, restore: Restore) -> List<Read> {
  claim is_whole(restore, result) and loads_none_early(restore, result)

  var chooser = Chooser.new(library, restore), reads = List<Read>()
  spec needed_at = chooser.needed_at
  for at, file in restore.files {
    invariant identical(chooser.needed_at, needed_at)
    invariant every item in reads {
      is_sound(restore, item) and is_in_time(needed_at, item.source.tape, restore.files[item.file])
    }

    if chooser.choose(file) is some(source) { reads.push(Read { file: FileId(at), source }) }
  }

  proof in_time_is_never_early(restore, needed_at, reads)
  reads
}

proof fn in_time_is_never_early(restore: Restore, needed_at: Needs, reads: [Read]) {
  require every tape, priority in needed_at {
    needs.is_essential(restore, needed_at, tape, priority)
  }

  require every item in reads {
    is_sound(restore, item) and is_in_time(needed_at, item.source.tape, restore.files[item.file])
  }

  claim loads_none_early(restore, reads)
}

type Chooser { library: Library, needed_at: Needs, laps: SideTable<TapeId, Lap> }

fn Chooser.new(library: Library, restore: Restore) -> Chooser {
  claim needs.are_enough(restore, result.needed_at)
  claim every tape, priority in result.needed_at {
    needs.is_essential(restore, result.needed_at, tape, priority)
  }

  var tapes = cover.few_tapes(restore.files.map(healthy_tapes).filter(each => not each.is_empty()))
  swap_for_quicker_tapes(library, restore, edit tapes)
  needed_at = needs.tightened(restore, first_needed(restore, tapes))

  // The files that leave no choice come first, so that the others can fit in around them.
  var laps = SideTable<TapeId, Lap>.filled(restore.tapes, Lap {})
  for file in restore.files {
    usable = copies_in_time(needed_at, file)
    if usable is [source] { laps[source.tape].add(library, source.extent) }
  }

  Chooser { library, needed_at, laps }
}

fn Chooser.choose(edit self, file: File) -> FileCopy? {
  claim (result is not none) == has_healthy_copy(file)
  claim if result is some(source) { file.copies.has(source) and source.health == :healthy }
  claim if any source in file.copies { needs.can_use(@needed_at, file, source) } {
    result is some(source) and is_in_time(@needed_at, source.tape, file)
  }

  claim identical(@needed_at, old @needed_at)

  healthy = file.healthy_copies()
  best = try healthy.min_by(source => {
    is_late = not is_in_time(@needed_at, source.tape, file)
    (is_late, @laps[source.tape].detour(@library, source.extent))
  })

  @laps[best.tape].add(@library, best.extent)
  best
}

pub fn healthy_tapes(file: File) -> List<TapeId> {
  Set.of(file.healthy_copies().map(source => source.tape)).keys()
}

// Replaces a tape where another, such as its mirror, can do the same work in less time.
fn swap_for_quicker_tapes(library: Library, restore: Restore, edit tapes: Set<TapeId>) {
  var files_on = SideTable<TapeId, List<FileId>>.filled(restore.tapes, [])
  for id: FileId, file in restore.files {
    for tape in healthy_tapes(file) { files_on[tape].push(id) }
  }

  for tape in tapes.keys() {
    tapes.swap_remove(tape)
    stranded = files_on[tape].filter(
      id => not healthy_tapes(restore.files[id]).any(other => tapes.has(other))
    )
    rivals = healthy_tapes(restore.files[stranded.first() else continue])
    times = rivals.filter_map(rival => (try time_on_tape(library, restore, stranded, rival), rival))
    quickest = times.min() else panic("the tape itself holds these files")
    tapes.add(quickest.1)
  }
}

// Returns none unless the tape has a healthy copy of each file.
fn time_on_tape(library: Library, restore: Restore, files: [FileId], tape: TapeId) -> Millis? {
  var reads = List<Read>()
  for file in files {
    copies = restore.files[file].healthy_copies()
    reads.push(Read { file, source: try copies.first_where(source => source.tape == tape) })
  }

  read_order.duration(library, read_order.quickest(library, reads))
}

// Gives each tape the most urgent priority that needs it. Each priority adds as few as it can.
fn first_needed(restore: Restore, tapes: Set<TapeId>) -> Needs {
  var needed_at = Needs()
  by_priority = restore.files.sorted_by(file => file.priority)
  for files in by_priority.chunks_by(file => file.priority) {
    options = files
      .map(file => healthy_tapes(file).filter(tape => tapes.has(tape)))
      .filter(each => not each.is_empty() and not each.any(tape => needed_at.has(tape)))
    for tape in cover.few_tapes(options) { needed_at[tape] = files[0].priority }
  }

  needed_at
}

// The extents chosen so far on one tape, in the order that one lap would pass them. It's a rough
// stand-in for the route, which would be too slow to find again for every copy.
type Lap { extents: List<Extent> = [] }

fn Lap.place_of(self, library: Library, extent: Extent) -> Size {
  key = (motion.lap_position(library.tape, extent.offset), extent.offset)
  @extents.partition_point(
    other => (motion.lap_position(library.tape, other.offset), other.offset) < key
  )
}

// Does nothing if the extent is already there.
fn Lap.add(edit self, library: Library, extent: Extent) {
  place = @place_of(library, extent)
  if @extents.get(place) != extent { @extents.insert(place, extent) }
}

// How much longer the lap would take with this extent in it.
fn Lap.detour(self, library: Library, extent: Extent) -> Millis {
  place = @place_of(library, extent)
  head = if place == 0 { 0 } else { @extents[place - 1].end() }
  motion.seek_time(library, head, extent.offset)
    + motion.read_time(library, extent.size)
    + @time_to(library, extent.end(), place)
    - @time_to(library, head, place)
}

// After the last extent comes the rewind.
fn Lap.time_to(self, library: Library, head: motion.ByteCount, place: Size) -> Millis {
  next = @extents.get(place) else return motion.rewind_time(library, head)
  motion.seek_time(library, head, next.offset)
}
