// Revises the first choice of copies, by timing whole choices. choice.stet takes one file at a
// time, so it may split neighbors between two mirrored tapes, and have both read nearly end to end.
import graph { UnionFind }
import ./choice { has_healthy_copy }
import ./cost { DelayWeight }
import ./library { Library }
import ./mirrors
import ./needs
import ./passes { Pass, is_complete }
import ./plain
import ./read_order { Router }
import ./restore { Read, Restore }

// The queue adds no tape, and makes no file wait for one that was needed only by less urgent files.
pub spec fn needs_no_more(restore: Restore, chosen: [Read], queue: [Pass]) -> Bool {
  every pass in queue {
    choice.is_loaded_for(restore, chosen, pass.tape, pass.priority)
  }
}

pub spec fn is_no_slower_than_plain(library: Library, restore: Restore, queue: [Pass]) -> Bool {
  passes.drive_time(library, queue)
    <= passes.usual_drive_time(library, restore, plain.by_label(restore, queue))
}

// `first` is the queue for `chosen`. Only its tapes are used.
pub fn revise(edit router: Router, restore: Restore, chosen: [Read], first: [Pass]) -> List<Pass> {
  proved require choice.is_whole(restore, chosen) and is_complete(router.library, restore, first)
  proved require needs_no_more(restore, chosen, first)
  claim is_complete(router.library, restore, result) and needs_no_more(restore, chosen, result)
  claim is_no_slower_than_plain(router.library, restore, result)

  // This only saves planning time, here and in relabeling.stet.
  mirrors.search_ahead(edit router, restore, first)
  plainer = blend(edit router, restore, chosen, plain.by_label(restore, first), :once)

  // This makes urgent tapes take longer, so it has to save more time than it adds to them.
  gathered = on_urgent_tapes(restore, first, plainer)
  proposed = blend(edit router, restore, plainer, gathered, :twice)

  // The blends only propose, and this keeps the promise.
  held_to_plain(edit router, restore, chosen, proposed)
}

// The queue for `proposed`, or for the plain choice among its tapes if that takes less drive time.
pub fn held_to_plain(
  edit router: Router,
  restore: Restore,
  chosen: [Read],
  proposed: [Read],
) -> List<Pass> {
  proved require choice.is_whole(restore, proposed)
  proved require every item in proposed {
    choice.is_loaded_for(restore, chosen, item.source.tape, restore.files[item.file].priority)
  }

  claim is_complete(router.library, restore, result) and needs_no_more(restore, chosen, result)
  claim is_no_slower_than_plain(router.library, restore, result)

  // The plain choice may drop a tape or load one later, which changes the next plain choice. Each
  // round saves time, so it ends.
  var best = passes.queue(edit router, restore, proposed)
  while quicker_plain_choice(edit router, restore, best) is some(rival) {
    invariant needs_no_more(restore, chosen, best)

    best = passes.queue(edit router, restore, rival)
  }

  best
}

// Returns the plain choice among the queue's tapes, if that takes less drive time.
pub fn quicker_plain_choice(edit router: Router, restore: Restore, queue: [Pass]) -> List<Read>? {
  proved require is_complete(router.library, restore, queue)
  claim router.library == old router.library
  claim (result is none) == is_no_slower_than_plain(router.library, restore, queue)
  claim if result is some(reads) { plain.is_choice_for(restore, queue, reads) }

  rival = plain.by_label(restore, queue)
  prove every id, file in restore.files {
    rival.count(item => Int(item.file) == id) == Int(has_healthy_copy(file))
  } by {
    if has_healthy_copy(file) { plain.has_usable_copy(restore, queue, id) }
  }

  rival_time = passes.tape_times(edit router, restore, rival).sum()
  if passes.drive_time(router.library, queue) <= rival_time { none } else { rival }
}

// Moves each read to the most urgent tape that has a healthy copy. The plain choice can't mend a
// mirror that's read end to end for urgent files, if the other mirror's label comes first.
fn on_urgent_tapes(restore: Restore, queue: [Pass], reads: [Read]) -> List<Read> {
  proved require choice.is_whole(restore, reads)
  claim choice.is_whole(restore, result)
  claim every item in result {
    plain.is_usable(queue, restore.files[item.file], item.source)
  }

  loaded_for = Map.of(queue, pass => (pass.tape, pass.priority))
  reads.map(item => {
    file = restore.files[item.file]
    first =
      needs.first_in_time(loaded_for, file, tape => (loaded_for[tape], restore.tapes[tape][..]))
    Read { ..item, source: first else panic("the queue reads this file") }
  })
}

// Takes the rival's copies wherever they save drive time.
fn blend(
  edit router: Router,
  restore: Restore,
  reads: [Read],
  rival: [Read],
  delays: DelayWeight,
) -> List<Read> {
  proved require choice.is_whole(restore, reads)
    and every item in rival { choice.is_sound(restore, item) }
  claim every item in result { reads.has(item) or rival.has(item) }
  claim choice.is_whole(restore, result) and router.library == old router.library

  rival_of = Map.of(rival, item => (item.file, item))
  pairs = reads.map(item => (item, rival_of.get(item.file) else panic("both read the same files")))
  groups = trading_groups(restore, pairs)
  before = passes.tape_times(edit router, restore, reads)
  var extra_time = List.filled(groups.size, 0)
  for tape, after in passes.tape_times(edit router, restore, rival) {
    extra_time[groups[tape]] += delays.counted(before[tape], after) - before[tape]
  }

  pairs.map(((ours, theirs)) => {
    if extra_time[groups[Int(ours.source.tape)]] < 0 { theirs } else { ours }
  })
}

// Gives each tape a number, which it shares with those that it would trade files with. Each group
// is decided by itself, so that a gain in one can't hide waste in another.
fn trading_groups(restore: Restore, trades: [(Read, Read)]) -> List<Size> {
  var groups = UnionFind.new()
  for (a, b) in trades { _ = groups.union(Int(a.source.tape), Int(b.source.tape)) }
  groups.labels(restore.tapes.size)
}
