// Reads urgent files from lighter tapes, where that saves their customers at least as much waiting
// as it adds in drive time, and demotes spare tapes on the same terms.
import ./choice
import ./cost
import ./demotion { max_spare_tapes }
import ./library { Library }
import ./light
import ./ordering { Orderer }
import ./passes { Pass }
import ./restore { Priority, Read, Restore }
import ./spare
import ./timing
import ./urgency { is_no_worse }

// Each try orders the whole restore again, and searches the tapes that change. So the priorities
// in between stop being tried at whichever limit comes first.
const max_priorities = 30
const max_searched_reads = 200_000

pub fn lightened(edit orderer: Orderer, queue: [Pass]) -> List<Pass> {
  proved require orderer.is_final(queue)
  claim orderer.is_for(old orderer.library, old orderer.restore)
  claim orderer.is_final(result) and passes.adds_no_tape(queue, result)
  claim light.is_no_better(orderer.library, orderer.restore, result)
  claim spare.none_is_needless(orderer.library, orderer.restore, result, max_spare_tapes)
  claim is_no_worse(orderer.library, orderer.restore, queue, result)

  first = for_most_urgent(edit orderer, queue)
  var best = copy first
  searched_before = orderer.searched_reads
  for priority in in_between(orderer.restore, best).first_items(max_priorities) {
    if orderer.searched_reads - searched_before > max_searched_reads { break }
    next = for_in_between(edit orderer, best, priority)
    proof urgency.no_worse_twice(orderer.library, orderer.restore, queue, best, next)
    best = next
  }

  // Those moves may have made other tapes the lightest.
  if best == first { first } else { for_most_urgent(edit orderer, best) }
}

fn for_most_urgent(edit orderer: Orderer, queue: [Pass]) -> List<Pass> {
  proved require orderer.is_final(queue)
  claim orderer.is_for(old orderer.library, old orderer.restore)
  claim orderer.is_final(result) and passes.adds_no_tape(queue, result)
  claim light.is_no_better(orderer.library, orderer.restore, result)
  claim spare.none_is_needless(orderer.library, orderer.restore, result, max_spare_tapes)
  claim is_no_worse(orderer.library, orderer.restore, queue, result)

  // However many moves it makes, they add no more drive time than they save in waiting.
  claim result == queue
    or (queue.size > 0
      and saves_waiting_on_balance(
        orderer.library,
        orderer.restore,
        queue,
        result,
        queue[0].priority,
      ))

  // Each round cuts the wait, so it ends.
  priority = queue.first()?.priority else return queue
  var best = copy queue, search = demotion.Search.new()
  var least = cost.of(orderer.library, orderer.restore, queue, priority)
  loop {
    invariant orderer.is_final(best) and passes.adds_no_tape(queue, best)
    invariant best.size > 0 and best[0].priority == priority
    invariant is_no_worse(orderer.library, orderer.restore, queue, best)
    invariant best == queue
      or saves_waiting_on_balance(orderer.library, orderer.restore, queue, best, priority)
    invariant timing.of(orderer.library, orderer.restore, best) returns _
    invariant least == cost.of(orderer.library, orderer.restore, best, priority)
    invariant least.wait == timing.total_wait(orderer.library, orderer.restore, best, priority)
    invariant search.is_for(orderer.library, orderer.restore, priority)

    lightest = orderer.order(light.on_lightest_tapes(orderer.restore, best, priority))
    rival = if cost.of(orderer.library, orderer.restore, lightest, priority)
        .cuts_waiting_enough(least) {
      lightest
    } else {
      reads = search.better_choice(orderer, best, lightest, priority) else return best
      orderer.order(reads)
    }

    least = cost.of(orderer.library, orderer.restore, rival, priority)
    proof passes.begin_alike(orderer.library, orderer.restore, best, rival)
    prove urgency.brings_none_above(best, rival, priority)
    proof urgency.gain_for_first_is_no_worse(orderer.library, orderer.restore, best, rival)
    proof urgency.no_worse_twice(orderer.library, orderer.restore, queue, best, rival)
    best = rival
  }
}

spec fn saves_waiting_on_balance(
  library: Library,
  restore: Restore,
  queue: [Pass],
  rival: [Pass],
  priority: Priority,
) -> Bool {
  before = cost.of(library, restore, queue, priority)
  after = cost.of(library, restore, rival, priority)
  after.wait < before.wait and after.wait + after.drive_time <= before.wait + before.drive_time
}

// The priorities between the first and the last that's read, if they have a file that could move.
fn in_between(restore: Restore, queue: [Pass]) -> List<Priority> {
  loaded = Set.of(queue.map(pass => pass.tape))
  var can_move = Map<Priority, Bool>()
  for item in passes.reads_by_file(queue) {
    file = restore.files[item.file]
    has_choice = file.healthy_copies().count(source => loaded.has(source.tape)) > 1
    can_move[file.priority] = has_choice or can_move.get(file.priority) == true
  }

  priorities = can_move.keys().sorted()
  if priorities.size < 3 { return [] }
  priorities[1..priorities.size - 1].filter(priority => can_move[priority])
}

fn for_in_between(edit orderer: Orderer, queue: [Pass], priority: Priority) -> List<Pass> {
  proved require orderer.is_final(queue)
  claim orderer.is_for(old orderer.library, old orderer.restore)
  claim orderer.is_final(result) and passes.adds_no_tape(queue, result)
  claim result == queue
    or delays_nobody_above(orderer.library, orderer.restore, queue, result, priority)
  claim is_no_worse(orderer.library, orderer.restore, queue, result)

  reads = passes.reads_by_file(queue)
  moved = light.on_lightest_tapes(orderer.restore, queue, priority)
  if moved == reads { return queue }
  if tried(edit orderer, queue, moved, priority) is some(better) { return better }

  fewer = off_more_urgent_tapes(orderer.restore, queue, moved, priority)
  if fewer == moved or fewer == reads { return queue }
  tried(edit orderer, queue, fewer, priority) else queue
}

// Undoes the moves that add to a more urgent tape, which are the likeliest to delay somebody.
fn off_more_urgent_tapes(
  restore: Restore,
  queue: [Pass],
  moved: [Read],
  priority: Priority,
) -> List<Read> {
  proved require passes.are_whole(restore, queue)
  proved require choice.is_whole(restore, moved) and passes.adds_no_tape(queue, moved)
  claim choice.is_whole(restore, result) and passes.adds_no_tape(queue, result)
  claim if moves_none_above(restore, queue, moved, priority) {
    moves_none_above(restore, queue, result, priority)
  }

  more_urgent = Set.of(queue.filter(pass => pass.priority < priority).map(pass => pass.tape))
  unmoved = Map.of(passes.reads_by_file(queue), item => (item.file, item))
  moved.map(item => {
    source = if more_urgent.has(item.source.tape) { unmoved[item.file].source } else { item.source }
    Read { ..item, source }
  })
}

// Each more urgent file is read from a tape that the queue loads in time for it.
spec fn moves_none_above(
  restore: Restore,
  queue: [Pass],
  reads: [Read],
  priority: Priority,
) -> Bool {
  every item in reads {
    restore.files.get(Int(item.file)) is some(file)
      and (file.priority >= priority or passes.loads_for(queue, item.source.tape, file.priority))
  }
}

// Returns the passes for these reads, if they pay for this priority and delay nobody more urgent.
fn tried(edit orderer: Orderer, queue: [Pass], reads: [Read], priority: Priority) -> List<Pass>? {
  proved require choice.is_whole(orderer.restore, reads)
  proved require moves_none_above(orderer.restore, queue, reads, priority)
  claim orderer.is_for(old orderer.library, old orderer.restore)
  claim if result is some(rival) {
    orderer.is_final(rival)
      and passes.adds_no_tape(reads, rival)
      and delays_nobody_above(orderer.library, orderer.restore, queue, rival, priority)
      and is_no_worse(orderer.library, orderer.restore, queue, rival)
  }

  rival = orderer.order(reads)
  now = cost.of(orderer.library, orderer.restore, queue, priority)
  is_better = cost.of(orderer.library, orderer.restore, rival, priority).cuts_waiting_enough(now)
    and delays_nobody_above(orderer.library, orderer.restore, queue, rival, priority)
  prove urgency.brings_none_above(queue, rival, priority)

  if is_better { rival } else { none }
}

fn delays_nobody_above(
  library: Library,
  restore: Restore,
  queue: [Pass],
  rival: [Pass],
  priority: Priority,
) -> Bool {
  claim result == urgency.delays_nobody_above(
    restore,
    timing.of(library, restore, queue).finishes,
    timing.of(library, restore, rival).finishes,
    priority,
  )

  before = timing.of(library, restore, queue).finishes
  for id, after in timing.of(library, restore, rival).finishes {
    is_later = (after else 0) > (before[id] else 0)
    if is_later and restore.customers[id].priority < priority { return false }
  }

  true
}
