// Finishes urgent customers sooner, by the order of their tapes, and by moving their files to the
// front of a tape that they share with less urgent ones. That costs winding, so it's only done
// where they finish sooner for it.
import ./forecast { Forecast, Level }
import ./library { Library }
import ./passes { Pass }
import ./ranking
import ./read_order { is_no_slower_than_by_number }
import ./restore { Customer, Restore }
import ./tape_order

// The searches for orders of tapes count their work, so that the same input gives the same plan.
// The priorities share this much.
const search_work = 1_000_000

// Only the order of the passes of one priority changes, and of the reads within a pass. `versions`
// has each pass as it would be if it were hurried.
pub fn hurried(library: Library, restore: Restore, queue: [Pass], versions: [Pass]) -> List<Pass> {
  claim result.size == queue.size and passes.are_in_priority_order(result)
  claim every pass in result { queue.has(pass) or versions.has(pass) }
  claim if are_reorderings(versions, queue) and passes.have_different_tapes(queue) {
    passes.have_different_tapes(result)
  }

  claim if are_reorderings(versions, queue) {
    every file: Int {
      passes.times_read(result, file) == passes.times_read(queue, file)
    }
  }

  changes = find_changes(library, restore, queue, versions)
  chosen =
    List.filled_by(queue.size, i => if changes.hurried.has(i) { versions[i] } else { queue[i] })
  prove if are_reorderings(versions, queue) { are_reorderings(chosen, queue) }
  prove if are_reorderings(chosen, queue) and passes.have_different_tapes(queue) {
    passes.have_different_tapes(chosen)
  }

  prove every file: Int {
    if are_reorderings(chosen, queue) {
      passes.times_read(chosen, file) == passes.times_read(queue, file)
    }
  } by {
    reads_as_often(chosen, queue, file)
  }

  ranking.arranged(chosen, changes.order).sorted_by(pass => pass.priority)
}

pub spec fn is_reordering(a: Pass, b: Pass) -> Bool {
  a.tape == b.tape and a.priority == b.priority and is_permutation(a.reads, b.reads)
}

pub spec fn are_reorderings(a: [Pass], b: [Pass]) -> Bool {
  a.size == b.size and every i, pass in a { is_reordering(pass, b[i]) }
}

proof fn reads_as_often(a: [Pass], b: [Pass], file: Int) {
  require are_reorderings(a, b)
  claim passes.times_read(a, file) == passes.times_read(b, file)

  if a.size > 0 {
    reads_as_often(a[..a.size - 1], b[..b.size - 1], file)
    prove is_permutation(a[a.size - 1].reads, b[b.size - 1].reads)
  }
}

// A version has the pass's reads, and breaks no rule that the pass keeps.
pub spec fn is_version(library: Library, version: Pass, pass: Pass) -> Bool {
  is_reordering(version, pass)
    and (version == pass or is_no_slower_than_by_number(library, version.reads))
}

pub fn hurried_pass(library: Library, restore: Restore, pass: Pass) -> Pass {
  claim is_version(library, result, pass)
  claim if restore.files_share_a_priority() and pass.is_sound(restore) { result == pass }

  urgent = pass.reads.filter(item => restore.files[item.file].priority == pass.priority)
  others = pass.reads.filter(item => restore.files[item.file].priority != pass.priority)
  if others.is_empty() { return pass }
  reads = read_order.urgent_first(library, urgent, others) else return pass
  Pass { ..pass, reads }
}

// The indexes of the passes in the order to give them out, and of those to hurry.
data Changes { order: List<Size> = [], hurried: Set<Size> = Set() }

fn find_changes(library: Library, restore: Restore, queue: [Pass], versions: [Pass]) -> Changes {
  customers_at = restore.customers.group_by(customer => customer.priority)
  priorities = Set.of(queue.map(pass => pass.priority))
  least_urgent = restore.asked_priorities().max()
  var ahead = Forecast.new(library), changes = Changes {}
  for usual in queue.chunks_by(pass => pass.priority) {
    start = changes.order.size
    hurried = versions[start..start + usual.size]
    customers = customers_at.get(usual[0].priority) else panic("a pass's priority is a customer's")
    level = ahead.level(customers, usual, hurried)

    // The least urgent customers have nobody's reads to wait out, so they keep the queue's order.
    var best = outcome_of(level, level.as_queued())
    if usual[0].priority != least_urgent {
      found = outcome_of(level, tape_order.find(level, search_work / priorities.size))
      if found.total_wait < best.total_wait { best = found }
    }

    for i in best.order {
      changes.order.push(start + i)
      if best.hurried.has(i) { changes.hurried.add(start + i) }
      ahead.settle(if best.hurried.has(i) { hurried[i] } else { usual[i] })
    }
  }

  changes
}

// Orders the passes of an express round, which follow those that `ahead` has settled. `customers`
// are the round's own. The work is shared only among the `rounds` so far, since how many come later
// mustn't change these customers' finish times.
pub fn in_express_order(
  ahead: Forecast,
  customers: [Customer],
  queue: [Pass],
  rounds: Int,
) -> List<Pass> {
  claim is_permutation(result, queue)

  ranking.arranged(
    queue,
    tape_order.find(ahead.level(customers, queue, queue), search_work / rounds),
  )
}

data Outcome { order: List<Size>, hurried: Set<Size>, total_wait: i128 }

// Hurries the passes that are worth it. The one that keeps the customers waiting longest is tried
// first, since hurrying another may gain nothing until that one has been hurried.
fn outcome_of(level: Level, order: [Size]) -> Outcome {
  loads = level.loads(order)
  latest_first = order
    .filter(pass => loads[pass].is_last)
    .sorted_by(pass => -loads[pass].at - level.last_end(pass, false))
  var hurried = Set<Size>(), total_wait = level.total_wait(loads, _ => false)
  for pass in latest_first {
    total = level.total_wait(loads, each => each == pass or hurried.has(each))
    if total < total_wait {
      hurried.add(pass)
      total_wait = total
    }
  }

  Outcome { order, hurried, total_wait }
}
