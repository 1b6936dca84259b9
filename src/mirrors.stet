// Sets of loaded tapes that share files. The plain choice goes by their labels, which say nothing
// of which tape is worn, so here a set is held to its plain choice under any order of them.
import ./cost { DelayWeight }
import ./library { Library, Millis }
import ./passes { Pass }
import ./plain
import ./read_order { Router }
import ./restore { Read, Restore, TapeId }
import ./sharing

// No set of two or three tapes takes more drive time than it would with any of its plain choices.
pub spec fn are_no_slower_than_plain(library: Library, restore: Restore, queue: [Pass]) -> Bool {
  every set in sharing.sets(restore, queue) { is_no_slower(library, restore, set) }
}

spec fn is_no_slower(library: Library, restore: Restore, set: [Pass]) -> Bool {
  opaque
  every order: List<Pass> {
    if 2 <= set.size <= 3 and is_permutation(order, set) {
      passes.drive_time(library, set) <= plain_drive_time(library, restore, order)
    }
  }
}

spec fn plain_drive_time(library: Library, restore: Restore, order: [Pass]) -> Int {
  plain_choice(restore, order)
    .sum(reads => read_order.duration(library, read_order.quickest(library, reads)))
}

// Searches side by side all the tapes that `quicker_choice` will time, for any queue of these
// tapes.
pub fn search_ahead(edit router: Router, restore: Restore, queue: [Pass]) {
  claim router.library == old router.library

  orders = sharing.sets(restore, queue).flat_map(set => orders_to_try(restore, set))
  _ = router.quickest_each(Set.of(orders.flat_map(order => plain_choice(restore, order))).keys())
}

// Gives each set the quickest of the plain choices that are tried for it, if that saves drive time.
// Returns none if no set changes.
pub fn quicker_choice(
  router: Router,
  restore: Restore,
  queue: [Pass],
  delays: DelayWeight,
) -> List<Read>? {
  proved require passes.are_whole(restore, queue)
  claim if result is none and delays == :once {
    are_no_slower_than_plain(router.library, restore, queue)
  }

  claim if result is some(reads) { plain.is_choice_for(restore, queue, reads) }

  better =
    sharing.sets(restore, queue).filter_map(set => quicker_order(router, restore, set, delays))
  if better.is_empty() { return none }
  reordered(restore, queue, better.flat_map(order => order))
}

// The queue's copies, but with the plain choice for the passes in `order`, which are whole sets.
fn reordered(restore: Restore, queue: [Pass], order: [Pass]) -> List<Read> {
  proved require passes.are_whole(restore, queue) and every pass in order { queue.has(pass) }
  claim plain.is_choice_for(restore, queue, result)

  moved = Map.of(plain.in_order(restore, order), item => (item.file, item.source))
  reads = passes.reads_by_file(queue)
  prove every item in reads {
    Int(item.file) < restore.files.size
      and plain.is_usable(queue, restore.files[item.file], item.source)
  }

  prove every file, source in moved {
    Int(file) < restore.files.size and plain.is_usable(queue, restore.files[file], source)
  }

  reads.map(item => Read { ..item, source: moved.get(item.file) else item.source })
}

fn quicker_order(
  router: Router,
  restore: Restore,
  set: [Pass],
  delays: DelayWeight,
) -> List<Pass>? {
  claim if result is some(order) {
    every pass in order { set.has(pass) }
  }

  claim if result is none and delays == :once { is_no_slower(router.library, restore, set) }

  orders = orders_to_try(restore, set)
  times = orders.map(order => weighted_time(router, restore, order, delays))
  best = try times.find_min_by(time => time)
  if times[best] < passes.drive_time(router.library, set) { orders[best] } else { none }
}

fn weighted_time(router: Router, restore: Restore, order: [Pass], delays: DelayWeight) -> Millis {
  claim if delays == :once { result == plain_drive_time(router.library, restore, order) }

  before = Map.of(order, pass => (pass.tape, read_order.duration(router.library, pass.reads)))
  router.preview(plain_choice(restore, order)).sum(route => {
    delays.counted(before[route[0].source.tape], read_order.duration(router.library, route))
  })
}

fn orders_to_try(restore: Restore, set: [Pass]) -> List<List<Pass>> {
  claim every order in result {
    every pass in order { set.has(pass) }
  }

  claim every order: List<Pass> {
    if 2 <= set.size <= 3 and is_permutation(order, set) { result.has(order) }
  }

  match set {
    [_] => []
    [a, b] => [[a, b], [b, a]]
    [a, b, c] => [[a, b, c], [a, c, b], [b, a, c], [b, c, a], [c, a, b], [c, b, a]]
    else => likely_orders(restore, set)
  }
}

// Of the copies that one tape has of its set's files.
data Tally { listed: Int = 0, damaged: Int = 0, only_here: Int = 0 }

// A larger set has too many orders. One guess begins with the least worn tapes, which leave the
// least for others. The second begins with those that the most files need, as they run anyway.
fn likely_orders(restore: Restore, set: [Pass]) -> List<List<Pass>> {
  claim every order in result { is_permutation(order, set) }

  var tallies = Map<TapeId, Tally>.of(set, pass => (pass.tape, Tally {}))
  for item in passes.reads_by_file(set) {
    copies = restore.files[item.file].copies.filter(source => tallies.has(source.tape))
    for source in copies {
      tallies[source.tape].listed += 1
      tallies[source.tape].damaged += Int(source.health == :damaged)
    }

    if copies.all(source => source.health == :damaged or source.tape == item.source.tape) {
      tallies[item.source.tape].only_here += 1
    }
  }

  by_label = set.sorted_by(pass => restore.tapes[pass.tape][..])
  [
    by_label.sorted_by(pass => F64(tallies[pass.tape].damaged) / F64(tallies[pass.tape].listed)),
    by_label.sorted_by(pass => -tallies[pass.tape].only_here),
  ]
}

// Each tape's reads, if the set's labels were in this order.
fn plain_choice(restore: Restore, order: [Pass]) -> List<List<Read>> {
  plain.in_order(restore, order).group_by(item => item.source.tape).values()
}
