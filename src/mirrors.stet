// Sets of loaded tapes that share files. The plain choice goes by their labels, which say nothing
// of which tape is worn, so here a set is held to its plain choice under any order of them.
import graph { UnionFind }
import ./choice
import ./jobs { Job }
import ./library { Library, Millis }
import ./plain
import ./read_order { Router }
import ./restore { Read, Restore, TapeId }

// No set of two or three tapes takes more drive time than it would with any of its plain choices.
pub spec fn are_no_slower_than_plain(library: Library, restore: Restore, queue: [Job]) -> Bool {
  every set in sets(restore, queue) {
    every order: List<Job> {
      if 2 <= set.size <= 3 and is_permutation(order, set) {
        jobs.drive_time(library, set) <= time_to_read(library, plain_choice(restore, order))
      }
    }
  }
}

spec fn time_to_read(library: Library, tapes: [List<Read>]) -> Int {
  tapes.sum(reads => read_order.duration(library, read_order.quickest(library, reads)))
}

// Searches side by side all the tapes that `quicker_choice` will time, for any queue of these
// tapes.
pub fn search_ahead(edit router: Router, restore: Restore, queue: [Job]) {
  claim router.library == old router.library

  orders = sets(restore, queue).flat_map(set => orders_to_try(restore, set))
  _ = router.quickest_each(Set.of(orders.flat_map(order => plain_choice(restore, order))).keys())
}

// Gives each set the quickest of the plain choices that are tried for it, if that saves drive time.
// Time that it adds to a tape counts `delay_weight` times. Returns none if no set changes.
pub fn quicker_choice(
  router: Router,
  restore: Restore,
  queue: [Job],
  delay_weight: Int = 1,
) -> List<Read>? {
  proved require jobs.are_whole(restore, queue)
  claim if result is none and delay_weight == 1 {
    are_no_slower_than_plain(router.library, restore, queue)
  }

  claim if result is some(reads) {
    choice.is_whole(restore, reads) and every item in reads {
      plain.is_usable(queue, restore.files[item.file], item.source)
    }
  }

  better = sets(restore, queue).filter_map(set => quicker_order(router, restore, set, delay_weight))
  if better.is_empty() { return none }
  moved =
    Map.of(better.flat_map(order => plain.in_order(restore, order)), item => (item.file, item))
  jobs.reads_by_file(queue).map(item => moved.get(item.file) else item)
}

fn quicker_order(router: Router, restore: Restore, set: [Job], delay_weight: Int) -> List<Job>? {
  timed = orders_to_try(restore, set).map(order => {
    routes = router.preview(plain_choice(restore, order))
    time = routes.sum(route => read_order.duration(router.library, route))
    (time + (delay_weight - 1) * added_time(router.library, set, routes), order)
  })

  (time, order) = try timed.min_by(pair => pair.0)
  if time < jobs.drive_time(router.library, set) { order } else { none }
}

// How much longer the routes take, on just the tapes where they do.
fn added_time(library: Library, set: [Job], routes: [List<Read>]) -> Millis {
  before = Map.of(set, job => (job.tape, read_order.duration(library, job.reads)))
  routes.sum(route => max(read_order.duration(library, route) - before[route[0].source.tape], 0))
}

fn orders_to_try(restore: Restore, set: [Job]) -> List<List<Job>> {
  match set {
    [_] => []
    [a, b] => [[a, b], [b, a]]
    [a, b, c] => [[a, b, c], [a, c, b], [b, a, c], [b, c, a], [c, a, b], [c, b, a]]
    else => likely_orders(restore, set)
  }
}

// Of the copies that one tape has of its set's files.
data Tally { listed: Int = 0, damaged: Int = 0, only_here: Int = 0 }

// A larger set has too many orders. One guess begins with the least worn tapes, which leave the
// least for others. The second begins with those that the most files need, as they run anyway.
fn likely_orders(restore: Restore, set: [Job]) -> List<List<Job>> {
  var tallies = Map<TapeId, Tally>.of(set, job => (job.tape, Tally {}))
  for item in jobs.reads_by_file(set) {
    copies = restore.files[item.file].copies.filter(source => tallies.has(source.tape))
    for source in copies {
      tallies[source.tape].listed += 1
      tallies[source.tape].damaged += Int(source.health == :damaged)
    }

    if copies.all(source => source.health == :damaged or source.tape == item.source.tape) {
      tallies[item.source.tape].only_here += 1
    }
  }

  by_label = set.sorted_by(job => restore.tapes[job.tape][..])
  [
    by_label.sorted_by(job => F64(tallies[job.tape].damaged) / F64(tallies[job.tape].listed)),
    by_label.sorted_by(job => -tallies[job.tape].only_here),
  ]
}

// Puts together the jobs whose tapes have healthy copies of one file, directly or through others.
fn sets(restore: Restore, queue: [Job]) -> List<List<Job>> {
  loaded = Set.of(queue.map(job => job.tape))
  var sharing = UnionFind.new()
  for file in restore.files {
    copies = file.healthy_copies().filter(source => loaded.has(source.tape))
    for source in copies { _ = sharing.union(Int(copies[0].tape), Int(source.tape)) }
  }

  set_of = sharing.labels(restore.tapes.size)
  queue.group_by(job => set_of[Int(job.tape)]).values()
}

// Each tape's reads, if the set's labels were in this order.
fn plain_choice(restore: Restore, order: [Job]) -> List<List<Read>> {
  plain.in_order(restore, order).group_by(item => item.source.tape).values()
}
