// Gathers the chosen reads into one pass for each tape, and puts the passes in order.
import ./choice { has_healthy_copy, is_sound }
import ./library { Library, Millis }
import ./model
import ./motion { Extent }
import ./ranking
import ./read_order { Router }
import ./restore { Customer, CustomerId, FileId, Priority, Read, Restore, TapeId }

// The reads that a drive makes from one tape, from the load point until it has rewound. A list of
// passes in the order that they're given out is called a queue.
pub data Pass { tape: TapeId, priority: Priority, reads: List<Read> }

// Its reads are sound and on its tape, and its priority is right.
pub spec fn Pass.is_sound(self, restore: Restore) -> Bool {
  (every item in @reads { is_sound(restore, item) and item.source.tape == @tape })
    and @has_priority(restore)
}

// Its priority is that of its most urgent file.
spec fn Pass.has_priority(self, restore: Restore) -> Bool {
  (every item in @reads {
    Int(item.file) < restore.files.size and @priority <= restore.files[item.file].priority
  }) and any item in @reads { @priority == restore.files[item.file].priority }
}

pub spec fn times_read(passes: [Pass], file: Int) -> Int {
  passes.sum(pass => pass.reads.count(item => Int(item.file) == file))
}

pub spec fn have_different_tapes(passes: [Pass]) -> Bool {
  every j in 0..passes.size {
    every i in 0..j { passes[i].tape != passes[j].tape }
  }
}

pub spec fn are_in_priority_order(passes: [Pass]) -> Bool {
  every j in 0..passes.size {
    every i in 0..j { passes[i].priority <= passes[j].priority }
  }
}

pub spec fn Pass.extents(self) -> [Extent] { @reads.map(item => item.source.extent) }

pub spec fn Pass.serves(self, customer: Customer) -> Bool {
  any item in @reads { customer.files.has(item.file) }
}

// The order of tapes as the customers see it, which doesn't rest on any file's or pass's priority.
pub spec fn let_nobody_jump(restore: Restore, passes: [Pass]) -> Bool {
  opaque
  every j in 0..passes.size {
    every i in 0..j {
      every waiting in restore.customers {
        if passes[j].serves(waiting) {
          any ahead in restore.customers {
            passes[i].serves(ahead) and ahead.priority <= waiting.priority
          }
        }
      }
    }
  }
}

pub proof fn priority_order_is_fair(restore: Restore, passes: [Pass]) {
  require are_in_priority_order(passes) and every pass in passes { pass.is_sound(restore) }
  claim let_nobody_jump(restore, passes)
}

// Its priority is that of the most urgent customer whom it serves.
pub spec fn Pass.is_for_most_urgent(self, restore: Restore) -> Bool {
  (every customer in restore.customers {
    if @serves(customer) { @priority <= customer.priority }
  }) and any customer in restore.customers { @serves(customer) and @priority == customer.priority }
}

// Every file that can be read is read once, by sound passes.
pub spec fn are_whole(restore: Restore, passes: [Pass]) -> Bool {
  (every id, file in restore.files { times_read(passes, id) == Int(has_healthy_copy(file)) })
    and every pass in passes { pass.is_sound(restore) }
}

pub proof fn serve_whoever_they_can(restore: Restore, passes: [Pass], customer: Customer) {
  require are_whole(restore, passes)
  claim restore.can_serve(customer) == any pass in passes { pass.serves(customer) }
}

// The passes are whole, and keep the rules of tapes and their order.
pub spec fn is_complete(library: Library, restore: Restore, queue: [Pass]) -> Bool {
  are_whole(restore, queue)
    and (every pass in queue { read_order.is_no_slower_than_by_number(library, pass.reads) })
    and have_different_tapes(queue)
    and are_in_priority_order(queue)
}

// Whichever copies are chosen, the first tape is loaded for the most urgent file that can be read.
pub proof fn begin_alike(library: Library, restore: Restore, a: [Pass], b: [Pass]) {
  require is_complete(library, restore, a) and is_complete(library, restore, b) and a.size > 0
  claim b.size > 0 and b[0].priority == a[0].priority

  begins_no_later(library, restore, a, b)
  begins_no_later(library, restore, b, a)
}

proof fn begins_no_later(library: Library, restore: Restore, a: [Pass], b: [Pass]) {
  require is_complete(library, restore, a) and is_complete(library, restore, b) and a.size > 0
  claim b.size > 0 and b[0].priority <= a[0].priority

  prove every item in a[0].reads { times_read(b, Int(item.file)) > 0 }
  prove every item in a[0].reads {
    any pass in b { pass.priority <= restore.files[item.file].priority }
  }
}

// The queue has this tape loaded for this priority or a more urgent one.
pub spec fn loads_for(queue: [Pass], tape: TapeId, priority: Priority) -> Bool {
  any pass in queue { pass.tape == tape and pass.priority <= priority }
}

// A read or a pass.
pub trait OnTape { tape_id(self) -> TapeId }

pub Read is OnTape {
  fn tape_id(self) -> TapeId { @source.tape }
}

pub Pass is OnTape {
  fn tape_id(self) -> TapeId { @tape }
}

// Every tape that `after` uses is one that `before` uses. Each is a choice of copies or a queue.
pub spec fn adds_no_tape<A: OnTape, B: OnTape>(before: [A], after: [B]) -> Bool {
  every item in after {
    any other in before { other.tape_id() == item.tape_id() }
  }
}

// The queue's choice of copies. A tape's route depends a little on the order that its reads are
// given in, so every choice lists them by file.
pub fn reads_by_file(passes: [Pass]) -> List<Read> {
  claim every item in result {
    any pass in passes { pass.reads.has(item) }
  }

  claim every file: Int {
    result.count(item => Int(item.file) == file) == times_read(passes, file)
  }

  passes.flat_map(pass => pass.reads).sorted_by(item => Int(item.file))
}

// The time that the drives spend reading and winding.
pub fn drive_time(library: Library, passes: [Pass]) -> Millis {
  claim result == passes.sum(pass => model.pass_time(library, pass.extents()))

  passes.sum(pass => read_order.duration(library, pass.reads))
}

// The drive time of a choice of copies, with each tape's reads ordered as usual.
pub spec fn usual_drive_time(library: Library, restore: Restore, reads: [Read]) -> Int {
  by_tape(restore, reads)
    .sum(group => read_order.duration(library, read_order.quickest(library, group)))
}

// The drive time of each tape, for a choice of copies.
pub fn tape_times(edit router: Router, restore: Restore, reads: [Read]) -> List<Millis> {
  claim result.sum() == usual_drive_time(router.library, restore, reads)
  claim router.library == old router.library

  routes = router.quickest_each(by_tape(restore, reads))
  routes.map(route => read_order.duration(router.library, route))
}

// What `queue` returns, whatever its router remembers.
pub spec fn usual_queue(library: Library, restore: Restore, reads: [Read]) -> List<Pass> {
  routes = by_tape(restore, reads).map(group => read_order.quickest(library, group))
  queue_routes(library, restore, routes)
}

pub fn queue(edit router: Router, restore: Restore, reads: [Read]) -> List<Pass> {
  proved require every item in reads { is_sound(restore, item) }
  claim every pass in result {
    pass.is_sound(restore) and every item in pass.reads { reads.has(item) }
  }

  claim every pass in result {
    read_order.is_no_slower_than_by_number(router.library, pass.reads)
  }

  claim every file: Int {
    times_read(result, file) == reads.count(item => Int(item.file) == file)
  }

  claim have_different_tapes(result) and are_in_priority_order(result)
  claim result == usual_queue(router.library, restore, reads)

  groups = by_tape(restore, reads)
  routes = router.quickest_each(groups)
  prove every file: Int {
    routes.sum(route => route.count(item => Int(item.file) == file))
      == groups.sum(group => group.count(item => Int(item.file) == file))
  } by {
    sums_agree(routes, groups, group => group.count(item => Int(item.file) == file))
  }

  prove every tape, route in routes {
    every item in route { reads.has(item) and Int(item.source.tape) == tape }
  }

  queue_routes(router.library, restore, routes)
}

// The same queue, but the router remembers nothing new.
pub fn preview(router: Router, restore: Restore, reads: [Read]) -> List<Pass> {
  claim result == usual_queue(router.library, restore, reads)

  queue_routes(router.library, restore, router.preview(by_tape(restore, reads)))
}

// The passes for a choice of copies, with neither tapes nor reads put in order.
pub fn unordered(restore: Restore, reads: [Read]) -> List<Pass> {
  proved require choice.is_whole(restore, reads)
  claim are_whole(restore, result) and adds_no_tape(reads, result)

  gather(restore, by_tape(restore, reads))
}

// `routes` has each tape's reads, in order.
fn queue_routes(library: Library, restore: Restore, routes: [List<Read>]) -> List<Pass> {
  claim are_passes_for(restore, routes, result) and are_in_priority_order(result)

  passes = gather(restore, routes)
  ranking.arranged(passes, loading_order(library, restore, passes)).sorted_by(pass => pass.priority)
}

// There's one pass for each tape that has reads.
spec fn are_passes_for(restore: Restore, routes: [List<Read>], passes: [Pass]) -> Bool {
  have_different_tapes(passes)
    and (every pass in passes {
      Int(pass.tape) < routes.size
        and pass.reads == routes[Int(pass.tape)]
        and pass.has_priority(restore)
    })
    and every file: Int {
      times_read(passes, file) == routes.sum(route => route.count(item => Int(item.file) == file))
    }
}

fn gather(restore: Restore, routes: [List<Read>]) -> List<Pass> {
  claim are_passes_for(restore, routes, result)

  var passes = List<Pass>()
  for tape, reads in routes {
    urgent = reads.min_by(item => restore.files[item.file].priority) else continue
    passes.push(Pass { tape: TapeId(tape), priority: restore.files[urgent.file].priority, reads })
  }

  passes
}

fn by_tape(restore: Restore, reads: [Read]) -> List<List<Read>> {
  claim every tape, group in result {
    every item in group { reads.has(item) and Int(item.source.tape) == tape }
  }

  claim every file: Int {
    result.sum(group => group.count(item => Int(item.file) == file))
      == reads.count(item => Int(item.file) == file)
  }

  var groups = List.filled(restore.tapes.size, List<Read>())
  for item in reads { groups[Int(item.source.tape)].push(item) }
  groups
}

// Serves the customers one by one: the most urgent first, and among equals whoever has the least
// tape time left, with the changes of cartridge. A customer's longest tapes go first, so that the
// drives finish close together.
fn loading_order(library: Library, restore: Restore, passes: [Pass]) -> List<Size> {
  change = library.arm.fetch_seconds.units
    + library.drive.load_seconds.units
    + library.drive.unload_seconds.units
    + library.arm.return_seconds.units
  durations = passes.map(pass => change + read_order.duration(library, pass.reads))
  passes_for = passes_by_customer(restore, passes)
  var customers_on = List.filled(passes.size, List<CustomerId>())
  var time_left = SideTable<CustomerId, Millis>.filled(restore.customers, 0)

  // A customer is pushed again whenever their time drops. Their older entries come out later, and
  // are skipped.
  var waiting = Heap<(Priority, Millis, CustomerId)>()
  for id: CustomerId, customer in restore.customers {
    for pass in passes_for[id] { customers_on[pass].push(id) }
    time_left[id] = passes_for[id].sum(pass => durations[pass])
    waiting.push((customer.priority, time_left[id], id), (a, b) => a < b)
  }

  var queued = Set<Size>(), served = Set<CustomerId>()
  while waiting.pop((a, b) => a < b) is some((_, _, next)) {
    if not served.add(next) { continue }
    for pass in passes_for[next].sorted_by(each => -durations[each]) {
      if not queued.add(pass) { continue }
      for id in customers_on[pass] {
        time_left[id] -= durations[pass]
        waiting.push((restore.customers[id].priority, time_left[id], id), (a, b) => a < b)
      }
    }
  }

  queued.keys()
}

// The indexes of the passes that read each customer's files.
fn passes_by_customer(restore: Restore, passes: [Pass]) -> SideTable<CustomerId, List<Size>> {
  var pass_of = Map<FileId, Size>()
  for index, pass in passes {
    for item in pass.reads { pass_of[item.file] = index }
  }

  SideTable.filled_by(
    restore.customers,
    customer => Set.of(customer.files.filter_map(file => pass_of.get(file))).keys(),
  )
}

pub proof fn sums_agree<T: Exact>(a: [T], b: [T], f: fn(T) -> Int) {
  require a.size == b.size and every i, item in a { f(item) == f(b[i]) }
  claim a.sum(f) == b.sum(f)

  if a.size > 0 { sums_agree(a[..a.size - 1], b[..b.size - 1], f) }
}
