// Gathers the chosen reads into one job for each tape, and queues the jobs for loading.
import ./choice { has_healthy_copy, is_sound }
import ./library { Library, Millis }
import ./model
import ./motion { Extent }
import ./ranking
import ./read_order { Router }
import ./restore { Customer, CustomerId, FileId, Priority, Read, Restore, TapeId }

pub data Job { tape: TapeId, priority: Priority, reads: List<Read> }

// Its reads are sound and on its tape, and its priority is right.
pub spec fn Job.is_sound(self, restore: Restore) -> Bool {
  (every item in @reads { is_sound(restore, item) and item.source.tape == @tape })
    and @has_priority(restore)
}

// Its priority is that of its most urgent file.
spec fn Job.has_priority(self, restore: Restore) -> Bool {
  (every item in @reads {
    Int(item.file) < restore.files.size and @priority <= restore.files[item.file].priority
  }) and any item in @reads { @priority == restore.files[item.file].priority }
}

pub spec fn times_read(jobs: [Job], file: Int) -> Int {
  jobs.sum(job => job.reads.count(item => Int(item.file) == file))
}

pub spec fn have_different_tapes(jobs: [Job]) -> Bool {
  every j in 0..jobs.size {
    every i in 0..j { jobs[i].tape != jobs[j].tape }
  }
}

pub spec fn are_in_priority_order(jobs: [Job]) -> Bool {
  every j in 0..jobs.size {
    every i in 0..j { jobs[i].priority <= jobs[j].priority }
  }
}

pub spec fn Job.extents(self) -> [Extent] { @reads.map(item => item.source.extent) }

pub spec fn Job.serves(self, customer: Customer) -> Bool {
  any item in @reads { customer.files.has(item.file) }
}

// The order of tapes as the customers see it, which doesn't rest on any file's or job's priority.
pub spec fn let_nobody_jump(restore: Restore, jobs: [Job]) -> Bool {
  opaque
  every j in 0..jobs.size {
    every i in 0..j {
      every waiting in restore.customers {
        if jobs[j].serves(waiting) {
          any ahead in restore.customers {
            jobs[i].serves(ahead) and ahead.priority <= waiting.priority
          }
        }
      }
    }
  }
}

pub proof fn priority_order_is_fair(restore: Restore, jobs: [Job]) {
  require are_in_priority_order(jobs) and every job in jobs { job.is_sound(restore) }
  claim let_nobody_jump(restore, jobs)
}

// Its priority is that of the most urgent customer whom it serves.
pub spec fn Job.is_for_most_urgent(self, restore: Restore) -> Bool {
  (every customer in restore.customers {
    if @serves(customer) { @priority <= customer.priority }
  }) and any customer in restore.customers { @serves(customer) and @priority == customer.priority }
}

pub proof fn has_customers_priority(restore: Restore, job: Job) {
  require job.is_sound(restore)
  claim job.is_for_most_urgent(restore)
}

// Every file that can be read is read once, by sound jobs.
pub spec fn are_whole(restore: Restore, jobs: [Job]) -> Bool {
  (every id, file in restore.files { times_read(jobs, id) == Int(has_healthy_copy(file)) })
    and every job in jobs { job.is_sound(restore) }
}

pub proof fn serve_whoever_they_can(restore: Restore, jobs: [Job], customer: Customer) {
  require are_whole(restore, jobs)
  claim restore.can_serve(customer) == any job in jobs { job.serves(customer) }
}

// The jobs are whole, and keep the rules of tapes and their order.
pub spec fn is_complete(library: Library, restore: Restore, queue: [Job]) -> Bool {
  are_whole(restore, queue)
    and (every job in queue { read_order.is_no_slower_than_by_number(library, job.reads) })
    and have_different_tapes(queue)
    and are_in_priority_order(queue)
}

// Whichever copies are chosen, the first tape is loaded for the most urgent file that can be read.
pub proof fn begin_alike(library: Library, restore: Restore, a: [Job], b: [Job]) {
  require is_complete(library, restore, a) and is_complete(library, restore, b) and a.size > 0
  claim b.size > 0 and b[0].priority == a[0].priority

  begins_no_later(library, restore, a, b)
  begins_no_later(library, restore, b, a)
}

proof fn begins_no_later(library: Library, restore: Restore, a: [Job], b: [Job]) {
  require is_complete(library, restore, a) and is_complete(library, restore, b) and a.size > 0
  claim b.size > 0 and b[0].priority <= a[0].priority

  prove every item in a[0].reads { times_read(b, Int(item.file)) > 0 }
  prove every item in a[0].reads {
    any job in b { job.priority <= restore.files[item.file].priority }
  }
}

// The queue has this tape loaded for this priority or a more urgent one.
pub spec fn loads_for(queue: [Job], tape: TapeId, priority: Priority) -> Bool {
  any job in queue { job.tape == tape and job.priority <= priority }
}

pub spec fn has_tapes_for(queue: [Job], reads: [Read]) -> Bool {
  every item in reads {
    any job in queue { job.tape == item.source.tape }
  }
}

pub spec fn uses_tapes_of(queue: [Job], other: [Job]) -> Bool {
  every job in queue {
    any each in other { each.tape == job.tape }
  }
}

// The queue's choice of copies. A tape's route depends a little on the order that its reads are
// given in, so every choice lists them by file.
pub fn reads_by_file(jobs: [Job]) -> List<Read> {
  claim every item in result {
    any job in jobs { job.reads.has(item) }
  }

  claim every file: Int {
    result.count(item => Int(item.file) == file) == times_read(jobs, file)
  }

  jobs.flat_map(job => job.reads).sorted_by(item => Int(item.file))
}

// The time that the drives spend reading and winding.
pub fn drive_time(library: Library, jobs: [Job]) -> Millis {
  claim result == jobs.sum(job => model.pass_time(library, job.extents()))

  jobs.sum(job => read_order.duration(library, job.reads))
}

// The drive time of a choice of copies, with each tape's reads ordered as usual.
pub spec fn time_to_read(library: Library, restore: Restore, reads: [Read]) -> Int {
  by_tape(restore, reads)
    .sum(group => read_order.duration(library, read_order.quickest(library, group)))
}

// The drive time of each tape, for a choice of copies.
pub fn tape_times(edit router: Router, restore: Restore, reads: [Read]) -> List<Millis> {
  claim result.sum() == time_to_read(router.library, restore, reads)
  claim router.library == old router.library

  routes = router.quickest_each(by_tape(restore, reads))
  routes.map(route => read_order.duration(router.library, route))
}

// What `queue` returns, whatever its router remembers.
pub spec fn usual_queue(library: Library, restore: Restore, reads: [Read]) -> List<Job> {
  routes = by_tape(restore, reads).map(group => read_order.quickest(library, group))
  queue_routes(library, restore, routes)
}

pub fn queue(edit router: Router, restore: Restore, reads: [Read]) -> List<Job> {
  proved require every item in reads { is_sound(restore, item) }
  claim every job in result {
    job.is_sound(restore) and every item in job.reads { reads.has(item) }
  }

  claim every job in result {
    read_order.is_no_slower_than_by_number(router.library, job.reads)
  }

  claim every file: Int {
    times_read(result, file) == reads.count(item => Int(item.file) == file)
  }

  claim have_different_tapes(result) and are_in_priority_order(result)
  claim result == usual_queue(router.library, restore, reads)

  groups = by_tape(restore, reads)
  routes = router.quickest_each(groups)
  prove every file: Int {
    routes.sum(route => route.count(item => Int(item.file) == file))
      == groups.sum(group => group.count(item => Int(item.file) == file))
  } by {
    sums_agree(routes, groups, group => group.count(item => Int(item.file) == file))
  }

  prove every tape, route in routes {
    every item in route { reads.has(item) and Int(item.source.tape) == tape }
  }

  queue_routes(router.library, restore, routes)
}

// The same queue, but the router remembers nothing new.
pub fn preview(router: Router, restore: Restore, reads: [Read]) -> List<Job> {
  claim result == usual_queue(router.library, restore, reads)

  queue_routes(router.library, restore, router.preview(by_tape(restore, reads)))
}

// The jobs for a choice of copies, with neither tapes nor reads put in order.
pub fn unordered(restore: Restore, reads: [Read]) -> List<Job> {
  proved require choice.is_whole(restore, reads)
  claim are_whole(restore, result)
  claim every job in result {
    any item in reads { item.source.tape == job.tape }
  }

  gather(restore, by_tape(restore, reads))
}

// `routes` has each tape's reads, in order.
fn queue_routes(library: Library, restore: Restore, routes: [List<Read>]) -> List<Job> {
  claim are_jobs_for(restore, routes, result) and are_in_priority_order(result)

  jobs = gather(restore, routes)
  ranking.arranged(jobs, loading_order(library, restore, jobs)).sorted_by(job => job.priority)
}

// There's one job for each tape that has reads.
spec fn are_jobs_for(restore: Restore, routes: [List<Read>], jobs: [Job]) -> Bool {
  have_different_tapes(jobs)
    and (every job in jobs {
      Int(job.tape) < routes.size
        and job.reads == routes[Int(job.tape)]
        and job.has_priority(restore)
    })
    and every file: Int {
      times_read(jobs, file) == routes.sum(route => route.count(item => Int(item.file) == file))
    }
}

fn gather(restore: Restore, routes: [List<Read>]) -> List<Job> {
  claim are_jobs_for(restore, routes, result)

  var jobs = List<Job>()
  for tape, reads in routes {
    urgent = reads.min_by(item => restore.files[item.file].priority) else continue
    jobs.push(Job { tape: TapeId(tape), priority: restore.files[urgent.file].priority, reads })
  }

  jobs
}

fn by_tape(restore: Restore, reads: [Read]) -> List<List<Read>> {
  claim every tape, group in result {
    every item in group { reads.has(item) and Int(item.source.tape) == tape }
  }

  claim every file: Int {
    result.sum(group => group.count(item => Int(item.file) == file))
      == reads.count(item => Int(item.file) == file)
  }

  var groups = List.filled(restore.tapes.size, List<Read>())
  for item in reads { groups[Int(item.source.tape)].push(item) }
  groups
}

// Serves the customers one by one: the most urgent first, and among equals whoever has the least
// tape time left, with the changes of cartridge. A customer's longest tapes go first, so that the
// drives finish close together.
fn loading_order(library: Library, restore: Restore, jobs: [Job]) -> List<Size> {
  change = library.arm.fetch_seconds.units
    + library.drive.load_seconds.units
    + library.drive.unload_seconds.units
    + library.arm.return_seconds.units
  durations = jobs.map(job => change + read_order.duration(library, job.reads))
  jobs_for = jobs_by_customer(restore, jobs)
  var customers_on = List.filled(jobs.size, List<CustomerId>())
  var time_left = SideTable<CustomerId, Millis>.filled(restore.customers, 0)

  // A customer is pushed again whenever their time drops. Their older entries come out later, and
  // are skipped.
  var waiting = Heap<(Priority, Millis, CustomerId)>()
  for id: CustomerId, customer in restore.customers {
    for job in jobs_for[id] { customers_on[job].push(id) }
    time_left[id] = jobs_for[id].sum(job => durations[job])
    waiting.push((customer.priority, time_left[id], id), (a, b) => a < b)
  }

  var queued = Set<Size>(), served = Set<CustomerId>()
  while waiting.pop((a, b) => a < b) is some((_, _, next)) {
    if not served.add(next) { continue }
    for job in jobs_for[next].sorted_by(each => -durations[each]) {
      if not queued.add(job) { continue }
      for id in customers_on[job] {
        time_left[id] -= durations[job]
        waiting.push((restore.customers[id].priority, time_left[id], id), (a, b) => a < b)
      }
    }
  }

  queued.keys()
}

// The indexes of the jobs that read each customer's files.
fn jobs_by_customer(restore: Restore, jobs: [Job]) -> SideTable<CustomerId, List<Size>> {
  var job_of = Map<FileId, Size>()
  for index, job in jobs {
    for item in job.reads { job_of[item.file] = index }
  }

  SideTable.filled_by(
    restore.customers,
    customer => Set.of(customer.files.filter_map(file => job_of.get(file))).keys(),
  )
}

pub proof fn sums_agree<T: Exact>(a: [T], b: [T], f: fn(T) -> Int) {
  require a.size == b.size and every i, item in a { f(item) == f(b[i]) }
  claim a.sum(f) == b.sum(f)

  if a.size > 0 { sums_agree(a[..a.size - 1], b[..b.size - 1], f) }
}
