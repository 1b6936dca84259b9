// Moves urgent files to the front of a tape that they share with less urgent ones. That costs
// winding, so it's only done where their customers finish sooner for it.
import ./jobs { Job }
import ./library { Library, Millis }
import ./motion
import ./read_order { is_no_slower_than_by_number }
import ./restore { Customer, FileId, Read, Restore }
import ./timetable { Mount }

// Only the order of the reads within a job changes.
pub fn hurried(library: Library, restore: Restore, queue: [Job]) -> List<Job> {
  proved require every job in queue { is_no_slower_than_by_number(library, job.reads) }
  claim every job in result { is_no_slower_than_by_number(library, job.reads) }
  claim result.size == queue.size
  claim if restore.has_one_priority() and (every job in queue { job.is_sound(restore) }) {
    result == queue
  }

  claim every i, job in result { is_reordering(job, queue[i]) }
  claim every file: Int {
    jobs.times_read(result, file) == jobs.times_read(queue, file)
  }

  var reordered = copy queue
  for at in worth_hurrying(library, restore, queue).keys() {
    reordered[at] = hurried_job(library, restore, reordered[at])
  }

  reordered
}

pub spec fn is_reordering(a: Job, b: Job) -> Bool {
  a.tape == b.tape and a.priority == b.priority and is_permutation(a.reads, b.reads)
}

fn hurried_job(library: Library, restore: Restore, job: Job) -> Job {
  claim is_reordering(result, job)
  claim if restore.has_one_priority() and job.is_sound(restore) { result == job }
  claim result == job or is_no_slower_than_by_number(library, result.reads)

  urgent = job.reads.filter(item => restore.files[item.file].priority == job.priority)
  others = job.reads.filter(item => restore.files[item.file].priority != job.priority)
  if others.is_empty() { return job }
  reads = read_order.urgent_first(library, urgent, others) else return job
  Job { ..job, reads }
}

// Returns the indexes of the jobs to hurry. It only tries a priority's last job on each drive,
// since a longer pass there can't hold up another tape of that priority or a more urgent one.
fn worth_hurrying(library: Library, restore: Restore, queue: [Job]) -> Set<Size> {
  customers_at = restore.customers.group_by(customer => customer.priority)
  var forecast = Forecast.new(library, queue), worthwhile = Set<Size>()
  indexes = List.filled_by(queue.size, i => Size(i))
  for level in indexes.chunks_by(i => queue[i].priority) {
    customers =
      customers_at.get(queue[level[0]].priority) else panic("a job's priority is a customer's")
    count_before = worthwhile.size
    for i in forecast.last_on_each_drive(level, customers) {
      before = forecast.total_wait(customers)
      forecast.set_reads(i, hurried_job(library, restore, queue[i]).reads)
      if forecast.total_wait(customers) < before {
        worthwhile.add(i)
      } else {
        forecast.set_reads(i, queue[i].reads)
      }
    }

    if worthwhile.size > count_before { forecast.reschedule() }
  }

  worthwhile
}

// When files would be read, with the orders that have been set so far.
type Forecast {
  library: Library,
  passes: List<Millis>,
  mounts: List<Mount> = [],
  ends: Map<FileId, ReadEnd> = Map(),
}

data ReadEnd { job: Size, since_loaded: Millis }

fn Forecast.new(library: Library, queue: [Job]) -> Forecast {
  var forecast = Forecast { library, passes: List.filled(queue.size, 0) }
  for i, job in queue { forecast.set_reads(i, job.reads) }
  forecast.reschedule()
  forecast
}

fn Forecast.set_reads(edit self, job: Size, reads: [Read]) {
  pass = motion.time_pass(@library, read_order.extents(reads))
  @passes[job] = pass.duration
  for k, item in reads {
    @ends[item.file] = ReadEnd { job, since_loaded: pass.reads[k].end }
  }
}

fn Forecast.reschedule(edit self) { @mounts = timetable.schedule(@library, @passes) }

fn Forecast.time_of(self, end: ReadEnd) -> Millis { @mounts[end.job].loaded_at + end.since_loaded }

fn Forecast.ends_for(self, customer: Customer) -> List<ReadEnd> {
  customer.files.filter_map(file => @ends.get(file))
}

// The sum of the customers' finish times.
fn Forecast.total_wait(self, customers: [Customer]) -> i128 {
  var total = i128(0)
  for customer in customers {
    if @ends_for(customer).map(end => @time_of(end)).max() is some(finish) { total += finish }
  }

  total
}

// The job that keeps the customers waiting longest comes first, since hurrying another may gain
// nothing until that one has been hurried.
fn Forecast.last_on_each_drive(self, level: [Size], customers: [Customer]) -> List<Size> {
  last_jobs = Set.of(Map.of(level, i => (@mounts[i].drive, i)).values())
  ends = customers.flat_map(customer => @ends_for(customer)).filter(end => last_jobs.has(end.job))
  Set.of(ends.sorted_by(end => -@time_of(end)).map(end => end.job)).keys()
}
