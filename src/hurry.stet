// Moves urgent files to the front of a tape that they share with less urgent ones. That costs
// winding, so it's only done where their customers finish sooner for it.
import ./forecast { Forecast, Level }
import ./jobs { Job }
import ./library { Library }
import ./read_order { is_no_slower_than_by_number }
import ./restore { Restore }

// Only the order of the reads within a job changes.
pub fn hurried(library: Library, restore: Restore, queue: [Job]) -> List<Job> {
  proved require every job in queue { is_no_slower_than_by_number(library, job.reads) }
  claim every job in result { is_no_slower_than_by_number(library, job.reads) }
  claim result.size == queue.size
  claim if restore.has_one_priority() and (every job in queue { job.is_sound(restore) }) {
    result == queue
  }

  claim every i, job in result { is_reordering(job, queue[i]) }
  claim every file: Int {
    jobs.times_read(result, file) == jobs.times_read(queue, file)
  }

  versions = queue.map(job => hurried_job(library, restore, job))
  chosen = to_hurry(library, restore, queue, versions)
  List.filled_by(queue.size, i => if chosen.has(i) { versions[i] } else { queue[i] })
}

pub spec fn is_reordering(a: Job, b: Job) -> Bool {
  a.tape == b.tape and a.priority == b.priority and is_permutation(a.reads, b.reads)
}

fn hurried_job(library: Library, restore: Restore, job: Job) -> Job {
  claim is_reordering(result, job)
  claim if restore.has_one_priority() and job.is_sound(restore) { result == job }
  claim result == job or is_no_slower_than_by_number(library, result.reads)

  urgent = job.reads.filter(item => restore.files[item.file].priority == job.priority)
  others = job.reads.filter(item => restore.files[item.file].priority != job.priority)
  if others.is_empty() { return job }
  reads = read_order.urgent_first(library, urgent, others) else return job
  Job { ..job, reads }
}

// Returns the indexes of the jobs that are better in their hurried versions.
fn to_hurry(library: Library, restore: Restore, queue: [Job], versions: [Job]) -> Set<Size> {
  customers_at = restore.customers.group_by(customer => customer.priority)
  var ahead = Forecast.new(library), chosen = Set<Size>(), start = 0
  for usual in queue.chunks_by(job => job.priority) {
    customers = customers_at.get(usual[0].priority) else panic("a job's priority is a customer's")
    hurried = versions[start..start + usual.size]
    order = List.filled_by(usual.size, i => Size(i))
    worthwhile = worth_hurrying(ahead.level(customers, usual, hurried), order)
    for i in order {
      ahead.settle(if worthwhile.has(i) { hurried[i] } else { usual[i] })
    }

    for i in worthwhile { chosen.add(start + i) }
    start += usual.size
  }

  chosen
}

// The job that keeps the customers waiting longest is tried first, since hurrying another may gain
// nothing until that one has been hurried.
fn worth_hurrying(level: Level, order: [Size]) -> Set<Size> {
  loads = level.loads(order)
  latest_first =
    order.filter(job => loads[job].is_last).sorted_by(job => -loads[job].at - level.last_end(job))
  var worthwhile = Set<Size>(), least = level.total_wait(loads, _ => false)
  for job in latest_first {
    total = level.total_wait(loads, each => each == job or worthwhile.has(each))
    if total < least {
      worthwhile.add(job)
      least = total
    }
  }

  worthwhile
}
