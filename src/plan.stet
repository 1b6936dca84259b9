// Puts the steps together. The claims of `make` are the rules in NOTES.md.
import ./choice { has_healthy_copy }
import ./jobs { Job }
import ./last_tape
import ./library { Library, Millis }
import ./motion { Span }
import ./plain
import ./read_order
import ./restore { Customer, FileId, Restore }
import ./selection
import ./timetable { Mount }

pub data Plan {
  jobs: List<Job>,               // in the order that their tapes are fetched
  mounts: List<Mount>,           // one for each job
  read_times: List<List<Span>>,  // one for each read of each job
  finishes: List<Millis?>,       // one for each customer, or none if nothing is read for them
  unavailable: List<FileId>,
}

pub fn make(library: Library, restore: Restore) -> Plan {
  // A file with a healthy copy is read once. Any other is listed once as unavailable.
  claim every id, file in restore.files {
    jobs.times_read(result.jobs, id) == Int(has_healthy_copy(file))
      and result.unavailable.count(each => Int(each) == id) == Int(not has_healthy_copy(file))
  }

  claim every job in result.jobs { job.is_sound(restore) }

  // A cartridge has only one mount, so it's never in two drives.
  claim jobs.have_different_tapes(result.jobs) and result.mounts.size == result.jobs.size
  claim timetable.drives_hold_one_at_a_time(library, result.mounts)
  claim timetable.arm_carries_one_at_a_time(result.mounts)
  claim every i, mount in result.mounts {
    mount.has_time_for(library, read_order.duration(library, result.jobs[i].reads))
  }

  claim every job in result.jobs { read_order.is_no_slower_than_by_number(library, job.reads) }

  // With one priority, the plain choice among the plan's own tapes is never quicker.
  claim if restore.has_one_priority() {
    jobs.drive_time(library, result.jobs)
      <= jobs.time_to_read(library, restore, plain.choose_copies(restore, result.jobs))
  }

  // Saving drive time adds no tape, and makes no file wait for a tape of less urgent ones.
  claim selection.needs_no_more(restore, choice.choose_copies(library, restore), result.jobs)

  claim jobs.are_in_priority_order(result.jobs) and timetable.are_fetched_in_order(result.mounts)

  // With one drive, no other order of the most urgent customer's tapes finishes them sooner.
  claim if last_tape.is_promised(library, restore, result.jobs) {
    last_tape.is_soonest(library, restore, result.jobs)
  }

  claim result.read_times.size == result.jobs.size
  claim every i, spans in result.read_times {
    spans.size == result.jobs[i].reads.size and are_in_turn_during(spans, result.mounts[i])
  }

  claim result.finishes.size == restore.customers.size
  claim every id, customer in restore.customers {
    every i, job in result.jobs {
      every k, item in job.reads {
        if customer.files.has(item.file) {
          result.finishes[id] is some(finish) and finish >= result.read_times[i][k].end
        }
      }
    }
  }

  queue = selection.queue(library, restore)
  mounts = timetable.schedule(library, queue.map(job => read_order.duration(library, job.reads)))
  read_times = List.filled_by(queue.size, i => time_reads(library, queue[i], mounts[i]))
  ends = file_ends(queue, read_times)
  finishes = restore.customers.map(customer => finish_of(customer, ends))
  Plan { jobs: queue, mounts, read_times, finishes, unavailable: unavailable_files(restore) }
}

// The reads come one after another, while the tape is loaded.
pub spec fn are_in_turn_during(spans: [Span], mount: Mount) -> Bool {
  (every span in spans {
    mount.loaded_at <= span.start <= span.end <= mount.ejected_at
  }) and every k in 1..spans.size { spans[k - 1].end <= spans[k].start }
}

fn time_reads(library: Library, job: Job, mount: Mount) -> List<Span> {
  proved require mount.has_time_for(library, read_order.duration(library, job.reads))
  claim result.size == job.reads.size and are_in_turn_during(result, mount)

  pass = motion.time_pass(library, read_order.extents(job.reads))
  pass.reads.map(span => Span {
    start: mount.loaded_at + span.start,
    end: mount.loaded_at + span.end,
  })
}

// When each file has been read.
fn file_ends(queue: [Job], read_times: [List<Span>]) -> Map<FileId, Millis> {
  proved require read_times.size == queue.size
  proved require every i, job in queue { read_times[i].size == job.reads.size }
  claim every i, job in queue {
    every k, item in job.reads {
      result.get(item.file) is some(end) and end >= read_times[i][k].end
    }
  }

  var ends = Map<FileId, Millis>()
  for i, job in queue {
    for k, item in job.reads {
      end = read_times[i][k].end
      ends[item.file] = max(end, ends.get(item.file) else end)
    }
  }

  ends
}

fn finish_of(customer: Customer, ends: Map<FileId, Millis>) -> Millis? {
  claim every file in customer.files {
    if ends.get(file) is some(end) { result is some(finish) and finish >= end }
  }

  customer.files.filter_map(file => ends.get(file)).max()
}

fn unavailable_files(restore: Restore) -> List<FileId> {
  claim every id, file in restore.files {
    result.count(each => Int(each) == id) == Int(not has_healthy_copy(file))
  }

  var unavailable = List<FileId>()
  for at, file in restore.files {
    invariant every id, other in restore.files {
      unavailable.count(each => Int(each) == id) == Int(id < at and not has_healthy_copy(other))
    }

    if file.healthy_copies().is_empty() { unavailable.push(FileId(at)) }
  }

  unavailable
}
