// Works out when each read happens and each customer finishes, for a queue of jobs.
import ./jobs { Job }
import ./library { Library, Millis }
import ./model
import ./motion { Span }
import ./read_order
import ./restore { Customer, FileId, Priority, Restore }
import ./timetable { Mount }

// The fields are those of a Plan.
pub data Timing { mounts: List<Mount>, read_times: List<List<Span>>, finishes: List<Millis?> }

pub fn of(library: Library, restore: Restore, queue: [Job]) -> Timing {
  mounts = timetable.schedule(library, queue.map(job => read_order.duration(library, job.reads)))
  read_times = List.filled_by(queue.size, i => time_reads(library, queue[i], mounts[i]))
  ends = file_ends(queue, read_times)
  finishes = restore.customers.map(customer => finish_of(customer, ends))
  Timing { mounts, read_times, finishes }
}

// The finish times of this priority's customers, added up.
pub fn total_wait(library: Library, restore: Restore, queue: [Job], priority: Priority) -> i128 {
  var total = i128(0)
  for id, finish in of(library, restore, queue).finishes {
    if restore.customers[id].priority == priority and finish is some(time) { total += time }
  }

  total
}

// The reads come one after another, while the tape is loaded.
pub spec fn are_in_turn_during(spans: [Span], mount: Mount) -> Bool {
  (every span in spans {
    mount.loaded_at <= span.start <= span.end <= mount.ejected_at
  }) and every k in 1..spans.size { spans[k - 1].end <= spans[k].start }
}

// The reads and the ejection come exactly when the model's searches, reads and rewind have them.
pub spec fn follow_the_model(library: Library, job: Job, mount: Mount, spans: [Span]) -> Bool {
  opaque
  extents = job.reads.map(item => item.source.extent)
  model.are_read_times(library, extents, spans, mount.loaded_at)
    and mount.ejected_at
      == model.rewound_at(library, extents, spans, mount.loaded_at)
        + library.drive.unload_seconds.units
}

fn time_reads(library: Library, job: Job, mount: Mount) -> List<Span> {
  proved require mount.has_time_for(library, read_order.duration(library, job.reads))
  claim result.size == job.reads.size and are_in_turn_during(result, mount)
  claim follow_the_model(library, job, mount, result)

  pass = motion.time_pass(library, read_order.extents(job.reads))
  pass.reads.map(span => Span {
    start: mount.loaded_at + span.start,
    end: mount.loaded_at + span.end,
  })
}

// When each file has been read.
fn file_ends(queue: [Job], read_times: [List<Span>]) -> Map<FileId, Millis> {
  proved require read_times.size == queue.size
  proved require every i, job in queue { read_times[i].size == job.reads.size }
  claim every i, job in queue {
    every k, item in job.reads {
      result.get(item.file) is some(end) and end >= read_times[i][k].end
    }
  }

  var ends = Map<FileId, Millis>()
  for i, job in queue {
    for k, item in job.reads {
      end = read_times[i][k].end
      ends[item.file] = max(end, ends.get(item.file) else end)
    }
  }

  ends
}

fn finish_of(customer: Customer, ends: Map<FileId, Millis>) -> Millis? {
  claim every file in customer.files {
    if ends.get(file) is some(end) { result is some(finish) and finish >= end }
  }

  customer.files.filter_map(file => ends.get(file)).max()
}
