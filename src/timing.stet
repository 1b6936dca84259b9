// Works out when each read happens and each customer finishes, for a queue of passes.
import ./library { Library, Millis }
import ./model
import ./motion { Span }
import ./passes { Pass }
import ./read_order
import ./restore { Customer, FileId, Priority, Restore }
import ./robot
import ./timetable { Booking, Mount, Placement, Timetable }

// The fields are those of a Plan.
pub data Timing {
  mounts: List<Mount>,
  placements: List<Placement>,
  read_times: List<List<Span>>,
  finishes: List<Millis?>,
}

// These are the times of this queue.
pub spec fn Timing.is_for(self, library: Library, restore: Restore, queue: [Pass]) -> Bool {
  @placements.size == queue.size
    and @read_times.size == queue.size
    and @finishes.size == restore.customers.size
    and timetable.fill_their_mounts(library, @placements, @mounts)
    and timetable.drives_hold_one_at_a_time(library, @mounts)
    and (library.drives > 1
      or (timetable.leave_no_idle_time(@mounts) and timetable.follow_at_once(library, @placements)))
    and (every i, pass in queue {
      @mounts[@placements[i].mount].tape == pass.tape
        and follow_the_model(library, pass, @placements[i], @read_times[i])
        and are_in_turn_during(@read_times[i], @mounts[@placements[i].mount])
        and every span in @read_times[i] { span.end <= @placements[i].end }
    })
    and every id, customer in restore.customers {
      is_finish(queue, @read_times, customer, @finishes[id])
    }
}

pub fn of(library: Library, restore: Restore, queue: [Pass]) -> Timing {
  claim result.is_for(library, restore, queue)

  bookings = queue.map(pass => Booking {
    tape: pass.tape,
    duration: read_order.duration(library, pass.reads),
  })

  Timetable { mounts, placements } = robot.schedule(library, bookings)
  read_times = List.filled_by(queue.size, i => time_reads(library, queue[i], placements[i]))
  ends = file_ends(queue, read_times)
  finishes = restore.customers.map(customer => finish_of(customer, ends))
  Timing { mounts, placements, read_times, finishes }
}

// It's the end of the customer's last read, or none if nothing is read for them.
pub spec fn is_finish(
  queue: [Pass],
  read_times: [List<Span>],
  customer: Customer,
  finish: Millis?,
) -> Bool {
  if read_times.size != queue.size { return false }
  if any i, pass in queue { read_times[i].size != pass.reads.size } { return false }
  time = finish else return every pass in queue { not pass.serves(customer) }
  (every i, pass in queue {
    every k, item in pass.reads {
      if customer.files.has(item.file) { read_times[i][k].end <= time }
    }
  })
    and any i, pass in queue {
      any k, item in pass.reads {
        customer.files.has(item.file) and read_times[i][k].end == time
      }
    }
}

// The finish times of this priority's customers, added up.
pub spec fn added_up(customers: [Customer], finishes: [Millis?], priority: Int) -> Int {
  range_list(0, min(customers.size, finishes.size)).sum(id => {
    if customers[id].priority == priority { finishes[id] else 0 } else { 0 }
  })
}

pub fn total_wait(library: Library, restore: Restore, queue: [Pass], priority: Priority) -> i128 {
  claim result == added_up(restore.customers, of(library, restore, queue).finishes, priority)

  finishes = of(library, restore, queue).finishes
  var total = i128(0)
  for id, finish in finishes {
    if restore.customers[id].priority == priority and finish is some(time) { total += time }
  }

  total
}

// The reads come one after another, while the tape is loaded.
pub spec fn are_in_turn_during(spans: [Span], mount: Mount) -> Bool {
  (every span in spans {
    mount.loaded_at <= span.start <= span.end <= mount.ejected_at
  }) and every k in 1..spans.size { spans[k - 1].end <= spans[k].start }
}

// The reads and the rewind end exactly when the model has them.
pub spec fn follow_the_model(
  library: Library,
  pass: Pass,
  placement: Placement,
  spans: [Span],
) -> Bool {
  model.are_read_times(library, pass.extents(), spans, placement.start)
    and placement.end == placement.start + model.pass_time(library, pass.extents())
}

fn time_reads(library: Library, pass: Pass, placement: Placement) -> List<Span> {
  proved require placement.end == placement.start + read_order.duration(library, pass.reads)
  claim follow_the_model(library, pass, placement, result)
  claim every span in result { placement.start <= span.start <= span.end <= placement.end }
  claim every k in 1..result.size { result[k - 1].end <= result[k].start }

  times = motion.time_pass(library, read_order.extents(pass.reads))
  times.reads.map(span => Span {
    start: placement.start + span.start,
    end: placement.start + span.end,
  })
}

// When each file has been read.
fn file_ends(queue: [Pass], read_times: [List<Span>]) -> Map<FileId, Millis> {
  proved require read_times.size == queue.size
  proved require every i, pass in queue { read_times[i].size == pass.reads.size }
  claim every i, pass in queue {
    every k, item in pass.reads {
      result.get(item.file) is some(end) and end >= read_times[i][k].end
    }
  }

  claim every file, end in result {
    any i, pass in queue {
      any k, item in pass.reads { item.file == file and read_times[i][k].end == end }
    }
  }

  var ends = Map<FileId, Millis>()
  for i, pass in queue {
    for k, item in pass.reads {
      end = read_times[i][k].end
      ends[item.file] = max(end, ends.get(item.file) else end)
    }
  }

  ends
}

fn finish_of(customer: Customer, ends: Map<FileId, Millis>) -> Millis? {
  claim every file in customer.files {
    if ends.get(file) is some(end) { result is some(finish) and finish >= end }
  }

  claim if result is some(finish) {
    any file in customer.files { ends.get(file) == finish }
  }

  customer.files.filter_map(file => ends.get(file)).max()
}
