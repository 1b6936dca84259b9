// Puts the steps together. The claims of `make` and `make_express` are most of what's proved of a
// plan. Some of the rules in NOTES.md are only tested, and README.md says which.
import ./choice { has_healthy_copy }
import ./cost
import ./last_tape
import ./library { Library, Millis }
import ./light
import ./mirrors
import ./motion { Span }
import ./passes { Pass }
import ./plain
import ./read_order
import ./restore { FileId, Priority, Restore, is_passed_over }
import ./rounds
import ./selection
import ./spare
import ./timetable { Mount, Placement }
import ./timing { Timing, are_in_turn_during }
import ./urgency

part proofs/avoiding

pub data Plan {
  passes: List<Pass>,            // in the order that they're given out
  mounts: List<Mount>,           // in the order that they're fetched
  placements: List<Placement>,   // one for each pass
  read_times: List<List<Span>>,  // one for each read of each pass
  finishes: List<Millis?>,       // one for each customer, or none if nothing is read for them
  unavailable: List<FileId>,
}

// A file with a healthy copy is read once. Any other is listed once as unavailable.
spec fn Plan.loses_no_file(self, restore: Restore) -> Bool {
  every id, file in restore.files {
    passes.times_read(@passes, id) == Int(has_healthy_copy(file))
      and @unavailable.count(each => Int(each) == id) == Int(not has_healthy_copy(file))
  }
}

pub fn make(library: Library, restore: Restore) -> Plan {
  claim result.loses_no_file(restore)
  claim every pass in result.passes { pass.is_sound(restore) }

  // A cartridge has only one mount, so it's never in two drives.
  claim passes.have_different_tapes(result.passes) and result.mounts.size == result.passes.size
  claim result.placements.size == result.passes.size and every i, mount in result.mounts {
    mount.tape == result.passes[i].tape
      and result.placements[i].mount == i
      and result.placements[i].start == mount.loaded_at
  }

  claim timetable.drives_hold_one_at_a_time(library, result.mounts)
  claim timetable.arm_carries_one_at_a_time(result.mounts)
  claim every i, mount in result.mounts {
    mount.has_time_for(library, read_order.duration(library, result.passes[i].reads))
  }

  claim if library.drives == 1 { timetable.leave_no_idle_time(result.mounts) }
  claim every pass in result.passes { read_order.is_no_slower_than_by_number(library, pass.reads) }

  // With one priority, the plain choice among the plan's own tapes is never quicker.
  claim if restore.files_share_a_priority() {
    passes.drive_time(library, result.passes)
      <= passes.usual_drive_time(library, restore, plain.by_label(restore, result.passes))
  }

  // If everyone who asks has one priority, nor is that of any two or three mirrors, whatever the
  // order of their labels.
  claim if not restore.customers_differ_in_priority() {
    mirrors.are_no_slower_than_plain(library, restore, result.passes)
  }

  // With several, trying other orders of labels adds no more waiting than it saves in drive time.
  claim if restore.customers_differ_in_priority() {
    yardstick = selection.yardstick(library, restore)
    saved = passes.drive_time(library, yardstick) - passes.drive_time(library, result.passes)
    before = timing.of(library, restore, yardstick).finishes
    cost.adds_no_unpaid_wait(restore, before, result.finishes, saved)
  }

  // The light choice never saves more urgent waiting than it adds in drive time.
  claim if restore.customers_differ_in_priority() {
    light.is_no_better(library, restore, result.passes)
  }

  // Nor does demoting one spare tape, in the plan or its light choice, if each has at most 20.
  claim if restore.customers_differ_in_priority() {
    spare.none_is_needless(library, restore, result.passes, 20)
  }

  // Neither saving drive time nor serving urgent files sooner adds a tape.
  claim passes.adds_no_tape(choice.first_choice(library, restore), result.passes)

  // A tape is only loaded before it's due if that serves urgent customers sooner than the draft, in
  // which every tape is due.
  claim urgency.are_due(restore, selection.of(library, restore).draft)
  claim if timing.of(library, restore, selection.of(library, restore).draft) returns drafted {
    urgency.is_justified(restore, result.passes, result.finishes, drafted.finishes)
  }

  claim if restore.files_share_a_priority() { urgency.are_due(restore, result.passes) }

  claim passes.are_in_priority_order(result.passes)
    and timetable.are_fetched_in_order(result.mounts)

  // So whoever waits for a tape, each tape ahead of it has a customer who's at least as urgent.
  claim passes.let_nobody_jump(restore, result.passes)

  // With one drive, no other order of the most urgent customer's tapes finishes them sooner.
  claim if library.drives == 1 and restore.customers_differ_in_priority() {
    every id in 0..restore.customers.size {
      if last_tape.is_alone_in_front(restore, result.passes, id) {
        last_tape.no_order_is_sooner(library, restore, result.passes, result.finishes, id)
      }
    }
  }

  claim result.read_times.size == result.passes.size
  claim every i, spans in result.read_times {
    spans.size == result.passes[i].reads.size and are_in_turn_during(spans, result.mounts[i])
  }

  claim every i, spans in result.read_times {
    timing.follow_the_model(library, result.passes[i], result.placements[i], spans)
  }

  claim result.finishes.size == restore.customers.size
  claim every id, customer in restore.customers {
    every i, pass in result.passes {
      every k, item in pass.reads {
        if customer.files.has(item.file) {
          result.finishes[id] is some(finish) and finish >= result.read_times[i][k].end
        }
      }
    }
  }

  claim every id, customer in restore.customers {
    timing.is_finish(result.passes, result.read_times, customer, result.finishes[id])
  }

  queue = selection.of(library, restore).queue
  proof passes.priority_order_is_fair(restore, queue)
  times = timing.of(library, restore, queue)
  proof last_tape.settled_is_soonest(library, restore, queue, times)
  spec draft = selection.of(library, restore).draft
  prove if timing.of(library, restore, draft) returns drafted {
    urgency.is_justified(restore, queue, times.finishes, drafted.finishes)
  } by {
    if not restore.files_share_a_priority() {
      urgency.no_worse_is_justified(library, restore, draft, queue)
    }
  }

  Timing { mounts, placements, read_times, finishes } = times
  Plan {
    passes: queue,
    mounts,
    placements,
    read_times,
    finishes,
    unavailable: unavailable_files(restore),
  }
}

// Priorities 1 to `express` each get a round of their own.
pub fn make_express(library: Library, restore: Restore, express: Priority) -> Plan {
  claim result.loses_no_file(restore)
  claim every pass in result.passes {
    pass.is_sound(restore) and read_order.is_no_slower_than_by_number(library, pass.reads)
  }

  claim rounds.are_kept_apart(restore, express, result.passes)
  claim passes.are_in_priority_order(result.passes)
    and passes.let_nobody_jump(restore, result.passes)

  // However many passes a cartridge has, it's never in two drives, and the arm carries one at a
  // time.
  claim timetable.none_is_in_two_drives(result.mounts)
  claim timetable.drives_hold_one_at_a_time(library, result.mounts)
  claim timetable.arm_carries_one_at_a_time(result.mounts)
  claim timetable.are_fetched_in_order(result.mounts)
    and timetable.are_fetched_as_needed(result.placements, result.mounts.size)

  // Each pass runs while its own tape is loaded, and the reads and finishes are timed as usual.
  claim Timing {
    mounts: result.mounts,
    placements: result.placements,
    read_times: result.read_times,
    finishes: result.finishes,
  }.is_for(library, restore, result.passes)

  // With one drive, no other order of a lone express customer's first round finishes them sooner.
  claim if library.drives == 1 {
    every id, customer in restore.customers {
      if customer.priority <= express and last_tape.is_alone_in_front(restore, result.passes, id) {
        last_tape.no_order_is_sooner(
          library,
          restore,
          last_tape.front(result.passes),
          result.finishes,
          id,
        )
      }
    }
  }

  queue = rounds.queue(library, restore, express)
  proof passes.priority_order_is_fair(restore, queue)
  times = timing.of(library, restore, queue)
  prove every id, customer in restore.customers {
    if library.drives == 1
        and customer.priority <= express
        and last_tape.is_alone_in_front(restore, queue, id) {
      last_tape.no_order_is_sooner(library, restore, last_tape.front(queue), times.finishes, id)
    }
  } by {
    last_tape.front_is_soonest(library, restore, queue, times, id)
  }

  Timing { mounts, placements, read_times, finishes } = times
  Plan {
    passes: queue,
    mounts,
    placements,
    read_times,
    finishes,
    unavailable: unavailable_files(restore),
  }
}

fn unavailable_files(restore: Restore) -> List<FileId> {
  claim every id, file in restore.files {
    result.count(each => Int(each) == id) == Int(not has_healthy_copy(file))
  }

  var unavailable = List<FileId>()
  for at, file in restore.files {
    invariant every id, other in restore.files {
      unavailable.count(each => Int(each) == id) == Int(id < at and not has_healthy_copy(other))
    }

    if file.healthy_copies().is_empty() { unavailable.push(FileId(at)) }
  }

  unavailable
}
