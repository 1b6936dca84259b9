// When a tape is due, and what justifies loading one before that.
import ./choice { has_healthy_copy }
import ./library { Library, Millis }
import ./passes { Pass, loads_for }
import ./restore { Priority, Read, Restore }
import ./timing { Timing }

part proofs/urgency

// A file that's at least as urgent as the pass has no healthy copy on any other tape that's loaded
// for that file's priority or a more urgent one.
pub spec fn is_due(restore: Restore, queue: [Pass], pass: Pass) -> Bool {
  opaque
  any file in restore.files {
    file.priority <= pass.priority and has_healthy_copy(file) and every source in file.copies {
      if source.health == :healthy and loads_for(queue, source.tape, file.priority) {
        source.tape == pass.tape
      }
    }
  }
}

pub spec fn are_due(restore: Restore, queue: [Pass]) -> Bool {
  every pass in queue { is_due(restore, queue, pass) }
}

// This priority's customers wait less, added up, and no more urgent customer waits longer.
pub spec fn is_sooner(
  restore: Restore,
  before: [Millis?],
  after: [Millis?],
  priority: Priority,
) -> Bool {
  timing.added_up(restore.customers, after, priority)
      < timing.added_up(restore.customers, before, priority)
    and delays_nobody_above(restore, before, after, priority)
}

pub spec fn delays_nobody_above(
  restore: Restore,
  before: [Millis?],
  after: [Millis?],
  priority: Priority,
) -> Bool {
  before.size == restore.customers.size
    and after.size == restore.customers.size
    and every id, customer in restore.customers {
      if customer.priority < priority { (after[id] else 0) <= (before[id] else 0) }
    }
}

// Each tape is due, unless the customers of its priority or a more urgent one finish sooner than
// they would in the draft.
pub spec fn is_justified(
  restore: Restore,
  queue: [Pass],
  finishes: [Millis?],
  drafted: [Millis?],
) -> Bool {
  opaque
  every pass in queue {
    is_due(restore, queue, pass) or any priority: Priority {
      priority <= pass.priority and is_sooner(restore, drafted, finishes, priority)
    }
  }
}

// `after` serves this priority sooner, and brings no tape forward for a more urgent one.
pub spec fn gains_at(
  restore: Restore,
  before: [Pass],
  finished: [Millis?],
  after: [Pass],
  finishes: [Millis?],
  priority: Priority,
) -> Bool {
  is_sooner(restore, finished, finishes, priority) and brings_none_above(before, after, priority)
}

pub spec fn brings_none_above(before: [Pass], after: [Pass], priority: Priority) -> Bool {
  every pass in after {
    if pass.priority < priority { loads_for(before, pass.tape, pass.priority) }
  }
}

// Nothing has changed, or the most urgent priority that's affected gains.
pub spec fn is_no_worse(library: Library, restore: Restore, before: [Pass], after: [Pass]) -> Bool {
  opaque
  after == before or any priority: Priority {
    gains_at(
      restore,
      before,
      timing.of(library, restore, before).finishes,
      after,
      timing.of(library, restore, after).finishes,
      priority,
    )
  }
}
