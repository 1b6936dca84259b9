part of urgency

proof fn gains_add_up(
  restore: Restore,
  a: [Job],
  at_a: [Millis?],
  b: [Job],
  at_b: [Millis?],
  c: [Job],
  at_c: [Millis?],
  first: Priority,
  second: Priority,
) {
  require gains_at(restore, a, at_a, b, at_b, first) and gains_at(restore, b, at_b, c, at_c, second)
  claim gains_at(restore, a, at_a, c, at_c, min(first, second))

  // The move for the less urgent of the two priorities leaves the other's gain alone.
  if first < second { nobody_waits_more(restore, at_b, at_c, first, second) }
  if second < first { nobody_waits_more(restore, at_a, at_b, second, first) }
}

proof fn nobody_waits_more(
  restore: Restore,
  before: [Millis?],
  after: [Millis?],
  priority: Priority,
  below: Priority,
) {
  require priority < below and delays_nobody_above(restore, before, after, below)
  claim timing.added_up(restore.customers, after, priority)
    <= timing.added_up(restore.customers, before, priority)
}

pub proof fn no_worse_twice(library: Library, restore: Restore, a: [Job], b: [Job], c: [Job]) {
  require is_no_worse(library, restore, a, b) and is_no_worse(library, restore, b, c)
  claim is_no_worse(library, restore, a, c)

  if a != b and b != c {
    at_a = timing.of(library, restore, a).finishes
    at_b = timing.of(library, restore, b).finishes
    at_c = timing.of(library, restore, c).finishes
    prove every first: Priority {
      every second: Priority {
        if gains_at(restore, a, at_a, b, at_b, first)
            and gains_at(restore, b, at_b, c, at_c, second) {
          gains_at(restore, a, at_a, c, at_c, min(first, second))
        }
      }
    } by {
      gains_add_up(restore, a, at_a, b, at_b, c, at_c, first, second)
    }
  }
}

// A queue that loads each tape no earlier than the first choice does has only tapes that are due.
pub proof fn due_as_chosen(restore: Restore, chosen: [Read], queue: [Job]) {
  require choice.loads_none_early(restore, chosen)
  require every job in queue {
    choice.is_loaded_for(restore, chosen, job.tape, job.priority)
  }

  claim are_due(restore, queue)
}

proof fn stays_due(restore: Restore, before: [Job], after: [Job], job: Job) {
  require are_due(restore, before) and after.has(job)
  require every each in after {
    if each.priority <= job.priority { loads_for(before, each.tape, each.priority) }
  }

  claim is_due(restore, after, job)
}

pub proof fn one_priority_stays_due(restore: Restore, before: [Job], after: [Job]) {
  require restore.has_one_priority()
    and are_due(restore, before)
    and jobs.uses_tapes_of(after, before)
  require (every job in before { job.is_sound(restore) })
    and every job in after { job.is_sound(restore) }
  claim every job in after { is_due(restore, after, job) } by {
    stays_due(restore, before, after, job)
  }
}

pub proof fn no_worse_is_justified(
  library: Library,
  restore: Restore,
  before: [Job],
  after: [Job],
) {
  require are_due(restore, before) and is_no_worse(library, restore, before, after)
  claim is_justified(
    restore,
    after,
    timing.of(library, restore, after).finishes,
    timing.of(library, restore, before).finishes,
  )
}

// Nothing is read for anyone who's more urgent than the first job.
proof fn nobody_is_above_first(
  library: Library,
  restore: Restore,
  before: [Job],
  finished: Timing,
  after: [Job],
  finishes: Timing,
) {
  require before.size > 0
    and jobs.is_complete(library, restore, before)
    and jobs.are_whole(restore, after)
  require finished.is_for(library, restore, before) and finishes.is_for(library, restore, after)
  claim delays_nobody_above(restore, finished.finishes, finishes.finishes, before[0].priority)

  prove every customer in restore.customers {
    if customer.priority < before[0].priority {
      (every job in before { not job.serves(customer) })
        and every job in after { not job.serves(customer) }
    }
  } by {
    jobs.serve_whoever_they_can(restore, before, customer)
    jobs.serve_whoever_they_can(restore, after, customer)
  }
}

pub proof fn gain_for_first_is_no_worse(
  library: Library,
  restore: Restore,
  before: List<Job>,
  after: List<Job>,
) {
  require before.size > 0
    and jobs.is_complete(library, restore, before)
    and jobs.are_whole(restore, after)
  require brings_none_above(before, after, before[0].priority)
  require timing.of(library, restore, before) returns _
    and timing.of(library, restore, after) returns _
  require timing.total_wait(library, restore, after, before[0].priority)
    < timing.total_wait(library, restore, before, before[0].priority)
  claim is_no_worse(library, restore, before, after)

  finished = timing.of(library, restore, before)
  finishes = timing.of(library, restore, after)
  nobody_is_above_first(library, restore, before, finished, after, finishes)
}
