part of urgency

proof fn gains_add_up(
  restore: Restore,
  a: [Pass],
  at_a: [Millis?],
  b: [Pass],
  at_b: [Millis?],
  c: [Pass],
  at_c: [Millis?],
  first: Priority,
  second: Priority,
) {
  require gains_at(restore, a, at_a, b, at_b, first) and gains_at(restore, b, at_b, c, at_c, second)
  claim gains_at(restore, a, at_a, c, at_c, min(first, second))

  // The move for the less urgent of the two priorities leaves the other's gain alone.
  if first < second { nobody_waits_more(restore, at_b, at_c, first, second) }
  if second < first { nobody_waits_more(restore, at_a, at_b, second, first) }
}

proof fn nobody_waits_more(
  restore: Restore,
  before: [Millis?],
  after: [Millis?],
  priority: Priority,
  below: Priority,
) {
  require priority < below and delays_nobody_above(restore, before, after, below)
  claim timing.added_up(restore.customers, after, priority)
    <= timing.added_up(restore.customers, before, priority)
}

pub proof fn no_worse_twice(library: Library, restore: Restore, a: [Pass], b: [Pass], c: [Pass]) {
  require is_no_worse(library, restore, a, b) and is_no_worse(library, restore, b, c)
  claim is_no_worse(library, restore, a, c)

  if a != b and b != c {
    at_a = timing.of(library, restore, a).finishes
    at_b = timing.of(library, restore, b).finishes
    at_c = timing.of(library, restore, c).finishes
    prove every first: Priority {
      every second: Priority {
        if gains_at(restore, a, at_a, b, at_b, first)
            and gains_at(restore, b, at_b, c, at_c, second) {
          gains_at(restore, a, at_a, c, at_c, min(first, second))
        }
      }
    } by {
      gains_add_up(restore, a, at_a, b, at_b, c, at_c, first, second)
    }
  }
}

// A queue that loads each tape no earlier than the first choice does has only tapes that are due.
pub proof fn due_as_chosen(restore: Restore, chosen: [Read], queue: [Pass]) {
  require choice.loads_none_early(restore, chosen)
  require every pass in queue {
    choice.is_loaded_for(restore, chosen, pass.tape, pass.priority)
  }

  claim are_due(restore, queue)
}

proof fn stays_due(restore: Restore, before: [Pass], after: [Pass], pass: Pass) {
  require are_due(restore, before) and after.has(pass)
  require every each in after {
    if each.priority <= pass.priority { loads_for(before, each.tape, each.priority) }
  }

  claim is_due(restore, after, pass)
}

pub proof fn one_priority_stays_due(restore: Restore, before: [Pass], after: [Pass]) {
  require restore.files_share_a_priority()
    and are_due(restore, before)
    and passes.adds_no_tape(before, after)
  require (every pass in before { pass.is_sound(restore) })
    and every pass in after { pass.is_sound(restore) }
  claim every pass in after { is_due(restore, after, pass) } by {
    stays_due(restore, before, after, pass)
  }
}

pub proof fn no_worse_is_justified(
  library: Library,
  restore: Restore,
  before: [Pass],
  after: [Pass],
) {
  require are_due(restore, before) and is_no_worse(library, restore, before, after)
  claim is_justified(
    restore,
    after,
    timing.of(library, restore, after).finishes,
    timing.of(library, restore, before).finishes,
  )
}

// Nothing is read for anyone who's more urgent than the first pass.
proof fn nobody_is_above_first(
  library: Library,
  restore: Restore,
  before: [Pass],
  finished: Timing,
  after: [Pass],
  finishes: Timing,
) {
  require before.size > 0
    and passes.is_complete(library, restore, before)
    and passes.are_whole(restore, after)
  require finished.is_for(library, restore, before) and finishes.is_for(library, restore, after)
  claim delays_nobody_above(restore, finished.finishes, finishes.finishes, before[0].priority)

  prove every customer in restore.customers {
    if customer.priority < before[0].priority {
      (every pass in before { not pass.serves(customer) })
        and every pass in after { not pass.serves(customer) }
    }
  } by {
    passes.serve_whoever_they_can(restore, before, customer)
    passes.serve_whoever_they_can(restore, after, customer)
  }
}

pub proof fn gain_for_first_is_no_worse(
  library: Library,
  restore: Restore,
  before: List<Pass>,
  after: List<Pass>,
) {
  require before.size > 0
    and passes.is_complete(library, restore, before)
    and passes.are_whole(restore, after)
  require brings_none_above(before, after, before[0].priority)
  require timing.of(library, restore, before) returns _
    and timing.of(library, restore, after) returns _
  require timing.total_wait(library, restore, after, before[0].priority)
    < timing.total_wait(library, restore, before, before[0].priority)
  claim is_no_worse(library, restore, before, after)

  finished = timing.of(library, restore, before)
  finishes = timing.of(library, restore, after)
  nobody_is_above_first(library, restore, before, finished, after, finishes)
}
