part of demotion

spec fn Trials.are_right(self, library: Library, restore: Restore, priority: Priority) -> Bool {
  tapes = spare.tapes(restore, @start, priority)
  @each.size == min(tapes.size, max_spare_tapes) and every i, trial in @each {
    reads = light.demoting(restore, @start, priority, trial.tape)
    trial.tape == tapes[i] and trial.cost == usual_cost(library, restore, reads, priority)
  }
}

spec fn Trials.none_cuts_waiting_enough(self, now: Cost) -> Bool {
  every trial in @each { not trial.cost.cuts_waiting_enough(now) }
}

proof fn none_gains(
  library: Library,
  restore: Restore,
  queue: List<Pass>,
  trials: Trials,
  priority: Priority,
) {
  require trials.are_right(library, restore, priority)
  require spare.tapes(restore, trials.start, priority).size <= max_spare_tapes
  require trials.none_cuts_waiting_enough(cost.of(library, restore, queue, priority))
  claim spare.none_gains(library, restore, queue, trials.start, priority)
}
