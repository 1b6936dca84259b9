// Searches for the spare tapes that it pays to demote. Each try orders the whole restore again,
// and may search a long tape, so the tries are made side by side.
import parallel
import ./choice
import ./cost { Cost }
import ./cover
import ./library { Library }
import ./light { is_choice_among }
import ./ordering { Orderer }
import ./passes { Pass }
import ./restore { Priority, Read, Restore, TapeId }
import ./spare

part proofs/demotion

// A round tries at most this many spare tapes of one choice. While the plan or its light choice has
// more, nothing is promised, and the rounds are limited too.
pub const max_spare_tapes = 20
const max_rounds = 2

// The light choice seldom changes from one round to the next, so its trials are kept.
pub type Search { rounds: Int = 0, of_light: Trials = Trials {} }

pub fn Search.new() -> Search { Search {} }

pub spec fn Search.is_for(self, library: Library, restore: Restore, priority: Priority) -> Bool {
  @of_light.start.is_empty() or @of_light.are_right(library, restore, priority)
}

// Demotes spare tapes of the queue or of `lightest`, which is its light choice. Returns none if
// that doesn't pay.
pub fn Search.better_choice(
  edit self,
  orderer: Orderer,
  queue: [Pass],
  lightest: [Pass],
  priority: Priority,
) -> List<Read>? {
  spec library = orderer.library
  spec restore = orderer.restore
  proved require @is_for(library, restore, priority) and lightest.size > 0
  proved require passes.are_whole(restore, queue) and passes.are_whole(restore, lightest)
  proved require passes.adds_no_tape(queue, lightest)
  claim @is_for(library, restore, priority)
  claim if result is some(reads) {
    is_choice_among(restore, queue, reads)
      and usual_cost(library, restore, reads, priority)
        .cuts_waiting_enough(cost.of(library, restore, queue, priority))
  }

  claim if result is none {
    spare.tapes(restore, queue, priority).size > max_spare_tapes
      or spare.tapes(restore, lightest, priority).size > max_spare_tapes
      or (spare.none_gains(library, restore, queue, queue, priority)
        and spare.none_gains(library, restore, queue, lightest, priority))
  }

  now = cost.of(orderer.library, orderer.restore, queue, priority)
  is_promised = spare.tapes(orderer.restore, queue, priority).size <= max_spare_tapes
    and spare.tapes(orderer.restore, lightest, priority).size <= max_spare_tapes
  if is_promised or @rounds < max_rounds {
    @rounds += 1
    if @of_light.start != lightest { @of_light = Trials.of(orderer, lightest, priority) }
    if in_turn(orderer, @of_light, now, priority) is some(reads) { return reads }
    proof if is_promised { none_gains(library, restore, queue, @of_light, priority) }
    if queue != lightest {
      own = Trials.of(orderer, queue, priority)
      if in_turn(orderer, own, now, priority) is some(reads) { return reads }
      proof if is_promised { none_gains(library, restore, queue, own, priority) }
    }
  }

  if is_promised { return none }
  reads = all_at_once(orderer.restore, lightest, priority)
  if cost_of(orderer, reads, priority).cuts_waiting_enough(now) { reads } else { none }
}

// What it would cost to demote each spare tape of `start`, by itself.
data Trials { start: List<Pass> = [], each: List<Trial> = [] }
data Trial { tape: TapeId, cost: Cost }

fn Trials.of(orderer: Orderer, start: [Pass], priority: Priority) -> Trials {
  claim result.start == start and result.are_right(orderer.library, orderer.restore, priority)

  tapes = spare.tapes(orderer.restore, start, priority).first_items(max_spare_tapes)
  each = parallel.map(tapes, tape => {
    reads = light.demoting(orderer.restore, start, priority, tape)
    Trial { tape, cost: cost_of(orderer, reads, priority) }
  })

  Trials { start, each }
}

pub spec fn usual_cost(
  library: Library,
  restore: Restore,
  reads: [Read],
  priority: Priority,
) -> Cost {
  cost.of(library, restore, ordering.as_usual(library, restore, reads), priority)
}

fn cost_of(orderer: Orderer, reads: [Read], priority: Priority) -> Cost {
  claim result == usual_cost(orderer.library, orderer.restore, reads, priority)

  cost.of(orderer.library, orderer.restore, orderer.preview(reads), priority)
}

// Takes the tapes that would pay by themselves, with the least waiting first. It stops at one that
// doesn't pay once those before it are demoted, since that one helps by then.
fn in_turn(orderer: Orderer, trials: Trials, now: Cost, priority: Priority) -> List<Read>? {
  proved require trials.are_right(orderer.library, orderer.restore, priority)
  proved require passes.are_whole(orderer.restore, trials.start)
  claim if result is none { trials.none_cuts_waiting_enough(now) }
  claim if result is some(reads) {
    is_choice_among(orderer.restore, trials.start, reads)
      and usual_cost(orderer.library, orderer.restore, reads, priority).cuts_waiting_enough(now)
  }

  paying = trials.each
    .filter(trial => trial.cost.cuts_waiting_enough(now))
    .sorted_by(trial => trial.cost.wait)
  first = try paying.first()
  var best = light.demoting(orderer.restore, trials.start, priority, first.tape), least = first.cost
  steps = steps_from(orderer.restore, best, paying[1..].map(trial => trial.tape), priority)
  for at, next in parallel.map(steps, reads => cost_of(orderer, reads, priority)) {
    invariant is_choice_among(orderer.restore, trials.start, best)
      and least.cuts_waiting_enough(now)
    invariant least == usual_cost(orderer.library, orderer.restore, best, priority)

    if not next.cuts_waiting_enough(least) { break }
    best = steps[at]
    least = next
  }

  best
}

// Each step demotes one more of the tapes, and passes over any that's no longer spare.
fn steps_from(
  restore: Restore,
  reads: [Read],
  tapes: [TapeId],
  priority: Priority,
) -> List<List<Read>> {
  proved require choice.is_whole(restore, reads)
  claim every step in result {
    choice.is_whole(restore, step) and passes.adds_no_tape(reads, step)
  }

  var steps = List<List<Read>>(), latest = passes.unordered(restore, reads)
  for tape in tapes {
    invariant passes.are_whole(restore, latest) and passes.adds_no_tape(reads, latest)

    if not spare.tapes(restore, latest, priority).has(tape) { continue }
    step = light.demoting(restore, latest, priority, tape)
    latest = passes.unordered(restore, step)
    steps.push(step)
  }

  steps
}

// Keeps as few of the urgent tapes as it can, and demotes the rest.
fn all_at_once(restore: Restore, queue: [Pass], priority: Priority) -> List<Read> {
  claim if passes.are_whole(restore, queue) { is_choice_among(restore, queue, result) }

  urgent = Set.of(queue.filter(pass => pass.priority == priority).map(pass => pass.tape))
  options = restore.files
    .filter(file => file.priority == priority)
    .map(file => choice.healthy_tapes(file).filter(tape => urgent.has(tape)))
  kept = cover.few_tapes(options.filter(tapes => not tapes.is_empty()))
  light.gathered_on(restore, queue, priority, queue.filter(pass => kept.has(pass.tape)))
}
