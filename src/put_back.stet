// Searches for the spare tapes that it pays to put back. Each try orders the whole restore again,
// and may search a long tape, so the tries are made side by side.
import parallel
import ./choice
import ./cost { Cost }
import ./cover
import ./jobs { Job }
import ./light
import ./ordering { Orderer }
import ./restore { Priority, Read, Restore, TapeId }
import ./spare

// A round tries at most this many spare tapes of one choice. While the plan or its light choice has
// more, nothing is promised, and the rounds are limited too.
const max_spare_tapes = 20
const max_rounds = 2

// The light choice seldom changes from one round to the next, so its trials are kept.
pub type Search { rounds: Int = 0, of_light: Trials = Trials {} }

pub fn Search.new() -> Search { Search {} }

// Puts back spare tapes of the queue or of `lightest`, which is its light choice. Returns none if
// that doesn't pay.
pub fn Search.better_choice(
  edit self,
  orderer: Orderer,
  queue: [Job],
  lightest: [Job],
  priority: Priority,
) -> List<Read>? {
  now = cost.of(orderer.library, orderer.restore, queue, priority)
  is_promised = spare.tapes(orderer.restore, queue, priority).size <= max_spare_tapes
    and spare.tapes(orderer.restore, lightest, priority).size <= max_spare_tapes
  if is_promised or @rounds < max_rounds {
    @rounds += 1
    if @of_light.start != lightest { @of_light = Trials.of(orderer, lightest, priority) }
    if in_turn(orderer, @of_light, now, priority) is some(reads) { return reads }
    if queue != lightest {
      own = Trials.of(orderer, queue, priority)
      if in_turn(orderer, own, now, priority) is some(reads) { return reads }
    }
  }

  if is_promised { return none }
  reads = all_at_once(orderer.restore, lightest, priority)
  if cost_of(orderer, reads, priority).beats(now) { reads } else { none }
}

// What it would cost to put back each spare tape of `start`, by itself.
data Trials { start: List<Job> = [], each: List<Trial> = [] }
data Trial { tape: TapeId, cost: Cost }

fn Trials.of(orderer: Orderer, start: [Job], priority: Priority) -> Trials {
  tapes = spare.tapes(orderer.restore, start, priority).first_items(max_spare_tapes)
  each = parallel.map(tapes, tape => {
    reads = light.put_back(orderer.restore, start, priority, tape)
    Trial { tape, cost: cost_of(orderer, reads, priority) }
  })

  Trials { start, each }
}

fn cost_of(orderer: Orderer, reads: [Read], priority: Priority) -> Cost {
  cost.of(orderer.library, orderer.restore, orderer.preview(reads), priority)
}

// Takes the tapes that would pay by themselves, with the least waiting first. It stops at one that
// doesn't pay once those before it are back, since that one helps by then.
fn in_turn(orderer: Orderer, trials: Trials, now: Cost, priority: Priority) -> List<Read>? {
  paying = trials.each.filter(trial => trial.cost.beats(now)).sorted_by(trial => trial.cost.wait)
  first = try paying.first()
  var best = light.put_back(orderer.restore, trials.start, priority, first.tape), least = first.cost
  steps = steps_from(orderer.restore, best, paying[1..].map(trial => trial.tape), priority)
  for at, next in parallel.map(steps, reads => cost_of(orderer, reads, priority)) {
    if not next.beats(least) { break }
    best = steps[at]
    least = next
  }

  best
}

// Each step puts back one more of the tapes, and passes over any that's no longer spare.
fn steps_from(
  restore: Restore,
  reads: [Read],
  tapes: [TapeId],
  priority: Priority,
) -> List<List<Read>> {
  var steps = List<List<Read>>(), latest = jobs.unordered(restore, reads)
  for tape in tapes {
    if not spare.tapes(restore, latest, priority).has(tape) { continue }
    step = light.put_back(restore, latest, priority, tape)
    latest = jobs.unordered(restore, step)
    steps.push(step)
  }

  steps
}

// Keeps as few of the urgent tapes as it can, and puts back the rest.
fn all_at_once(restore: Restore, queue: [Job], priority: Priority) -> List<Read> {
  urgent = Set.of(queue.filter(job => job.priority == priority).map(job => job.tape))
  options = restore.files
    .filter(file => file.priority == priority)
    .map(file => choice.healthy_tapes(file).filter(tape => urgent.has(tape)))
  kept = cover.few_tapes(options.filter(tapes => not tapes.is_empty()))
  light.gathered_on(restore, queue, priority, queue.filter(job => kept.has(job.tape)))
}
