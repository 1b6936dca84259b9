// Searches for the spare tapes that it pays to put back. Each try orders the whole restore again,
// and may search a long tape, so the tries are made side by side.
import parallel
import ./cost { Cost }
import ./jobs { Job }
import ./light
import ./ordering { Orderer }
import ./restore { Priority, Read, Restore, TapeId }
import ./spare

// No more of one choice's spare tapes are tried at a time.
const max_spare_tapes = 20

pub fn can_try_all(restore: Restore, queue: [Job], priority: Priority) -> Bool {
  spare.tapes(restore, queue, priority).size <= max_spare_tapes
}

// What it would cost to put back each spare tape of `start`, by itself.
pub type Trials { pub readonly start: List<Job> = [], each: List<Trial> = [] }

data Trial { tape: TapeId, cost: Cost }

pub fn Trials.new() -> Trials { Trials {} }

pub fn Trials.of(orderer: Orderer, start: [Job], priority: Priority) -> Trials {
  tapes = spare.tapes(orderer.restore, start, priority).first_items(max_spare_tapes)
  each = parallel.map(tapes, tape => {
    reads = light.put_back(orderer.restore, start, priority, tape)
    Trial { tape, cost: cost_of(orderer, reads, priority) }
  })

  Trials { start, each }
}

fn cost_of(orderer: Orderer, reads: [Read], priority: Priority) -> Cost {
  cost.of(orderer.library, orderer.restore, orderer.preview(reads), priority)
}

// Puts back spare tapes of the queue's light choice, or else its own. Returns none if none pays.
pub fn better_choice(
  orderer: Orderer,
  queue: [Job],
  of_light: Trials,
  priority: Priority,
) -> List<Read>? {
  now = cost.of(orderer.library, orderer.restore, queue, priority)
  if in_turn(orderer, of_light, now, priority) is some(reads) { return reads }
  if queue == of_light.start { return none }
  in_turn(orderer, Trials.of(orderer, queue, priority), now, priority)
}

// Takes the tapes that would pay by themselves, with the least waiting first. It stops at one that
// doesn't pay once those before it are back, since that one helps by then.
fn in_turn(orderer: Orderer, trials: Trials, now: Cost, priority: Priority) -> List<Read>? {
  paying = trials.each.filter(trial => trial.cost.beats(now)).sorted_by(trial => trial.cost.wait)
  first = try paying.first()
  var best = light.put_back(orderer.restore, trials.start, priority, first.tape), least = first.cost
  steps = steps_from(orderer.restore, best, paying[1..].map(trial => trial.tape), priority)
  for at, next in parallel.map(steps, reads => cost_of(orderer, reads, priority)) {
    if not next.beats(least) { break }
    best = steps[at]
    least = next
  }

  best
}

// Each step puts back one more of the tapes, and passes over any that's no longer spare.
fn steps_from(
  restore: Restore,
  reads: [Read],
  tapes: [TapeId],
  priority: Priority,
) -> List<List<Read>> {
  var steps = List<List<Read>>(), latest = jobs.unordered(restore, reads)
  for tape in tapes {
    if not spare.tapes(restore, latest, priority).has(tape) { continue }
    step = light.put_back(restore, latest, priority, tape)
    latest = jobs.unordered(restore, step)
    steps.push(step)
  }

  steps
}
