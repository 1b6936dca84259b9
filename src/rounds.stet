// Plans in rounds: one for each of the priorities from 1 to `express`, and a last for all the rest.
// Nothing about an express round may depend on what less urgent customers ask for.
import parallel
import ./choice { has_healthy_copy }
import ./excerpt { Excerpt }
import ./forecast { Forecast }
import ./hurry
import ./last_tape
import ./library { Library }
import ./passes { Pass }
import ./read_order
import ./restore { Customer, FileId, Priority, Restore, has_no_repeats }
import ./selection

part proofs/rounds

// Counted from 0, so the last is `express`.
fn round_of(priority: Priority, express: Priority) -> Int { min(priority - 1, express) }

// A pass reads one round's files, and a tape has at most one pass in each round.
pub spec fn are_kept_apart(restore: Restore, express: Priority, queue: [Pass]) -> Bool {
  (every pass in queue {
    every item in pass.reads {
      restore.files.get(Int(item.file)) is some(file)
        and share_a_round(file.priority, pass.priority, express)
    }
  })
    and every j in 0..queue.size {
      every i in 0..j {
        if queue[i].tape == queue[j].tape {
          not share_a_round(queue[i].priority, queue[j].priority, express)
        }
      }
    }
}

spec fn share_a_round(a: Priority, b: Priority, express: Priority) -> Bool {
  a == b or (a > express and b > express)
}

pub spec fn keep_the_rules(
  library: Library,
  restore: Restore,
  express: Priority,
  queue: [Pass],
) -> Bool {
  (every pass in queue {
    pass.is_sound(restore) and read_order.is_no_slower_than_by_number(library, pass.reads)
  })
    and passes.are_in_priority_order(queue)
    and are_kept_apart(restore, express, queue)
}

// If the first round is express, its passes are in the best order for a lone customer on one drive.
pub spec fn begins_soonest(
  library: Library,
  restore: Restore,
  express: Priority,
  queue: [Pass],
) -> Bool {
  first = queue.first() else return true
  first.priority > express or last_tape.is_front_settled(library, restore, queue)
}

// Returns the passes in the order that they're given out.
pub fn queue(library: Library, restore: Restore, express: Priority) -> List<Pass> {
  claim passes.are_whole(restore, result) and keep_the_rules(library, restore, express, result)
  claim begins_soonest(library, restore, express, result)

  rounds = split(restore, express)
  chosen = parallel.map(rounds, round => by_itself(library, restore, round))
  var given = List<Pass>(), ahead = Forecast.new(library), so_far = 0
  spec var done = 0
  for at, round in rounds {
    // What has been given out is right for all the rounds before `done`.
    invariant done == if at == 0 { 0 } else { rounds[at - 1].number + 1 }
    invariant are_rounds(library, restore, express, given, 0, done)

    var own = copy chosen[at]
    proof is_one_round(library, restore, express, round, own)
    if round.number < express and not own.is_empty() {
      so_far += 1
      own = hurry.in_express_order(ahead, round.customers, own, so_far)
      proof any_order_will_do(library, restore, express, round.number, chosen[at], own)
      if given.is_empty() and last_tape.has_lone_customer(library, restore, own) {
        own = last_tape.soonest(library, restore, own)
        proof any_order_will_do(library, restore, express, round.number, chosen[at], own)
      }

      for pass in own { ahead.settle(pass) }
    }

    proof rounds_join(library, restore, express, given, done, own, round.number)
    prove if given.is_empty() and own.size > 0 and own[0].priority <= express {
      last_tape.front(own) == own
    }

    prove if given.is_empty() { begins_soonest(library, restore, express, own) }
    proof if given.size > 0 { front_stays(given, own) }
    given.extend(own)
    spec done = round.number + 1
  }

  given
}

// The files are in the order that these customers first requested them.
data Round { number: Int, customers: List<Customer>, files: List<FileId> }

// The rounds that have a file, even if it's unavailable.
fn split(restore: Restore, express: Priority) -> List<Round> {
  claim every round in result {
    0 <= round.number <= express and round.is_right(restore, express)
  }

  claim every j in 0..result.size {
    every i in 0..j { result[i].number < result[j].number }
  }

  claim every file in restore.files {
    any round in result { round.number == round_of(file.priority, express) }
  }

  customers_in = restore.customers.group_by(customer => round_of(customer.priority, express))
  ids = List.filled_by(restore.files.size, id => FileId(id))
  files_in = ids.group_by(id => round_of(restore.files[id].priority, express))
  numbers = files_in.keys().sorted()
  prove has_no_repeats(numbers)
  prove every j in 0..numbers.size {
    every i in 0..j { numbers[i] < numbers[j] }
  }

  prove every at, file in restore.files {
    files_in.has(round_of(file.priority, express)) and Int(ids[at]) == at
  }

  prove every file in restore.files { numbers.has(round_of(file.priority, express)) }
  rounds = numbers.map(number => {
    // The ids' order won't do for an express round, since a less urgent customer may have been the
    // first to request a file.
    var files = copy files_in[number]
    if number < express { files.sort_by(id => restore.files[id].asked_at) }
    round = Round { number, customers: customers_in[number], files }
    proof has_its_own(restore, express, ids, round)
    round
  })

  prove every i, round in rounds { round.number == numbers[i] }
  rounds
}

// The usual plan, if the round were the whole restore.
fn by_itself(library: Library, restore: Restore, round: Round) -> List<Pass> {
  proved require restore.can_cut_to(round.customers, round.files)
  claim excerpt.is_complete_for(library, restore, round.files, result)

  alone = Excerpt(restore, round.customers, round.files)
  local = selection.of(library, alone.restore).queue
  own = alone.in_whole(local)
  proof excerpt.stays_complete(library, restore, round.files, alone, own, local)
  own
}
