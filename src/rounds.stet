// Plans in rounds: one for each of the priorities from 1 to `express`, and a last for all the rest.
// Nothing about an express round may depend on what less urgent customers ask for.
import parallel
import ./excerpt { Excerpt }
import ./forecast { Forecast }
import ./hurry
import ./last_tape
import ./jobs { Job }
import ./library { Library }
import ./restore { Customer, FileId, Priority, Restore }
import ./selection

// Counted from 0, so the last is `express`.
pub fn round_of(priority: Priority, express: Priority) -> Int { min(priority - 1, express) }

// Returns the passes in the order that they're given out.
pub fn queue(library: Library, restore: Restore, express: Priority) -> List<Job> {
  customers_in = restore.customers.group_by(customer => round_of(customer.priority, express))
  ids = List.filled_by(restore.files.size, id => FileId(id))
  files_in = ids.group_by(id => round_of(restore.files[id].priority, express))
  rounds = files_in.keys().sorted()
  chosen = parallel.map(rounds, round => {
    files = if round == express { files_in[round] } else { as_asked(restore, files_in[round]) }
    by_itself(library, restore, customers_in[round], files)
  })

  var given = List<Job>(), ahead = Forecast.new(library), so_far = 0
  for at, passes in chosen {
    if rounds[at] == express or passes.is_empty() {
      given.extend(passes)
      continue
    }

    so_far += 1
    var order = hurry.in_express_order(ahead, customers_in[rounds[at]], passes, so_far)
    if given.is_empty() and last_tape.has_lone_customer(library, restore, order) {
      order = last_tape.soonest(library, restore, order)
    }

    for job in order { ahead.settle(job) }
    given.extend(order)
  }

  given
}

// The files' own order won't do for an express round, since a less urgent customer may have been
// the first to request one.
fn as_asked(restore: Restore, files: [FileId]) -> List<FileId> {
  files.sorted_by(id => restore.files[id].asked_at)
}

// The usual plan, if these were the only customers and files.
fn by_itself(
  library: Library,
  restore: Restore,
  customers: [Customer],
  files: [FileId],
) -> List<Job> {
  alone = Excerpt(restore, customers, files)
  alone.in_whole(selection.queue(library, alone.restore))
}
