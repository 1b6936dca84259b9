// Tries the plain choice of each set of mirrors under other orders of its labels. mirrors.stet
// finds the quicker orders, and this decides whether to take them.
import ./choice
import ./cost { DelayWeight }
import ./drafting { Draft }
import ./library { Library }
import ./mirrors
import ./ordering { Orderer }
import ./passes { Pass, is_complete }
import ./plain
import ./read_order { Router }
import ./restore { Read, Restore }
import ./revision { is_no_slower_than_plain, needs_no_more }
import ./urgency

// For one priority, where only drive time counts. `revised` is the revision of `chosen`.
pub fn with_quickest_orders(
  edit router: Router,
  restore: Restore,
  chosen: [Read],
  revised: [Pass],
) -> List<Pass> {
  proved require is_complete(router.library, restore, revised)
  proved require needs_no_more(restore, chosen, revised)
  proved require is_no_slower_than_plain(router.library, restore, revised)
  claim is_complete(router.library, restore, result) and needs_no_more(restore, chosen, result)
  claim is_no_slower_than_plain(router.library, restore, result)
  claim mirrors.are_no_slower_than_plain(router.library, restore, result)

  // Each round saves time, so it ends.
  var best = copy revised
  while mirrors.quicker_choice(router, restore, best, :once) is some(rival) {
    best = revision.held_to_plain(edit router, restore, chosen, rival)
  }

  best
}

// For several priorities. Returns the draft once the quicker orders have been weighed against the
// waiting that they add, or none if no order is quicker.
pub fn with_orders_that_pay(library: Library, restore: Restore, start: Draft) -> Draft? {
  proved require start.is_for(library, restore)
  claim if result is some(other) {
    other.is_for(library, restore)
      and other.chosen == start.chosen
      and passes.drive_time(library, other.queue) <= passes.drive_time(library, start.queue)
  }

  rivals = quicker_choices(start.orderer.router, restore, start.revised)
  if rivals.is_empty() { return none }

  var orderer = copy start.orderer
  queue = best_of(edit orderer, start.queue, rivals)

  // `best_of` makes its claims in the orderer's terms.
  prove orderer.library == library and orderer.restore == restore

  // Without this step, the search is a long one.
  prove passes.drive_time(library, queue) <= passes.drive_time(library, start.queue)
  proof if queue != start.queue { urgency.due_as_chosen(restore, start.chosen, queue) }

  Draft { ..start, queue, orderer }
}

// The sets that save more than they add to any tapes are tried by themselves first. Otherwise a set
// that saves seconds, and keeps somebody waiting, could have them all turned down.
fn quicker_choices(router: Router, restore: Restore, queue: [Pass]) -> List<List<Read>> {
  proved require passes.are_whole(restore, queue)
  claim every reads in result { plain.is_choice_for(restore, queue, reads) }

  var rivals = [DelayWeight.twice, DelayWeight.once].filter_map(
    delays => mirrors.quicker_choice(router, restore, queue, delays)
  )
  rivals.dedup()
  rivals
}

// Takes each of the rivals in turn, if the drive time that it saves is worth the waiting.
fn best_of(edit orderer: Orderer, queue: [Pass], rivals: [List<Read>]) -> List<Pass> {
  proved require orderer.is_final(queue)
  proved require every reads in rivals { choice.is_whole(orderer.restore, reads) }
  claim orderer.is_for(old orderer.library, old orderer.restore) and orderer.is_final(result)
  claim result == queue or any reads in rivals { needs_no_more(orderer.restore, reads, result) }
  claim passes.drive_time(orderer.library, result) <= passes.drive_time(orderer.library, queue)

  var best = copy queue
  for reads in rivals {
    rival = orderer.order(reads)
    if cost.cuts_drive_time_enough(orderer.library, orderer.restore, best, rival) { best = rival }
  }

  best
}
