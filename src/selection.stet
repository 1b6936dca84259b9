// Settles which copies are read, and in what order.
import parallel
import ./choice
import ./cost
import ./demotion { max_spare_tapes }
import ./drafting { Draft }
import ./last_tape
import ./library { Library }
import ./light
import ./lighten
import ./mirrors
import ./ordering
import ./passes { Pass, is_complete }
import ./read_order { Router }
import ./relabeling
import ./restore { Restore }
import ./revision { is_no_slower_than_plain }
import ./spare
import ./timing
import ./urgency

// `queue` has the passes in the order that they're given out, with their reads in their final
// order. `draft` is what it was before any file was moved to a lighter tape.
pub data Selection { queue: List<Pass>, draft: List<Pass> }

pub fn of(library: Library, restore: Restore) -> Selection {
  claim result.keeps_the_rules(library, restore)
  claim passes.adds_no_tape(choice.first_choice(library, restore), result.queue)

  // Revising the first choice never costs drive time, once both are in their final order.
  claim if restore.customers_differ_in_priority() {
    unrevised = ordering.as_usual(library, restore, choice.first_choice(library, restore))
    passes.drive_time(library, result.draft) <= passes.drive_time(library, unrevised)
  }

  // Other orders of labels add no more waiting than they save in drive time.
  claim if restore.customers_differ_in_priority() {
    by_label = yardstick(library, restore)
    saved = passes.drive_time(library, by_label) - passes.drive_time(library, result.queue)
    before = timing.of(library, restore, by_label).finishes
    cost.adds_no_unpaid_wait(
      restore,
      before,
      timing.of(library, restore, result.queue).finishes,
      saved,
    )
  }

  if restore.customers_differ_in_priority() {
    for_several_priorities(library, restore)
  } else {
    for_one_priority(library, restore)
  }
}

// Only drive time counts, so there's nothing to finish.
fn for_one_priority(library: Library, restore: Restore) -> Selection {
  var router = Router.new(library)
  chosen = choice.first_choice(library, restore)
  first = passes.queue(edit router, restore, chosen)
  revised = revision.revise(edit router, restore, chosen, first)
  queue = relabeling.quickest(edit router, restore, chosen, revised)

  proof urgency.due_as_chosen(restore, chosen, queue)
  Selection { queue, draft: queue }
}

fn for_several_priorities(library: Library, restore: Restore) -> Selection {
  proved require restore.customers_differ_in_priority()

  start = drafting.draft(library, restore)

  // Each is finished with its own searches, since how many it has made limits what it tries.
  other = relabeling.weighed(library, restore, start) else return finished(library, restore, start)
  drafts = [start, other]
  plans = parallel.map(drafts, each => finished(library, restore, each))
  prove plans[0] == finished(library, restore, drafts[0])
  prove plans[1] == finished(library, restore, drafts[1])

  // The order that won in the draft may leave an urgent file no lighter tape to move to.
  is_paid = cost.drive_time_saved_covers_waiting(library, restore, plans[0].queue, plans[1].queue)
  if is_paid { plans[1] } else { plans[0] }
}

// The finished plan, if no other order of labels were tried.
pub fn yardstick(library: Library, restore: Restore) -> List<Pass> {
  proved require restore.customers_differ_in_priority()
  claim mirrors.quicker_choice never called

  finished(library, restore, drafting.draft(library, restore)).queue
}

pub spec fn Selection.keeps_the_rules(self, library: Library, restore: Restore) -> Bool {
  urgency.are_due(restore, @draft)
    and is_complete(library, restore, @queue)
    and last_tape.is_settled(library, restore, @queue)
    and (if restore.files_share_a_priority() {
      is_no_slower_than_plain(library, restore, @queue) and urgency.are_due(restore, @queue)
    } else {
      urgency.is_no_worse(library, restore, @draft, @queue)
    })
    and if restore.customers_differ_in_priority() {
      light.is_no_better(library, restore, @queue)
        and spare.none_is_needless(library, restore, @queue, max_spare_tapes)
    } else {
      mirrors.are_no_slower_than_plain(library, restore, @queue)
    }
}

// Settles the light choice and the spare tapes.
fn finished(library: Library, restore: Restore, start: Draft) -> Selection {
  proved require start.is_for(library, restore) and restore.customers_differ_in_priority()
  claim result.keeps_the_rules(library, restore) and result.draft == start.queue
  claim passes.adds_no_tape(start.chosen, result.queue)

  var orderer = copy start.orderer, best = copy start.queue
  loop {
    invariant restore.files_share_a_priority() or best == start.queue

    best = lighten.lightened(edit orderer, best)
    if not restore.files_share_a_priority() { return Selection { queue: best, draft: start.queue } }

    // The most urgent customers want every file, so the plain choice is a rival too. It's then the
    // same as the light choice, so this ends.
    proof urgency.one_priority_stays_due(restore, start.queue, best)
    var plain_router = Router.new(library)
    rival = revision.quicker_plain_choice(edit plain_router, restore, best)
      else return Selection { queue: best, draft: start.queue }
    best = orderer.order(rival)
  }
}
