// Settles which copies are read, and in what order. Each step has a module:
// 1. choice.stet makes a first choice of copies.
// 2. revision.stet revises it by timing whole choices. With several priorities, drafting.stet then
//    puts it in its final order.
// 3. relabeling.stet tries other orders of the labels of mirrors.
// 4. With several priorities, finishing.stet moves urgent files to lighter tapes.
import parallel
import ./choice
import ./cost
import ./drafting
import ./finishing
import ./last_tape
import ./library { Library }
import ./mirrors
import ./ordering
import ./passes { Pass, is_complete }
import ./read_order { Router }
import ./relabeling
import ./restore { Restore }
import ./revision { is_no_slower_than_plain }
import ./timing
import ./urgency

// `queue` has the passes in the order that they're given out, with their reads in their final
// order. `draft` is what it was before any file was moved to a lighter tape.
pub data Selection { queue: List<Pass>, draft: List<Pass> }

pub spec fn Selection.keeps_the_rules(self, library: Library, restore: Restore) -> Bool {
  urgency.are_due(restore, @draft)
    and is_complete(library, restore, @queue)
    and last_tape.is_settled(library, restore, @queue)
    and (if restore.files_share_a_priority() {
      is_no_slower_than_plain(library, restore, @queue) and urgency.are_due(restore, @queue)
    } else {
      urgency.is_no_worse(library, restore, @draft, @queue)
    })
    and if restore.customers_differ_in_priority() {
      finishing.is_light_enough(library, restore, @queue)
    } else {
      mirrors.are_no_slower_than_plain(library, restore, @queue)
    }
}

pub fn of(library: Library, restore: Restore) -> Selection {
  claim result.keeps_the_rules(library, restore)
  claim passes.adds_no_tape(choice.first_choice(library, restore), result.queue)

  // Revising the first choice never costs drive time, once both are in their final order.
  claim if restore.customers_differ_in_priority() {
    unrevised = ordering.as_usual(library, restore, choice.first_choice(library, restore))
    passes.drive_time(library, result.draft) <= passes.drive_time(library, unrevised)
  }

  // Other orders of labels add no more waiting than they save in drive time.
  claim if restore.customers_differ_in_priority() {
    by_label = yardstick(library, restore)
    saved = passes.drive_time(library, by_label) - passes.drive_time(library, result.queue)
    before = timing.of(library, restore, by_label).finishes
    cost.adds_no_unpaid_wait(
      restore,
      before,
      timing.of(library, restore, result.queue).finishes,
      saved,
    )
  }

  if restore.customers_differ_in_priority() {
    for_several_priorities(library, restore)
  } else {
    for_one_priority(library, restore)
  }
}

// Only drive time counts, so there's nothing to finish.
fn for_one_priority(library: Library, restore: Restore) -> Selection {
  proved require not restore.customers_differ_in_priority()
  claim result.keeps_the_rules(library, restore)

  var router = Router.new(library)
  chosen = choice.first_choice(library, restore)
  first = passes.queue(edit router, restore, chosen)
  revised = revision.revise(edit router, restore, chosen, first)
  queue = relabeling.with_quickest_orders(edit router, restore, chosen, revised)

  proof urgency.due_as_chosen(restore, chosen, queue)
  Selection { queue, draft: queue }
}

// The order of labels that wins in the draft may leave an urgent file no lighter tape to move to.
// So the drafts with and without other orders are both finished, and then weighed again.
fn for_several_priorities(library: Library, restore: Restore) -> Selection {
  proved require restore.customers_differ_in_priority()
  claim result.keeps_the_rules(library, restore)

  by_label = drafting.draft(library, restore)
  relabeled = relabeling.with_orders_that_pay(library, restore, by_label) else {
    queue = finishing.finished(library, restore, by_label)
    return Selection { queue, draft: by_label.queue }
  }

  // Each is finished with its own searches, since how many it has made limits what it tries.
  drafts = [by_label, relabeled]
  queues = parallel.map(drafts, draft => finishing.finished(library, restore, draft))

  if cost.drive_time_saved_covers_waiting(library, restore, queues[0], queues[1]) {
    Selection { queue: queues[1], draft: drafts[1].queue }
  } else {
    Selection { queue: queues[0], draft: drafts[0].queue }
  }
}

// The finished plan, if no other order of labels were tried.
pub fn yardstick(library: Library, restore: Restore) -> List<Pass> {
  proved require restore.customers_differ_in_priority()
  claim mirrors.quicker_choice never called

  finishing.finished(library, restore, drafting.draft(library, restore))
}
