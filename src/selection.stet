// Settles which copies are read, and in what order.
import parallel
import ./choice
import ./cost { DelayWeight }
import ./demotion { max_spare_tapes }
import ./last_tape
import ./library { Library }
import ./light
import ./lighten
import ./mirrors
import ./ordering { Orderer }
import ./passes { Pass, is_complete }
import ./plain
import ./read_order { Router }
import ./restore { Read, Restore }
import ./revision { is_no_slower_than_plain, needs_no_more }
import ./spare
import ./timing
import ./urgency

// `queue` has the passes in the order that they're given out, with their reads in their final
// order. `draft` is what it was before any file was moved to a lighter tape.
pub data Selection { queue: List<Pass>, draft: List<Pass> }

pub fn of(library: Library, restore: Restore) -> Selection {
  claim result.keeps_the_rules(library, restore)
  claim passes.adds_no_tape(choice.first_choice(library, restore), result.queue)

  // Revising the first choice never costs drive time, once both are in their final order.
  claim if restore.customers_differ_in_priority() {
    unrevised = ordering.as_usual(library, restore, choice.first_choice(library, restore))
    passes.drive_time(library, result.draft) <= passes.drive_time(library, unrevised)
  }

  // Other orders of labels add no more waiting than they save in drive time.
  claim if restore.customers_differ_in_priority() {
    by_label = yardstick(library, restore)
    saved = passes.drive_time(library, by_label) - passes.drive_time(library, result.queue)
    before = timing.of(library, restore, by_label).finishes
    cost.adds_no_unpaid_wait(
      restore,
      before,
      timing.of(library, restore, result.queue).finishes,
      saved,
    )
  }

  start = draft(library, restore)
  if not restore.customers_differ_in_priority() {
    return Selection { queue: start.queue, draft: start.queue }
  }

  // Each is finished with its own searches, since how many it has made limits what it tries.
  other = relabeled(library, restore, start) else return finished(library, restore, start)
  drafts = [start, other]
  plans = parallel.map(drafts, each => finished(library, restore, each))
  prove plans[0] == finished(library, restore, drafts[0])
  prove plans[1] == finished(library, restore, drafts[1])

  // The order that won in the draft may leave an urgent file no lighter tape to move to.
  is_paid = cost.drive_time_saved_covers_waiting(library, restore, plans[0].queue, plans[1].queue)
  if is_paid { plans[1] } else { plans[0] }
}

// The finished plan, if no other order of labels were tried.
pub fn yardstick(library: Library, restore: Restore) -> List<Pass> {
  proved require restore.customers_differ_in_priority()
  claim mirrors.quicker_choice never called

  finished(library, restore, draft(library, restore)).queue
}

pub spec fn Selection.keeps_the_rules(self, library: Library, restore: Restore) -> Bool {
  urgency.are_due(restore, @draft)
    and is_complete(library, restore, @queue)
    and last_tape.is_settled(library, restore, @queue)
    and (if restore.files_share_a_priority() {
      is_no_slower_than_plain(library, restore, @queue) and urgency.are_due(restore, @queue)
    } else {
      urgency.is_no_worse(library, restore, @draft, @queue)
    })
    and if restore.customers_differ_in_priority() {
      light.is_no_better(library, restore, @queue)
        and spare.none_is_needless(library, restore, @queue, max_spare_tapes)
    } else {
      mirrors.are_no_slower_than_plain(library, restore, @queue)
    }
}

// Settles the light choice and the spare tapes.
fn finished(library: Library, restore: Restore, start: Draft) -> Selection {
  proved require start.is_for(library, restore) and restore.customers_differ_in_priority()
  claim result.keeps_the_rules(library, restore) and result.draft == start.queue
  claim passes.adds_no_tape(start.chosen, result.queue)

  var orderer = copy start.orderer, best = copy start.queue
  loop {
    invariant restore.files_share_a_priority() or best == start.queue

    best = lighten.lightened(edit orderer, best)
    if not restore.files_share_a_priority() { return Selection { queue: best, draft: start.queue } }

    // The most urgent customers want every file, so the plain choice is a rival too. It's then the
    // same as the light choice, so this ends.
    proof urgency.one_priority_stays_due(restore, start.queue, best)
    var plain_router = Router.new(library)
    rival = revision.quicker_plain_choice(edit plain_router, restore, best)
      else return Selection { queue: best, draft: start.queue }
    best = orderer.order(rival)
  }
}

// The plan before any file is moved to a lighter tape, and the searches that were made for it.
// `chosen` is the first choice, and `revised` is the revision that other orders of labels start
// from.
type Draft { queue: List<Pass>, chosen: List<Read>, revised: List<Pass>, orderer: Orderer }

spec fn Draft.is_for(self, library: Library, restore: Restore) -> Bool {
  @orderer.is_for(library, restore)
    and @orderer.is_final(@queue)
    and passes.adds_no_tape(@chosen, @queue)
    and urgency.are_due(restore, @queue)
    and passes.are_whole(restore, @revised)
    and needs_no_more(restore, @chosen, @revised)
    and choice.loads_none_early(restore, @chosen)
}

// With several priorities, this tries no other order of labels.
fn draft(library: Library, restore: Restore) -> Draft {
  claim result.is_for(library, restore) and result.chosen == choice.first_choice(library, restore)
  claim restore.customers_differ_in_priority()
    or is_no_slower_than_plain(library, restore, result.queue)
  claim restore.customers_differ_in_priority()
    or mirrors.are_no_slower_than_plain(library, restore, result.queue)
  claim if restore.customers_differ_in_priority() {
    unrevised = ordering.as_usual(library, restore, choice.first_choice(library, restore))
    passes.drive_time(library, result.queue) <= passes.drive_time(library, unrevised)
  }

  var router = Router.new(library)
  reads = choice.first_choice(library, restore)
  first = passes.queue(edit router, restore, reads)
  revised = revision.revise(edit router, restore, reads, first)
  var orderer = Orderer.new(router, restore), best = copy revised
  if restore.customers_differ_in_priority() {
    // Reading urgent files first changes both drive times, and may undo what the revision saved.
    unrevised = orderer.order(reads)
    hurried = if revised == first { unrevised } else { orderer.finish(revised) }
    is_slower = passes.drive_time(library, hurried) > passes.drive_time(library, unrevised)
    best = if is_slower { unrevised } else { hurried }
  }

  proof urgency.due_as_chosen(restore, reads, best)
  Draft { queue: best, chosen: reads, revised, orderer }
}

// The draft once other orders of its mirrors' labels have been weighed, or none if none is quicker.
fn relabeled(library: Library, restore: Restore, start: Draft) -> Draft? {
  proved require start.is_for(library, restore)
  claim if result is some(other) {
    other.is_for(library, restore)
      and other.chosen == start.chosen
      and passes.drive_time(library, other.queue) <= passes.drive_time(library, start.queue)
  }

  rivals = for_mirrors(start.orderer.router, restore, start.revised)
  if rivals.is_empty() { return none }

  var orderer = copy start.orderer
  queue = weigh(edit orderer, start.queue, rivals)

  // `weigh` makes its claims in the orderer's terms. Without these, the search is a long one.
  prove orderer.library == library and orderer.restore == restore
  prove passes.drive_time(library, queue) <= passes.drive_time(library, start.queue)
  proof if queue != start.queue { urgency.due_as_chosen(restore, start.chosen, queue) }

  Draft { ..start, queue, orderer }
}

// The sets that save more than they add to any tapes are tried by themselves first. Otherwise a set
// that saves seconds, and keeps somebody waiting, could have them all turned down.
fn for_mirrors(router: Router, restore: Restore, queue: [Pass]) -> List<List<Read>> {
  proved require passes.are_whole(restore, queue)
  claim every reads in result { plain.is_choice_for(restore, queue, reads) }

  var rivals = [DelayWeight.twice, DelayWeight.once].filter_map(
    delays => mirrors.quicker_choice(router, restore, queue, delays)
  )
  rivals.dedup()
  rivals
}

// Takes each of the rivals in turn, if the drive time that it saves is worth the waiting.
fn weigh(edit orderer: Orderer, queue: [Pass], rivals: [List<Read>]) -> List<Pass> {
  proved require orderer.is_final(queue)
  proved require every reads in rivals { choice.is_whole(orderer.restore, reads) }
  claim orderer.is_for(old orderer.library, old orderer.restore) and orderer.is_final(result)
  claim result == queue or any reads in rivals { needs_no_more(orderer.restore, reads, result) }
  claim passes.drive_time(orderer.library, result) <= passes.drive_time(orderer.library, queue)

  var best = copy queue
  for reads in rivals {
    rival = orderer.order(reads)
    if cost.cuts_drive_time_enough(orderer.library, orderer.restore, best, rival) { best = rival }
  }

  best
}
