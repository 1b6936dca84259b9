// Makes the draft for several priorities. That's the first choice of copies or its revision, with
// its tapes and reads in their final order.
import ./choice
import ./library { Library }
import ./ordering { Orderer }
import ./passes { Pass }
import ./read_order { Router }
import ./restore { Read, Restore }
import ./revision { needs_no_more }
import ./urgency

// The plan before any file is moved to a lighter tape, and the searches that were made for it.
// `chosen` is the first choice, and `revised` is the revision that other orders of labels start
// from.
pub data Draft { queue: List<Pass>, chosen: List<Read>, revised: List<Pass>, orderer: Orderer }

pub spec fn Draft.is_for(self, library: Library, restore: Restore) -> Bool {
  @orderer.is_for(library, restore)
    and @orderer.is_final(@queue)
    and passes.adds_no_tape(@chosen, @queue)
    and urgency.are_due(restore, @queue)
    and passes.are_whole(restore, @revised)
    and needs_no_more(restore, @chosen, @revised)
    and choice.loads_none_early(restore, @chosen)
}

pub fn draft(library: Library, restore: Restore) -> Draft {
  claim result.is_for(library, restore) and result.chosen == choice.first_choice(library, restore)
  claim passes.drive_time(library, result.queue) <= passes.drive_time(
    library,
    ordering.as_usual(library, restore, choice.first_choice(library, restore)),
  )

  var router = Router.new(library)
  chosen = choice.first_choice(library, restore)
  first = passes.queue(edit router, restore, chosen)
  revised = revision.revise(edit router, restore, chosen, first)

  // Reading urgent files first changes both drive times, and may undo what the revision saved.
  var orderer = Orderer.new(router, restore)
  unrevised = orderer.order(chosen)
  hurried = if revised == first { unrevised } else { orderer.order_queue(revised) }
  is_slower = passes.drive_time(library, hurried) > passes.drive_time(library, unrevised)
  queue = if is_slower { unrevised } else { hurried }

  proof urgency.due_as_chosen(restore, chosen, queue)
  Draft { queue, chosen, revised, orderer }
}
