// Finishes a draft, which doesn't know how busy a tape is, by moving urgent files to lighter tapes.
import ./demotion { max_spare_tapes }
import ./drafting { Draft }
import ./library { Library }
import ./light
import ./lighten
import ./ordering { Orderer }
import ./passes { Pass }
import ./read_order { Router }
import ./restore { Restore }
import ./revision { is_no_slower_than_plain }
import ./spare
import ./urgency

pub fn finished(library: Library, restore: Restore, draft: Draft) -> List<Pass> {
  proved require draft.is_for(library, restore)
  claim draft.orderer.is_final(result) and passes.adds_no_tape(draft.chosen, result)
  claim is_light_enough(library, restore, result)
  claim if restore.files_share_a_priority() {
    is_no_slower_than_plain(library, restore, result) and urgency.are_due(restore, result)
  } else {
    urgency.is_no_worse(library, restore, draft.queue, result)
  }

  var orderer = copy draft.orderer
  lightened = lighten.lightened(edit orderer, draft.queue)
  if not restore.files_share_a_priority() { return lightened }

  // The most urgent customers want every file, so the plain choice is a rival too.
  queue = light_and_plain(edit orderer, lightened)
  proof urgency.one_priority_stays_due(restore, draft.queue, queue)
  queue
}

// Neither the light choice nor demoting a spare tape would pay.
pub spec fn is_light_enough(library: Library, restore: Restore, queue: [Pass]) -> Bool {
  light.is_no_better(library, restore, queue)
    and spare.none_is_needless(library, restore, queue, max_spare_tapes)
}

// Takes the plain choice and lightens it again, for as long as that choice is quicker. Where the
// files share a priority it's the same as the light one, so this ends.
fn light_and_plain(edit orderer: Orderer, lightened: [Pass]) -> List<Pass> {
  spec library = (old orderer).library
  spec restore = (old orderer).restore
  proved require orderer.is_final(lightened) and is_light_enough(library, restore, lightened)
  claim orderer.is_for(library, restore) and orderer.is_final(result)
  claim passes.adds_no_tape(lightened, result) and is_light_enough(library, restore, result)
  claim is_no_slower_than_plain(library, restore, result)

  var best = copy lightened
  loop {
    var router = Router.new(orderer.library)
    rival = revision.quicker_plain_choice(edit router, orderer.restore, best) else return best
    queue = orderer.order(rival)
    best = lighten.lightened(edit orderer, queue)
  }
}
