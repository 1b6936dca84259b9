// Puts a choice of copies in its final order of tapes and of reads.
import parallel
import ./choice
import ./hurry
import ./last_tape
import ./library { Library }
import ./passes { Pass }
import ./read_order { Router }
import ./restore { Read, Restore }

// The passes for a choice of copies, "ordered as usual".
pub spec fn as_usual(library: Library, restore: Restore, reads: [Read]) -> List<Pass> {
  in_final_order(library, restore, passes.usual_queue(library, restore, reads))
}

spec fn in_final_order(library: Library, restore: Restore, queue: [Pass]) -> List<Pass> {
  versions = queue.map(pass => hurry.hurried_pass(library, restore, pass))
  last_tape.settled(library, restore, hurry.hurried(library, restore, queue, versions))
}

// Remembers its searches, so that ordering another choice only searches the tapes that differ.
pub type Orderer {
  pub readonly library: Library,
  pub readonly restore: read Restore,
  pub readonly searched_reads: Int = 0,  // in all the passes that it has had to search
  pub readonly router: Router,
  known: Map<Pass, Pass> = Map(),  // each pass's hurried version
}
  claim @router.library == @library
  claim every pass, version in @known { version == hurry.hurried_pass(@library, @restore, pass) }
  claim every pass, version in @known { hurry.is_version(@library, version, pass) }

pub fn Orderer.new(take router: Router, restore: Restore) -> Orderer {
  Orderer { library: router.library, restore, router }
}

// It's for this library and this restore, which nothing changes.
pub spec fn Orderer.is_for(self, library: Library, restore: Restore) -> Bool {
  @library == library and @restore == restore
}

// The queue keeps every rule that doesn't depend on which copies are chosen.
pub spec fn Orderer.is_final(self, queue: [Pass]) -> Bool {
  passes.is_complete(@library, @restore, queue) and last_tape.is_settled(@library, @restore, queue)
}

pub fn Orderer.order(edit self, reads: [Read]) -> List<Pass> {
  proved require choice.is_whole(@restore, reads)
  claim @is_for(old @library, old @restore) and @is_final(result)
  claim every pass in result {
    choice.is_loaded_for(@restore, reads, pass.tape, pass.priority)
  }

  claim result == as_usual(@library, @restore, reads)

  queue = passes.queue(edit @router, @restore, reads)
  @order_queue(queue)
}

// The same passes, but it remembers nothing new, so several choices can be ordered side by side.
pub fn Orderer.preview(self, reads: [Read]) -> List<Pass> {
  claim result == as_usual(@library, @restore, reads)

  queue = passes.preview(@router, @restore, reads)
  hurried = hurry.hurried(@library, @restore, queue, @preview_versions(queue))
  last_tape.settled(@library, @restore, hurried)
}

// Takes what `passes.queue` returned.
pub fn Orderer.order_queue(edit self, queue: [Pass]) -> List<Pass> {
  proved require passes.is_complete(@library, @restore, queue)
  claim @is_for(old @library, old @restore) and @is_final(result)
  claim every pass in result { passes.loads_for(queue, pass.tape, pass.priority) }
  claim result == in_final_order(@library, @restore, queue)

  versions = @versions_of(queue)
  prove every pass in versions {
    pass.is_sound(@restore) and read_order.is_no_slower_than_by_number(@library, pass.reads)
  }

  hurried = hurry.hurried(@library, @restore, queue, versions)
  last_tape.settled(@library, @restore, hurried)
}

fn Orderer.versions_of(edit self, queue: [Pass]) -> List<Pass> {
  claim @is_for(old @library, old @restore)
  claim result == queue.map(pass => hurry.hurried_pass(@library, @restore, pass))
  claim result.size == queue.size
    and every i, pass in queue { hurry.is_version(@library, result[i], pass) }

  versions = @preview_versions(queue)
  for at, pass in queue {
    if @known.has(pass) { continue }
    @known[pass] = versions[at]
    @searched_reads += pass.reads.size
  }

  versions
}

fn Orderer.preview_versions(self, queue: [Pass]) -> List<Pass> {
  parallel.map(queue, pass => @known.get(pass) else hurry.hurried_pass(@library, @restore, pass))
}
