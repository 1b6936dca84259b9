// Puts a choice of copies in its final order of tapes and of reads.
import parallel
import ./choice
import ./hurry
import ./jobs { Job }
import ./last_tape
import ./library { Library }
import ./read_order { Router }
import ./restore { Read, Restore }

// The jobs for a choice of copies, "ordered as usual".
pub spec fn as_usual(library: Library, restore: Restore, reads: [Read]) -> List<Job> {
  finished(library, restore, jobs.usual_queue(library, restore, reads))
}

spec fn finished(library: Library, restore: Restore, queue: [Job]) -> List<Job> {
  versions = queue.map(job => hurry.hurried_job(library, restore, job))
  last_tape.settled(library, restore, hurry.hurried(library, restore, queue, versions))
}

// Remembers its searches, so that ordering another choice only searches the tapes that differ.
pub type Orderer {
  pub readonly library: Library,
  pub readonly restore: read Restore,
  pub readonly searched_reads: Int = 0,  // in all the jobs that it has had to search
  pub readonly router: Router,
  known: Map<Job, Job> = Map(),  // each job's hurried version
}
  claim @router.library == @library
  claim every job, version in @known { version == hurry.hurried_job(@library, @restore, job) }
  claim every job, version in @known { hurry.is_version(@library, version, job) }

pub fn Orderer.new(take router: Router, restore: Restore) -> Orderer {
  Orderer { library: router.library, restore, router }
}

// It's for this library and this restore, which nothing changes.
pub spec fn Orderer.is_for(self, library: Library, restore: Restore) -> Bool {
  @library == library and @restore == restore
}

// The queue keeps every rule that doesn't depend on which copies are chosen.
pub spec fn Orderer.is_final(self, queue: [Job]) -> Bool {
  jobs.is_complete(@library, @restore, queue) and last_tape.is_settled(@library, @restore, queue)
}

pub fn Orderer.order(edit self, reads: [Read]) -> List<Job> {
  proved require choice.is_whole(@restore, reads)
  claim @is_for(old @library, old @restore) and @is_final(result)
  claim every job in result {
    choice.is_loaded_for(@restore, reads, job.tape, job.priority)
  }

  claim result == as_usual(@library, @restore, reads)

  queue = jobs.queue(edit @router, @restore, reads)
  @finish(queue)
}

// The same jobs, but it remembers nothing new, so several choices can be ordered side by side.
pub fn Orderer.preview(self, reads: [Read]) -> List<Job> {
  claim result == as_usual(@library, @restore, reads)

  queue = jobs.preview(@router, @restore, reads)
  hurried = hurry.hurried(@library, @restore, queue, @preview_versions(queue))
  last_tape.settled(@library, @restore, hurried)
}

// Takes what `jobs.queue` returned.
pub fn Orderer.finish(edit self, queue: [Job]) -> List<Job> {
  proved require jobs.is_complete(@library, @restore, queue)
  claim @is_for(old @library, old @restore) and @is_final(result)
  claim every job in result { jobs.loads_for(queue, job.tape, job.priority) }
  claim result == finished(@library, @restore, queue)

  versions = @versions_of(queue)
  prove every job in versions {
    job.is_sound(@restore) and read_order.is_no_slower_than_by_number(@library, job.reads)
  }

  hurried = hurry.hurried(@library, @restore, queue, versions)
  last_tape.settled(@library, @restore, hurried)
}

fn Orderer.versions_of(edit self, queue: [Job]) -> List<Job> {
  claim @is_for(old @library, old @restore)
  claim result == queue.map(job => hurry.hurried_job(@library, @restore, job))
  claim result.size == queue.size
    and every i, job in queue { hurry.is_version(@library, result[i], job) }

  versions = @preview_versions(queue)
  for at, job in queue {
    if @known.has(job) { continue }
    @known[job] = versions[at]
    @searched_reads += job.reads.size
  }

  versions
}

fn Orderer.preview_versions(self, queue: [Job]) -> List<Job> {
  parallel.map(queue, job => @known.get(job) else hurry.hurried_job(@library, @restore, job))
}
