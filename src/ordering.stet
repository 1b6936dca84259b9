// Puts a choice of copies in its final order of tapes and of reads.
import ./hurry
import ./jobs { Job }
import ./last_tape
import ./library { Library }
import ./read_order { Router }
import ./restore { Read, Restore }

// The jobs for a choice of copies, "ordered as usual".
pub spec fn as_usual(library: Library, restore: Restore, reads: [Read]) -> List<Job> {
  finished(library, restore, jobs.usual_queue(library, restore, reads))
}

spec fn finished(library: Library, restore: Restore, queue: [Job]) -> List<Job> {
  versions = queue.map(job => hurry.hurried_job(library, restore, job))
  last_tape.settled(library, restore, hurry.hurried(library, restore, queue, versions))
}

// Remembers its searches, so that ordering another choice only searches the tapes that differ.
pub type Orderer {
  pub readonly library: Library,
  pub readonly restore: read Restore,
  pub readonly searched_reads: Int = 0,  // in all the jobs that it has had to search
  router: Router,
  versions: Map<Job, Job> = Map(),
}
  claim @router.library == @library
  claim every job, version in @versions { version == hurry.hurried_job(@library, @restore, job) }

pub fn Orderer.new(take router: Router, restore: Restore) -> Orderer {
  Orderer { library: router.library, restore, router }
}

pub fn Orderer.order(edit self, reads: [Read]) -> List<Job> {
  claim result == as_usual(@library, @restore, reads)

  queue = jobs.queue(edit @router, @restore, reads)
  @finish(queue)
}

// Takes what `jobs.queue` returned.
pub fn Orderer.finish(edit self, queue: [Job]) -> List<Job> {
  claim result == finished(@library, @restore, queue)

  versions = queue.map(job => @hurried_job(job))
  last_tape.settled(@library, @restore, hurry.hurried(@library, @restore, queue, versions))
}

fn Orderer.hurried_job(edit self, job: Job) -> Job {
  claim result == hurry.hurried_job(@library, @restore, job)

  if @versions.get(job) is some(version) { return version }
  version = hurry.hurried_job(@library, @restore, job)
  @versions[job] = version
  @searched_reads += job.reads.size
  version
}
