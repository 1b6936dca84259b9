// Some of a restore's files, as a restore of their own. The searches depend on the order of files
// and tapes, so those are numbered as they would be if nothing else had been requested.
import ./jobs { Job }
import ./restore { Customer, FileCopy, FileId, Read, Restore, TapeId }

// `files` and `tapes` have the ids that the excerpt's have in the whole restore.
pub type Excerpt { pub readonly restore: Restore, files: List<FileId>, tapes: List<TapeId> }

// Keeps only these customers' requests for these files, which come in the order first requested.
pub fn Excerpt.new(whole: Restore, customers: [Customer], files: [FileId]) -> Excerpt {
  copies = files.flat_map(id => whole.files[id].copies).sorted_by(source => source.row)
  tapes = Set.of(copies.map(source => source.tape)).keys()
  Excerpt { restore: whole.cut_down(customers, files, tapes), files, tapes }
}

// The same jobs, with the whole restore's ids.
pub fn Excerpt.in_whole(self, queue: [Job]) -> List<Job> { queue.map(job => @job_in_whole(job)) }

fn Excerpt.job_in_whole(self, job: Job) -> Job {
  tape = @tapes[Int(job.tape)]
  reads = job.reads.map(item => Read {
    file: @files[Int(item.file)],
    source: FileCopy { ..item.source, tape },
  })

  Job { tape, priority: job.priority, reads }
}
