// Some of a restore's files, as a restore of their own. The searches depend on the order of files
// and tapes, so those are numbered as they would be if nothing else had been requested.
import ./choice { has_healthy_copy }
import ./jobs { Job }
import ./library { Library }
import ./read_order
import ./restore { Customer, FileCopy, FileId, Read, Restore, TapeId, has_no_repeats, is_same_copy }

part proofs/excerpt

// `files` and `tapes` have the ids that the excerpt's have in the whole restore.
pub type Excerpt { pub readonly restore: Restore, files: List<FileId>, tapes: List<TapeId> }

pub spec fn Excerpt.is_of(self, whole: Restore, files: [FileId]) -> Bool {
  @files == files
    and has_no_repeats(files)
    and has_no_repeats(@tapes)
    and @restore.is_cut_from(whole, files, @tapes)
}

// `jobs.is_complete`, for just these files.
pub spec fn is_complete_for(
  library: Library,
  whole: Restore,
  files: [FileId],
  queue: [Job],
) -> Bool {
  (every id in files {
    whole.files.get(Int(id)) is some(file)
      and jobs.times_read(queue, Int(id)) == Int(has_healthy_copy(file))
  })
    and (every job in queue {
      job.is_sound(whole)
        and read_order.is_no_slower_than_by_number(library, job.reads)
        and every item in job.reads { files.has(item.file) }
    })
    and jobs.have_different_tapes(queue)
    and jobs.are_in_priority_order(queue)
}

// Keeps only these customers' requests for these files, which come in the order first requested.
pub fn Excerpt.new(whole: Restore, customers: [Customer], files: [FileId]) -> Excerpt {
  proved require whole.can_cut_to(customers, files)
  claim result.is_of(whole, files)

  copies = files.flat_map(id => whole.files[id].copies).sorted_by(source => source.row)
  tapes = Set.of(copies.map(source => source.tape)).keys()
  Excerpt { restore: whole.cut_down(customers, files, tapes), files, tapes }
}

// The same jobs, with the whole restore's ids.
pub fn Excerpt.in_whole(self, queue: [Job]) -> List<Job> {
  proved require every job in queue { job.is_sound(@restore) }
  claim @are_same_jobs(result, queue)

  queue.map(job => @job_in_whole(job))
}

fn Excerpt.job_in_whole(self, job: Job) -> Job {
  claim if job.is_sound(@restore) { @is_same_job(result, job) }

  tape = @tapes[Int(job.tape)]
  reads = job.reads.map(item => Read {
    file: @files[Int(item.file)],
    source: FileCopy { ..item.source, tape },
  })

  Job { tape, priority: job.priority, reads }
}
