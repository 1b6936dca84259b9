part of excerpt

// The read is the excerpt's `local`, with the whole restore's ids.
spec fn Excerpt.is_same_read(self, item: Read, local: Read) -> Bool {
  @files.get(Int(local.file)) == item.file and is_same_copy(@tapes, item.source, local.source)
}

spec fn Excerpt.is_same_job(self, job: Job, local: Job) -> Bool {
  @tapes.get(Int(local.tape)) == job.tape
    and job.priority == local.priority
    and job.reads.size == local.reads.size
    and every k, item in job.reads { @is_same_read(item, local.reads[k]) }
}

pub spec fn Excerpt.are_same_jobs(self, queue: [Job], local: [Job]) -> Bool {
  queue.size == local.size and every i, job in queue { @is_same_job(job, local[i]) }
}

proof fn are_read_as_often(excerpt: Excerpt, queue: [Job], local: [Job], at: Int) {
  require has_no_repeats(excerpt.files) and 0 <= at < excerpt.files.size
  require excerpt.are_same_jobs(queue, local)
  claim jobs.times_read(queue, Int(excerpt.files[at])) == jobs.times_read(local, at)

  if queue.size > 0 {
    last = queue.size - 1
    are_read_as_often(excerpt, queue[..last], local[..last], at)
  }
}

proof fn stays_sound(whole: Restore, excerpt: Excerpt, job: Job, local: Job) {
  require excerpt.is_of(whole, excerpt.files) and excerpt.is_same_job(job, local)
  require local.is_sound(excerpt.restore)
  claim job.is_sound(whole)
}

// What `selection.of` promises of the excerpt's jobs holds of them in the whole restore.
pub proof fn stays_complete(
  library: Library,
  whole: Restore,
  files: [FileId],
  excerpt: Excerpt,
  queue: [Job],
  local: [Job],
) {
  require excerpt.is_of(whole, files) and excerpt.are_same_jobs(queue, local)
  require jobs.is_complete(library, excerpt.restore, local)
  claim is_complete_for(library, whole, files, queue)

  prove every i, job in queue { job.is_sound(whole) } by {
    stays_sound(whole, excerpt, job, local[i])
  }

  prove every i, job in queue { read_order.is_no_slower_than_by_number(library, job.reads) } by {
    read_order.goes_by_places(library, job.reads, local[i].reads)
  }

  prove every at, id in files {
    jobs.times_read(queue, Int(id)) == Int(has_healthy_copy(whole.files[id]))
  } by {
    are_read_as_often(excerpt, queue, local, at)
  }
}
