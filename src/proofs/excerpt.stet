part of excerpt

// The read is the excerpt's `local`, with the whole restore's ids.
spec fn Excerpt.is_same_read(self, item: Read, local: Read) -> Bool {
  @files.get(Int(local.file)) == item.file and is_same_copy(@tapes, item.source, local.source)
}

spec fn Excerpt.is_same_pass(self, pass: Pass, local: Pass) -> Bool {
  @tapes.get(Int(local.tape)) == pass.tape
    and pass.priority == local.priority
    and pass.reads.size == local.reads.size
    and every k, item in pass.reads { @is_same_read(item, local.reads[k]) }
}

pub spec fn Excerpt.are_same_passes(self, queue: [Pass], local: [Pass]) -> Bool {
  queue.size == local.size and every i, pass in queue { @is_same_pass(pass, local[i]) }
}

proof fn are_read_as_often(excerpt: Excerpt, queue: [Pass], local: [Pass], at: Int) {
  require has_no_repeats(excerpt.files) and 0 <= at < excerpt.files.size
  require excerpt.are_same_passes(queue, local)
  claim passes.times_read(queue, Int(excerpt.files[at])) == passes.times_read(local, at)

  if queue.size > 0 {
    last = queue.size - 1
    are_read_as_often(excerpt, queue[..last], local[..last], at)
  }
}

proof fn stays_sound(whole: Restore, excerpt: Excerpt, pass: Pass, local: Pass) {
  require excerpt.is_of(whole, excerpt.files) and excerpt.is_same_pass(pass, local)
  require local.is_sound(excerpt.restore)
  claim pass.is_sound(whole)
}

// What `selection.of` promises of the excerpt's passes holds of them in the whole restore.
pub proof fn stays_complete(
  library: Library,
  whole: Restore,
  files: [FileId],
  excerpt: Excerpt,
  queue: [Pass],
  local: [Pass],
) {
  require excerpt.is_of(whole, files) and excerpt.are_same_passes(queue, local)
  require passes.is_complete(library, excerpt.restore, local)
  claim is_complete_for(library, whole, files, queue)

  prove every i, pass in queue { pass.is_sound(whole) } by {
    stays_sound(whole, excerpt, pass, local[i])
  }

  prove every i, pass in queue { read_order.is_no_slower_than_by_number(library, pass.reads) } by {
    read_order.goes_by_places(library, pass.reads, local[i].reads)
  }

  prove every at, id in files {
    passes.times_read(queue, Int(id)) == Int(has_healthy_copy(whole.files[id]))
  } by {
    are_read_as_often(excerpt, queue, local, at)
  }
}
