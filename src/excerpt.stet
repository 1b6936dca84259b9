// Some of a restore's files, as a restore of their own. The searches depend on the order of files
// and tapes, so those are numbered as they would be if nothing else had been requested.
import ./choice { has_healthy_copy }
import ./library { Library }
import ./passes { Pass }
import ./read_order
import ./restore { Customer, FileCopy, FileId, Read, Restore, TapeId, has_no_repeats, is_same_copy }

part proofs/excerpt

// `files` and `tapes` have the ids that the excerpt's have in the whole restore.
pub type Excerpt { pub readonly restore: Restore, files: List<FileId>, tapes: List<TapeId> }

pub spec fn Excerpt.is_of(self, whole: Restore, files: [FileId]) -> Bool {
  @files == files
    and has_no_repeats(files)
    and has_no_repeats(@tapes)
    and @restore.is_cut_from(whole, files, @tapes)
}

// `passes.is_complete`, for just these files.
pub spec fn is_complete_for(
  library: Library,
  whole: Restore,
  files: [FileId],
  queue: [Pass],
) -> Bool {
  (every id in files {
    whole.files.get(Int(id)) is some(file)
      and passes.times_read(queue, Int(id)) == Int(has_healthy_copy(file))
  })
    and (every pass in queue {
      pass.is_sound(whole)
        and read_order.is_no_slower_than_by_number(library, pass.reads)
        and every item in pass.reads { files.has(item.file) }
    })
    and passes.have_different_tapes(queue)
    and passes.are_in_priority_order(queue)
}

// Keeps only these customers' requests for these files, which come in the order first requested.
pub fn Excerpt.new(whole: Restore, customers: [Customer], files: [FileId]) -> Excerpt {
  proved require whole.can_cut_to(customers, files)
  claim result.is_of(whole, files)

  copies = files.flat_map(id => whole.files[id].copies).sorted_by(source => source.row)
  tapes = Set.of(copies.map(source => source.tape)).keys()
  Excerpt { restore: whole.cut_down(customers, files, tapes), files, tapes }
}

// The same passes, with the whole restore's ids.
pub fn Excerpt.in_whole(self, queue: [Pass]) -> List<Pass> {
  proved require every pass in queue { pass.is_sound(@restore) }
  claim @are_same_passes(result, queue)

  queue.map(pass => @pass_in_whole(pass))
}

fn Excerpt.pass_in_whole(self, pass: Pass) -> Pass {
  claim if pass.is_sound(@restore) { @is_same_pass(result, pass) }

  tape = @tapes[Int(pass.tape)]
  reads = pass.reads.map(item => Read {
    file: @files[Int(item.file)],
    source: FileCopy { ..item.source, tape },
  })

  Pass { tape, priority: pass.priority, reads }
}
