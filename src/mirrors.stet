// Sets of loaded tapes that share files. The plain choice goes by their labels, which say nothing of
// which tape is worn, so here a set is held to its plain choice under any order of them.
import graph { UnionFind }
import ./jobs { Job }
import ./library { Library }
import ./plain
import ./read_order
import ./restore { Read, Restore }

// No set of two or three tapes takes more drive time than it would with any of its plain choices.
pub spec fn are_no_slower_than_plain(library: Library, restore: Restore, queue: [Job]) -> Bool {
  every set in sets(restore, queue) {
    every order: List<Job> {
      if 2 <= set.size <= 3 and is_permutation(order, set) {
        jobs.drive_time(library, set) <= time_to_read(library, plain_choice(restore, order))
      }
    }
  }
}

spec fn time_to_read(library: Library, tapes: [List<Read>]) -> Int {
  tapes.sum(reads => read_order.duration(library, read_order.quickest(library, reads)))
}

// Puts together the jobs whose tapes have healthy copies of one file, directly or through others.
fn sets(restore: Restore, queue: [Job]) -> List<List<Job>> {
  loaded = Set.of(queue.map(job => job.tape))
  var sharing = UnionFind.new()
  for file in restore.files {
    copies = file.healthy_copies().filter(source => loaded.has(source.tape))
    for source in copies { _ = sharing.union(Int(copies[0].tape), Int(source.tape)) }
  }

  set_of = sharing.labels(restore.tapes.size)
  queue.group_by(job => set_of[Int(job.tape)]).values()
}

// Each tape's reads, if the set's labels were in this order.
fn plain_choice(restore: Restore, order: [Job]) -> List<List<Read>> {
  plain.in_order(restore, order).group_by(item => item.source.tape).values()
}
