// Finds the sets of loaded tapes that share healthy copies of requested files.
import graph { UnionFind }
import ./passes { Pass }
import ./restore { File, FileCopy, Restore, TapeId }

// Puts together the passes whose tapes share files, directly or through each other.
pub fn sets(restore: Restore, queue: [Pass]) -> List<List<Pass>> {
  claim every set in result {
    every pass in set { queue.has(pass) }
  }

  set_of = joined(restore, Set.of(queue.map(pass => pass.tape))).labels(restore.tapes.size)
  queue.group_by(pass => set_of[Int(pass.tape)]).values()
}

spec fn is_on_loaded(loaded: Set<TapeId>, source: FileCopy) -> Bool {
  source.health == :healthy and loaded.has(source.tape)
}

// All of the file's healthy copies on loaded tapes have the same mark.
spec fn keeps_together(file: File, loaded: Set<TapeId>, mark: fn(Int) -> Int) -> Bool {
  every a in file.copies {
    every b in file.copies {
      if is_on_loaded(loaded, a) and is_on_loaded(loaded, b) {
        mark(Int(a.tape)) == mark(Int(b.tape))
      }
    }
  }
}

// No file has healthy copies on loaded tapes both inside `side` and outside it.
spec fn stands_apart(restore: Restore, loaded: Set<TapeId>, side: Set<Int>) -> Bool {
  every file in restore.files { keeps_together(file, loaded, tape => Int(side.has(tape))) }
}

spec fn splits_no_set(side: Set<Int>, sets: UnionFind) -> Bool {
  every tape: Int { side.has(tape) == side.has(sets.smallest_in_set(tape)) }
}

fn joined(restore: Restore, loaded: Set<TapeId>) -> UnionFind {
  // Tapes that share a file are in one set, and no set could be split without parting two of those.
  claim every file in restore.files {
    keeps_together(file, loaded, tape => result.smallest_in_set(tape))
  }

  claim every side: Set<Int> {
    if stands_apart(restore, loaded, side) { splits_no_set(side, result) }
  }

  var links = UnionFind.new()
  for file in restore.files { join_copies(edit links, loaded, file) }
  links
}

fn join_copies(edit links: UnionFind, loaded: Set<TapeId>, file: File) {
  claim keeps_together(file, loaded, tape => links.smallest_in_set(tape))
  claim every a: Int {
    every b: Int {
      if (old links).smallest_in_set(a) == (old links).smallest_in_set(b) {
        links.smallest_in_set(a) == links.smallest_in_set(b)
      }
    }
  }

  claim every side: Set<Int> {
    if keeps_together(file, loaded, tape => Int(side.has(tape)))
        and splits_no_set(side, old links) {
      splits_no_set(side, links)
    }
  }

  copies = file.healthy_copies().filter(source => loaded.has(source.tape))
  for at, source in copies {
    invariant every side: Set<Int> {
      if keeps_together(file, loaded, tape => Int(side.has(tape)))
          and splits_no_set(side, old links) {
        splits_no_set(side, links)
      }
    }

    invariant every each in copies[..at] {
      links.smallest_in_set(Int(each.tape)) == links.smallest_in_set(Int(copies[0].tape))
    }

    prove file.copies.has(source) and is_on_loaded(loaded, source)
    prove file.copies.has(copies[0]) and is_on_loaded(loaded, copies[0])
    _ = links.union(Int(copies[0].tape), Int(source.tape))
  }
}
