// A tape is spare if it's read for the most urgent files, though other such tapes have them all.
// Demoting it moves those files to the others, which shows whether it helps to load it early.
import ./library { Library }
import ./light
import ./ordering
import ./passes { Pass }
import ./restore { Priority, Restore, TapeId }

// Demoting one spare tape, in the queue or its light choice, never saves the most urgent
// customers more waiting than it adds in drive time, if each has at most `limit` of them.
pub spec fn none_is_needless(
  library: Library,
  restore: Restore,
  queue: [Pass],
  limit: Int,
) -> Bool {
  first = queue.first() else return true
  lightest =
    ordering.as_usual(library, restore, light.on_lightest_tapes(restore, queue, first.priority))
  tapes(restore, queue, first.priority).size > limit
    or tapes(restore, lightest, first.priority).size > limit
    or (none_gains(library, restore, queue, queue, first.priority)
      and none_gains(library, restore, queue, lightest, first.priority))
}

// Each spare tape of `start` is demoted by itself, and weighed against the queue.
pub spec fn none_gains(
  library: Library,
  restore: Restore,
  queue: [Pass],
  start: [Pass],
  priority: Priority,
) -> Bool {
  every tape in tapes(restore, start, priority) {
    rival = ordering.as_usual(library, restore, light.demoting(restore, start, priority, tape))
    light.gains_nothing(library, restore, queue, rival, priority)
  }
}

spec fn is_spare(restore: Restore, queue: [Pass], priority: Priority, pass: Pass) -> Bool {
  opaque
  pass.priority == priority and every item in pass.reads {
    if restore.files.get(Int(item.file)) is some(file) and file.priority == priority {
      any source in file.copies {
        source.health == :healthy
          and source.tape != pass.tape
          and any other in queue { other.tape == source.tape and other.priority == priority }
      }
    }
  }
}

// The queue's spare tapes. `priority` is the most urgent that's read.
pub fn tapes(restore: Restore, queue: [Pass], priority: Priority) -> List<TapeId> {
  claim result.size == queue.count(pass => is_spare(restore, queue, priority, pass))
  claim every tape: TapeId {
    result.has(tape) == any pass in queue {
      pass.tape == tape and is_spare(restore, queue, priority, pass)
    }
  }

  urgent = Set.of(queue.filter(pass => pass.priority == priority).map(pass => pass.tape))
  prove every tape: TapeId {
    urgent.has(tape) == any other in queue { other.tape == tape and other.priority == priority }
  }

  var spare = List<TapeId>()
  for at, pass in queue {
    invariant spare.size == queue[..at].count(each => is_spare(restore, queue, priority, each))
    invariant every tape: TapeId {
      spare.has(tape) == any each in queue[..at] {
        each.tape == tape and is_spare(restore, queue, priority, each)
      }
    }

    can_go = pass.priority == priority and pass.reads.all(item => {
      file = restore.files[item.file]
      file.priority != priority or file.copies.any(source => {
        source.health == :healthy and source.tape != pass.tape and urgent.has(source.tape)
      })
    })

    prove can_go == is_spare(restore, queue, priority, pass)
    if can_go { spare.push(pass.tape) }
  }

  spare
}
