// A tape is spare if it's read for the most urgent files, though other such tapes have them all.
// Putting it back is the yardstick for whether it helps to load it early.
import ./jobs { Job }
import ./library { Library }
import ./light
import ./ordering
import ./restore { Priority, Restore, TapeId }

// Putting back one spare tape, in the queue or its light choice, never saves the most urgent
// customers more waiting than it adds in drive time, if each has at most `limit` of them.
pub spec fn none_is_needless(library: Library, restore: Restore, queue: [Job], limit: Int) -> Bool {
  first = queue.first() else return true
  lightest =
    ordering.as_usual(library, restore, light.choose_copies(restore, queue, first.priority))
  tapes(restore, queue, first.priority).size > limit
    or tapes(restore, lightest, first.priority).size > limit
    or (none_gains(library, restore, queue, queue, first.priority)
      and none_gains(library, restore, queue, lightest, first.priority))
}

// Each spare tape of `start` is put back by itself, and weighed against the queue.
pub spec fn none_gains(
  library: Library,
  restore: Restore,
  queue: [Job],
  start: [Job],
  priority: Priority,
) -> Bool {
  every tape in tapes(restore, start, priority) {
    rival = ordering.as_usual(library, restore, light.put_back(restore, start, priority, tape))
    light.gains_nothing(library, restore, queue, rival, priority)
  }
}

spec fn is_spare(restore: Restore, queue: [Job], priority: Priority, job: Job) -> Bool {
  opaque
  job.priority == priority and every item in job.reads {
    if restore.files.get(Int(item.file)) is some(file) and file.priority == priority {
      any source in file.copies {
        source.health == :healthy
          and source.tape != job.tape
          and any other in queue { other.tape == source.tape and other.priority == priority }
      }
    }
  }
}

// The queue's spare tapes. `priority` is the most urgent that's read.
pub fn tapes(restore: Restore, queue: [Job], priority: Priority) -> List<TapeId> {
  claim result.size == queue.count(job => is_spare(restore, queue, priority, job))
  claim every tape: TapeId {
    result.has(tape)
      == any job in queue { job.tape == tape and is_spare(restore, queue, priority, job) }
  }

  urgent = Set.of(queue.filter(job => job.priority == priority).map(job => job.tape))
  prove every tape: TapeId {
    urgent.has(tape) == any other in queue { other.tape == tape and other.priority == priority }
  }

  var spare = List<TapeId>()
  for at, job in queue {
    invariant spare.size == queue[..at].count(each => is_spare(restore, queue, priority, each))
    invariant every tape: TapeId {
      spare.has(tape) == any each in queue[..at] {
        each.tape == tape and is_spare(restore, queue, priority, each)
      }
    }

    can_go = job.priority == priority and job.reads.all(item => {
      file = restore.files[item.file]
      file.priority != priority or file.copies.any(source => {
        source.health == :healthy and source.tape != job.tape and urgent.has(source.tape)
      })
    })

    prove can_go == is_spare(restore, queue, priority, job)
    if can_go { spare.push(job.tape) }
  }

  spare
}
