// The light choice of copies, which is the yardstick for how long urgent customers may wait. It
// moves their files to the loaded tapes that have the fewest bytes to read for less urgent files.
import ./choice
import ./jobs { Job }
import ./library { Library }
import ./ordering
import ./restore { Priority, Read, Restore }
import ./timing

// The light choice doesn't save the most urgent customers more waiting than it adds in drive time.
pub spec fn is_no_better(library: Library, restore: Restore, queue: [Job]) -> Bool {
  first = queue.first() else return true
  rival = ordering.as_usual(library, restore, choose_copies(restore, queue, first.priority))
  saved = timing.total_wait(library, restore, queue, first.priority)
    - timing.total_wait(library, restore, rival, first.priority)
  added = jobs.drive_time(library, rival) - jobs.drive_time(library, queue)
  saved <= max(added, 0)
}

// Starts from the queue's copies, and moves the files of this priority. Ties go to the first label,
// and then the lowest number.
pub fn choose_copies(restore: Restore, queue: [Job], priority: Priority) -> List<Read> {
  claim if jobs.are_whole(restore, queue) { choice.is_whole(restore, result) }
  claim if jobs.are_whole(restore, queue) { jobs.has_tapes_for(queue, result) }

  bytes_on = Map.of(queue, job => (job.tape, less_urgent_bytes(restore, job, priority)))
  jobs.reads_by_file(queue).map(item => {
    file = restore.files[item.file]
    if file.priority != priority { return item }
    lightest = file.healthy_copies().filter(source => bytes_on.has(source.tape)).min_by(source => {
      (bytes_on[source.tape], restore.tapes[source.tape][..], source.number)
    })

    Read { ..item, source: lightest else panic("the queue reads this file") }
  })
}

fn less_urgent_bytes(restore: Restore, job: Job, priority: Priority) -> Int {
  job.reads
    .filter(item => restore.files[item.file].priority > priority)
    .sum(item => Int(item.source.extent.size))
}
