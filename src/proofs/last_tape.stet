part of last_tape

// The urgent tapes take as long in any order, and the customer doesn't wait for the last one's
// tail.
proof fn longest_tail_is_best(
  library: Library,
  restore: Restore,
  order: [Job],
  last: Int,
  other: [Job],
) {
  require 0 <= last < order.size and is_permutation(other, order)
  require every i, job in order { (job.priority == order[0].priority) == (i <= last) }
  require every i in 0..=last {
    tail(library, restore, order[i]) <= tail(library, restore, order[last])
  }

  claim finish(library, restore, order, order[0].priority)
    <= finish(library, restore, other, order[0].priority)

  priority = order[0].priority
  if other.find_last_where(job => job.priority == priority) is some(end) {
    urgent_stays(library, order, priority, last)
    urgent_stays(library, other, priority, end)
  }
}

spec fn urgent_stay(library: Library, job: Job, priority: Priority) -> Int {
  if job.priority == priority { stay(library, job) } else { 0 }
}

// Other tapes can only add to the time until the last urgent one is back in its slot.
proof fn urgent_stays(library: Library, order: [Job], priority: Priority, last: Int) {
  require 0 <= last < order.size and order[last].priority == priority
  require every i in last + 1..order.size { order[i].priority != priority }
  claim order.sum(job => urgent_stay(library, job, priority))
    <= order[..last].sum(job => stay(library, job)) + stay(library, order[last])
  claim if every i in 0..last { order[i].priority == priority } {
    order.sum(job => urgent_stay(library, job, priority))
      == order[..last].sum(job => stay(library, job)) + stay(library, order[last])
  }

  prove order[..last].sum(job => urgent_stay(library, job, priority))
    <= order[..last].sum(job => stay(library, job))
}

// The customer wants all the files of their priority that are read, and none is more urgent.
spec fn wants_the_most_urgent(restore: Restore, order: [Job], customer: Customer) -> Bool {
  every job in order {
    job.is_sound(restore) and customer.priority <= job.priority and every item in job.reads {
      customer.files.has(item.file) == (restore.files[item.file].priority == customer.priority)
    }
  }
}

proof fn loads_follow_stays(library: Library, order: [Job], mounts: [Mount], at: Int) {
  require mounts.size == order.size
    and 0 <= at < order.size
    and timetable.leave_no_idle_time(mounts)
  require every i, mount in mounts {
    mount.has_time_for(library, model.pass(library, order[i].extents()))
  }

  claim mounts[at].fetch.start == order[..at].sum(job => stay(library, job))

  if at > 0 { loads_follow_stays(library, order, mounts, at - 1) }
}

// The formula in `finish` is the time that the customer is given, in any order of the tapes.
proof fn finish_is_given(library: Library, restore: Restore, order: [Job], times: Timing, id: Int) {
  require library.drives == 1 and times.is_for(library, restore, order)
  require 0 <= id < restore.customers.size
    and wants_the_most_urgent(restore, order, restore.customers[id])
  require any job in order { job.priority == restore.customers[id].priority }
  claim times.finishes[id] is some(time)
    and time == finish(library, restore, order, restore.customers[id].priority)

  customer = restore.customers[id]
  if order.find_last_where(job => job.priority == customer.priority) is some(last) {
    loads_follow_stays(library, order, times.mounts, last)
    end = times.turns[last].start + wait_on(library, restore, order[last])

    // The customer's last read is on the last urgent tape, and this is when it ends.
    prove end == finish(library, restore, order, customer.priority)
    prove any k, item in order[last].reads {
      customer.files.has(item.file) and times.read_times[last][k].end == end
    }

    prove every k, item in order[last].reads {
      if customer.files.has(item.file) { times.read_times[last][k].end <= end }
    }

    prove timing.is_finish(order, times.read_times, customer, times.finishes[id])
  }
}

proof fn lone_customer_is_promised(library: Library, restore: Restore, queue: [Job], id: Int) {
  require jobs.is_complete(library, restore, queue) and is_alone_in_front(restore, queue, id)
  claim wants_the_most_urgent(restore, queue, restore.customers[id])
  claim queue.size > 0 and queue[0].priority == restore.customers[id].priority
  claim restore.count_waiting(queue[0].priority) == 1

  customer = restore.customers[id]
  prove every job in queue { job.is_for_most_urgent(restore) } by {
    jobs.has_customers_priority(restore, job)
  }

  prove every other in restore.customers {
    restore.can_serve(other) == any job in queue { job.serves(other) }
  } by {
    jobs.serve_whoever_they_can(restore, queue, other)
  }

  prove every at, other in restore.customers {
    (other.priority == customer.priority and restore.can_serve(other)) == (at == id)
  }
}

// Rule 11, about the times that the customer would be given.
pub proof fn settled_is_soonest(library: Library, restore: Restore, queue: [Job], times: Timing) {
  require jobs.is_complete(library, restore, queue) and is_settled(library, restore, queue)
  require times.is_for(library, restore, queue)
  claim every id in 0..restore.customers.size {
    if library.drives == 1
        and restore.has_several_priorities()
        and is_alone_in_front(restore, queue, id) {
      no_order_is_sooner(library, restore, queue, times.finishes, id)
    }
  } by {
    lone_customer_is_promised(library, restore, queue, id)
    soonest_as_given(library, restore, queue, times, id)
  }
}

proof fn soonest_as_given(
  library: Library,
  restore: Restore,
  queue: [Job],
  times: Timing,
  id: Int,
) {
  require library.drives == 1
    and times.is_for(library, restore, queue)
    and is_soonest(library, restore, queue)
  require 0 <= id < restore.customers.size
    and wants_the_most_urgent(restore, queue, restore.customers[id])
  require queue.size > 0 and queue[0].priority == restore.customers[id].priority
  claim no_order_is_sooner(library, restore, queue, times.finishes, id)

  prove every other: List<Job> {
    every other_times: Timing {
      if is_permutation(other, queue) and other_times.is_for(library, restore, other) {
        other_times.finishes[id] is some(later)
          and later == finish(library, restore, other, queue[0].priority)
      }
    }
  } by {
    finish_is_given(library, restore, other, other_times, id)
  }
}
