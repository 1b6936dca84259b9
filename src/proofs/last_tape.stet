part of last_tape

// The urgent tapes take as long in any order, and the customer doesn't wait for the last one's
// tail.
proof fn longest_tail_is_best(
  library: Library,
  restore: Restore,
  order: [Pass],
  last: Int,
  other: [Pass],
) {
  require 0 <= last < order.size and is_permutation(other, order)
  require every i, pass in order { (pass.priority == order[0].priority) == (i <= last) }
  require every i in 0..=last {
    tail(library, restore, order[i]) <= tail(library, restore, order[last])
  }

  claim finish(library, restore, order, order[0].priority)
    <= finish(library, restore, other, order[0].priority)

  priority = order[0].priority
  if other.find_last_where(pass => pass.priority == priority) is some(end) {
    urgent_stays(library, order, priority, last)
    urgent_stays(library, other, priority, end)
  }
}

spec fn urgent_stay(library: Library, pass: Pass, priority: Priority) -> Int {
  if pass.priority == priority { stay(library, pass) } else { 0 }
}

// Other tapes can only add to the time until the last urgent one is back in its slot.
proof fn urgent_stays(library: Library, order: [Pass], priority: Priority, last: Int) {
  require 0 <= last < order.size and order[last].priority == priority
  require every i in last + 1..order.size { order[i].priority != priority }
  claim order.sum(pass => urgent_stay(library, pass, priority))
    <= order[..last].sum(pass => stay(library, pass)) + stay(library, order[last])
  claim if every i in 0..last { order[i].priority == priority } {
    order.sum(pass => urgent_stay(library, pass, priority))
      == order[..last].sum(pass => stay(library, pass)) + stay(library, order[last])
  }
}

// The customer wants all the files of their priority that are read, and none is more urgent.
spec fn wants_the_most_urgent(restore: Restore, order: [Pass], customer: Customer) -> Bool {
  every pass in order {
    pass.is_sound(restore) and customer.priority <= pass.priority and every item in pass.reads {
      customer.files.has(item.file) == (restore.files[item.file].priority == customer.priority)
    }
  }
}

proof fn loads_follow_stays(library: Library, order: [Pass], placements: [Placement], at: Int) {
  require placements.size == order.size
    and 0 <= at < order.size
    and timetable.follow_at_once(library, placements)
  require every i, placement in placements {
    placement.end == placement.start + model.pass_time(library, order[i].extents())
  }

  require every i in 0..at { placements[i].mount != placements[i + 1].mount }
  claim placements[at].start
    == order[..at].sum(pass => stay(library, pass))
      + library.arm.fetch_seconds.units
      + library.drive.load_seconds.units

  if at > 0 { loads_follow_stays(library, order, placements, at - 1) }
}

proof fn placements_are_in_order(library: Library, placements: [Placement], i: Int, j: Int) {
  require timetable.follow_at_once(library, placements)
    and every placement in placements { placement.start <= placement.end }
  require 0 <= i < j < placements.size
  claim placements[i].end <= placements[j].start

  if i < j - 1 { placements_are_in_order(library, placements, i, j - 1) }
}

// The formula in `finish` is the time that the customer is given, in any order of the tapes.
proof fn finish_is_given(
  library: Library,
  restore: Restore,
  order: [Pass],
  times: Timing,
  id: Int,
) {
  require library.drives == 1 and times.is_for(library, restore, order)
  require 0 <= id < restore.customers.size
    and wants_the_most_urgent(restore, order, restore.customers[id])
  require any pass in order { pass.priority == restore.customers[id].priority }
  require every j, pass in order {
    if pass.priority == restore.customers[id].priority {
      every i in 0..j { order[i].tape != order[i + 1].tape }
    }
  }

  claim times.finishes[id] is some(time)
    and time == finish(library, restore, order, restore.customers[id].priority)

  customer = restore.customers[id]
  if order.find_last_where(pass => pass.priority == customer.priority) is some(last) {
    loads_follow_stays(library, order, times.placements, last)
    end = times.placements[last].start + wait_on(library, restore, order[last])

    // The customer's last read is on the last urgent tape, and this is when it ends.
    prove end == finish(library, restore, order, customer.priority)
    prove any k, item in order[last].reads {
      customer.files.has(item.file) and times.read_times[last][k].end == end
    }

    prove every k, item in order[last].reads {
      if customer.files.has(item.file) { times.read_times[last][k].end <= end }
    }

    prove every i in 0..last { times.placements[i].end <= times.placements[last].start } by {
      placements_are_in_order(library, times.placements, i, last)
    }

    prove timing.is_finish(order, times.read_times, customer, times.finishes[id])
  }
}

proof fn lone_customer_is_promised(restore: Restore, queue: [Pass], id: Int) {
  require passes.are_whole(restore, queue)
    and passes.are_in_priority_order(queue)
    and is_alone_in_front(restore, queue, id)
  claim wants_the_most_urgent(restore, queue, restore.customers[id])
  claim queue.size > 0 and queue[0].priority == restore.customers[id].priority
  claim restore.count_waiting(queue[0].priority) == 1

  // A pass has the priority of the most urgent customer whom it serves, so the first has this
  // one's.
  prove every pass in queue { pass.is_for_most_urgent(restore) }

  prove every other in restore.customers {
    restore.can_serve(other) == any pass in queue { pass.serves(other) }
  } by {
    passes.serve_whoever_they_can(restore, queue, other)
  }
}

// No other order of the tapes would give a lone most urgent customer a sooner finish time.
pub proof fn settled_is_soonest(library: Library, restore: Restore, queue: [Pass], times: Timing) {
  require passes.is_complete(library, restore, queue) and is_settled(library, restore, queue)
  require times.is_for(library, restore, queue)
  claim every id in 0..restore.customers.size {
    if library.drives == 1
        and restore.customers_differ_in_priority()
        and is_alone_in_front(restore, queue, id) {
      no_order_is_sooner(library, restore, queue, times.finishes, id)
    }
  } by {
    lone_customer_is_promised(restore, queue, id)
    finish_is_given(library, restore, queue, times, id)
    soonest_as_given(library, restore, queue, times.finishes, id)
  }
}

// The same for a first round that's express. Later passes may be on its tapes.
pub proof fn front_is_soonest(
  library: Library,
  restore: Restore,
  queue: [Pass],
  times: Timing,
  id: Int,
) {
  require passes.are_whole(restore, queue) and passes.are_in_priority_order(queue)
  require library.drives == 1
    and times.is_for(library, restore, queue)
    and is_alone_in_front(restore, queue, id)
  require is_front_settled(library, restore, queue) and passes.have_different_tapes(front(queue))
  claim no_order_is_sooner(library, restore, front(queue), times.finishes, id)

  lone_customer_is_promised(restore, queue, id)
  finish_is_given(library, restore, queue, times, id)
  soonest_as_given(library, restore, front(queue), times.finishes, id)
}

proof fn soonest_as_given(
  library: Library,
  restore: Restore,
  queue: [Pass],
  finishes: [Millis?],
  id: Int,
) {
  require library.drives == 1 and is_soonest(library, restore, queue)
  require 0 <= id < restore.customers.size
    and wants_the_most_urgent(restore, queue, restore.customers[id])
  require queue.size > 0 and queue[0].priority == restore.customers[id].priority
  require passes.have_different_tapes(queue)
  require id < finishes.size
    and finishes[id] is some(time)
    and time == finish(library, restore, queue, queue[0].priority)
  claim no_order_is_sooner(library, restore, queue, finishes, id)

  prove every other: List<Pass> {
    every other_times: Timing {
      if is_permutation(other, queue) and other_times.is_for(library, restore, other) {
        other_times.finishes[id] is some(later)
          and later == finish(library, restore, other, queue[0].priority)
      }
    }
  } by {
    finish_is_given(library, restore, other, other_times, id)
  }
}
