part of cost

// The waiting that's added for this priority, among the first `count` customers.
spec fn added_among(
  restore: Restore,
  before: [Millis?],
  after: [Millis?],
  priority: Int,
  count: Int,
) -> Int {
  if not 0 < count <= min(restore.customers.size, min(before.size, after.size)) { return 0 }
  id = count - 1
  own = if restore.customers[id].priority == priority {
    (after[id] else 0) - (before[id] else 0)
  } else {
    0
  }

  added_among(restore, before, after, priority, id) + own
}

// Where no customer's priority is between two others, the waiting only grows at the second.
proof fn grows_at_customers(
  restore: Restore,
  before: [Millis?],
  after: [Millis?],
  low: Int,
  high: Int,
) {
  require before.size == restore.customers.size and after.size == restore.customers.size
  require low < high and every customer in restore.customers { not low < customer.priority < high }
  claim every priority in low..high {
    growth(restore, before, after, priority) == growth(restore, before, after, low)
  }

  claim growth(restore, before, after, high)
    == growth(restore, before, after, low) + added_among(restore, before, after, high, after.size)

  is_a_difference(restore, before, after, high, after.size)
}

proof fn is_a_difference(
  restore: Restore,
  before: [Millis?],
  after: [Millis?],
  priority: Int,
  count: Int,
) {
  require before.size == restore.customers.size and after.size == restore.customers.size
  require 0 <= count <= after.size
  claim added_among(restore, before, after, priority, count) == range_list(0, count).sum(id => {
    if restore.customers[id].priority == priority {
      (after[id] else 0) - (before[id] else 0)
    } else {
      0
    }
  })

  if count > 0 { is_a_difference(restore, before, after, priority, count - 1) }
}
