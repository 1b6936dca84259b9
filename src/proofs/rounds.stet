part of rounds

// It has each of the round's files once, and no others.
spec fn Round.is_right(self, restore: Restore, express: Priority) -> Bool {
  restore.can_cut_to(@customers, @files) and every id, file in restore.files {
    (any each in @files { Int(each) == id }) == (round_of(file.priority, express) == @number)
  }
}

proof fn has_its_own(restore: Restore, express: Priority, ids: [FileId], round: Round) {
  require ids.size == restore.files.size and every at, id in ids { Int(id) == at }
  require is_permutation(
    round.files,
    ids.filter(id => round_of(restore.files[id].priority, express) == round.number),
  )
  require round.customers
    == restore.customers.filter(customer => round_of(customer.priority, express) == round.number)
  claim round.is_right(restore, express)

  prove has_no_repeats(
    ids.filter(id => round_of(restore.files[id].priority, express) == round.number)
  )
}

// The queue is right for the rounds from `first` until just before `end`, and has no others.
spec fn are_rounds(
  library: Library,
  restore: Restore,
  express: Priority,
  queue: [Pass],
  first: Int,
  end: Int,
) -> Bool {
  opaque
  (every id, file in restore.files {
    passes.times_read(queue, id)
      == Int(has_healthy_copy(file) and first <= round_of(file.priority, express) < end)
  })
    and (every pass in queue { first <= round_of(pass.priority, express) < end })
    and keep_the_rules(library, restore, express, queue)
}

proof fn is_one_round(
  library: Library,
  restore: Restore,
  express: Priority,
  round: Round,
  own: [Pass],
) {
  require round.is_right(restore, express)
    and excerpt.is_complete_for(library, restore, round.files, own)
  claim are_rounds(library, restore, express, own, round.number, round.number + 1)

  prove every pass in own {
    every item in pass.reads {
      round_of(restore.files[item.file].priority, express) == round.number
    }
  }
}

// An express round has only one priority, so its passes may come in any order.
proof fn any_order_will_do(
  library: Library,
  restore: Restore,
  express: Priority,
  number: Int,
  own: [Pass],
  order: [Pass],
) {
  require number < express and are_rounds(library, restore, express, own, number, number + 1)
  require is_permutation(order, own)
  claim are_rounds(library, restore, express, order, number, number + 1)
}

proof fn rounds_join(
  library: Library,
  restore: Restore,
  express: Priority,
  given: [Pass],
  end: Int,
  own: [Pass],
  number: Int,
) {
  require are_rounds(library, restore, express, given, 0, end) and 0 <= end <= number
  require are_rounds(library, restore, express, own, number, number + 1)
  require every file in restore.files { not end <= round_of(file.priority, express) < number }
  claim are_rounds(library, restore, express, given + own, 0, number + 1)
  claim every a in given {
    every b in own { a.priority < b.priority }
  }
}

proof fn front_stays(given: [Pass], own: [Pass]) {
  require given.size > 0 and every pass in own { given[0].priority < pass.priority }
  claim last_tape.front(given + own) == last_tape.front(given)
}
