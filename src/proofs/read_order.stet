part of read_order

// The indexes are in the order of their numbers, and then in their own.
spec fn is_order_of(numbers: [Int], order: [Int]) -> Bool {
  order.size == numbers.size
    and (every at in order { 0 <= at < numbers.size })
    and every j in 0..order.size {
      every i in 0..j {
        (a, b) = (numbers[order[i]], numbers[order[j]])
        a < b or (a == b and order[i] < order[j])
      }
    }
}

spec fn order_of(numbers: [Int]) -> [Int] {
  claim is_order_of(numbers, result) and is_permutation(result, range_list(0, numbers.size))
  claim if numbers.sorted((a, b) => a < b) {
    every i, at in result { at == i }
  }

  last = numbers.last() else return []
  before = order_of(numbers[..numbers.size - 1])
  place = before.find_where(at => numbers[at] > last) else before.size
  before[..place] + [numbers.size - 1] + before[place..]
}

proof fn is_numbered(reads: [Read], sorted: [Read]) {
  require sorted.sorted((a, b) => a.source.number < b.source.number)
  require keeps_ties(sorted, reads, (a, b) => a.source.number < b.source.number)
  claim sorted == in_number_order(reads) and sorted == in_number_order(sorted)

  order = order_of(reads.map(item => item.source.number))
  prove every j in 0..order.size {
    every i in 0..j { order[i] != order[j] }
  }

  prove every i, at in order {
    0 <= at < reads.size and identical(in_number_order(reads)[i], reads[at])
  }

  keeps_ties_by_indexes(
    in_number_order(reads),
    reads,
    order,
    (a, b) => a.source.number < b.source.number,
  )
  stable_sorts_agree(
    in_number_order(reads),
    sorted,
    reads,
    (a, b) => a.source.number < b.source.number,
  )
}

// Only the numbers and extents of the reads matter, and not the ids of their files or tape.
pub proof fn goes_by_places(library: Library, a: [Read], b: [Read]) {
  require a.size == b.size and every k, item in a {
    item.source.number == b[k].source.number and item.source.extent == b[k].source.extent
  }

  claim is_no_slower_than_by_number(library, a) == is_no_slower_than_by_number(library, b)

  prove a.map(item => item.source.number) == b.map(item => item.source.number)
  prove a.map(item => item.source.extent) == b.map(item => item.source.extent)
  prove in_number_order(a).map(item => item.source.extent)
    == in_number_order(b).map(item => item.source.extent)
}
