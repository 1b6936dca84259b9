// Orders the reads of one tape. A search proposes an order, which is only used if it's no slower
// than reading by number.
import parallel
import ./library { Library, Millis }
import ./model
import ./motion { Extent }
import ./ranking
import ./restore { Read }
import ./route

part proofs/read_order

pub fn extents(reads: [Read]) -> List<Extent> { reads.map(item => item.source.extent) }

// The time from a tape's being loaded until it has been read in this order and rewound.
pub fn duration(library: Library, reads: [Read]) -> Millis {
  claim result == model.pass_time(library, reads.map(item => item.source.extent))

  motion.time_pass(library, extents(reads)).duration
}

pub fn by_number(reads: [Read]) -> List<Read> {
  claim is_permutation(result, reads)
  claim every i in 1..result.size { result[i - 1].source.number <= result[i].source.number }
  claim result == in_number_order(reads) and result == in_number_order(result)

  sorted = reads.sorted_by(item => item.source.number)
  proof is_numbered(reads, sorted)
  sorted
}

spec fn in_number_order(reads: [Read]) -> [Read] {
  order_of(reads.map(item => item.source.number)).map(at => reads[at])
}

pub spec fn is_no_slower_than_by_number(library: Library, reads: [Read]) -> Bool {
  opaque
  model.pass_time(library, reads.map(item => item.source.extent))
    <= model.pass_time(library, in_number_order(reads).map(item => item.source.extent))
}

pub fn quickest(library: Library, reads: [Read]) -> List<Read> {
  claim is_permutation(result, reads)
  claim is_no_slower_than_by_number(library, result)

  proposed = ranking.arranged(reads, route.find(library, extents(reads)))
  numbered = by_number(proposed)
  if duration(library, proposed) < duration(library, numbered) { proposed } else { numbered }
}

// Remembers what `quickest` returned, so that timing another choice of copies only searches the
// tapes whose reads have changed.
pub type Router { pub readonly library: Library, known: Map<List<Read>, List<Read>> = Map() }
  claim every reads, order in @known { order == quickest(@library, reads) }
  claim every reads, order in @known {
    is_permutation(order, reads) and is_no_slower_than_by_number(@library, order)
  }

pub fn Router.new(library: Library) -> Router { Router { library } }

pub fn Router.quickest_each(edit self, tapes: [List<Read>]) -> List<List<Read>> {
  claim result == tapes.map(reads => quickest(@library, reads)) and @library == old @library
  claim result.size == tapes.size and every i, order in result {
    is_permutation(order, tapes[i]) and is_no_slower_than_by_number(@library, order)
  }

  orders = @preview(tapes)
  for at, reads in tapes {
    if not @known.has(reads) { @known[reads] = orders[at] }
  }

  orders
}

// The same orders, but it remembers nothing new.
pub fn Router.preview(self, tapes: [List<Read>]) -> List<List<Read>> {
  parallel.map(tapes, reads => @known.get(reads) else quickest(@library, reads))
}

// Reads the urgent files before the others. Returns none if that's slower than reading by number.
pub fn urgent_first(library: Library, urgent: [Read], others: [Read]) -> List<Read>? {
  claim if result is some(reads) {
    is_permutation(reads, urgent + others) and is_no_slower_than_by_number(library, reads)
  }

  first = ranking.arranged(urgent, route.find(library, extents(urgent)))
  head = first.last().map(item => item.source.extent.end()) else 0
  proposed = first + ranking.arranged(others, route.find(library, extents(others), head))
  if duration(library, proposed) > duration(library, by_number(proposed)) { return none }
  proposed
}
