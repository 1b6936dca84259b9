// What has to be restored: the requested files, who wants them and where their copies are.
import ./library { Positive }
import ./motion { Extent }

pub type Restore {
  pub readonly customers: List<Customer> = [],
  pub readonly files: List<File> = [],
  pub readonly tapes: List<Text> = [],  // their labels
}
  claim are_ranked(@customers, @files)

// Each file has the priority of the most urgent customer who wants it.
pub spec fn are_ranked(customers: [Customer], files: [File]) -> Bool {
  opaque
  (every customer in customers {
    every file in customer.files {
      Int(file) < files.size and files[Int(file)].priority <= customer.priority
    }
  })
    and every id, file in files {
      any customer in customers { customer.priority == file.priority and customer.wants(id) }
    }
}

pub spec fn Customer.wants(self, id: Int) -> Bool {
  any file in @files { Int(file) == id }
}

pub type CustomerId = index of Restore.customers
pub type FileId = index of Restore.files
pub type TapeId = index of Restore.tapes

pub fn Restore.new() -> Restore { Restore {} }

pub fn Restore.add_customer(edit self, name: Str, priority: Priority) -> CustomerId {
  @customers.push(Customer { name, priority })
  CustomerId(@customers.size - 1)
}

// A file is added with its first request. `row` gives the requests' order.
pub fn Restore.add_file(edit self, customer: CustomerId, name: Str, row: Size) -> FileId {
  file = FileId(@files.size)
  @files.push(File { name, priority: @customers[customer].priority, asked_at: row })
  @customers[customer].files.push(file)
  file
}

pub fn Restore.add_request(edit self, customer: CustomerId, file: FileId, row: Size) {
  if @customers[customer].priority < @files[file].priority {
    @files[file].priority = @customers[customer].priority
    @files[file].asked_at = row
  }

  @customers[customer].files.push(file)
}

pub fn Restore.add_tape(edit self, label: Str) -> TapeId {
  @tapes.push(label)
  TapeId(@tapes.size - 1)
}

pub fn Restore.add_copy(edit self, file: FileId, source: FileCopy) {
  @files[file].copies.push(source)
}

spec fn is_avoided(tapes: [Text], labels: Set<Text>, tape: TapeId) -> Bool {
  tapes.get(Int(tape)) is some(label) and labels.has(label)
}

// The copy is on an avoided tape, and one that isn't avoided has a healthy copy of its file.
pub spec fn is_passed_over(tapes: [Text], labels: Set<Text>, file: File, source: FileCopy) -> Bool {
  is_avoided(tapes, labels, source.tape) and any other in file.copies {
    other.health == :healthy and not is_avoided(tapes, labels, other.tape)
  }
}

spec fn File.is_marked(self, tapes: [Text], labels: Set<Text>, listed: File) -> Bool {
  self == File { ..listed, copies: @copies }
    and @copies.size == listed.copies.size
    and every k, source in listed.copies {
      health: Health = if is_passed_over(tapes, labels, listed, source) {
        :damaged
      } else {
        source.health
      }

      @copies[k] == FileCopy { ..source, health }
    }
}

// It's `listed`, but with just the copies that are passed over marked as damaged.
pub spec fn Restore.is_marked(self, labels: Set<Text>, listed: Restore) -> Bool {
  @customers == listed.customers
    and @tapes == listed.tapes
    and @files.size == listed.files.size
    and every id, file in @files { file.is_marked(@tapes, labels, listed.files[id]) }
}

// Marks the copies on the tapes with these labels as damaged, so that the planner passes them over.
// A file with no healthy copy elsewhere keeps its own, since it mustn't be called unavailable.
pub fn Restore.avoiding(take self, labels: Set<Text>) -> Restore {
  claim if labels.is_empty() { identical(result, self) }
  claim result.is_marked(labels, self)

  if labels.is_empty() { return self }
  Restore { ..self, files: @files.map(file => file.avoiding(@tapes, labels)) }
}

fn File.avoiding(self, tapes: [Text], labels: Set<Text>) -> File {
  claim result.is_marked(tapes, labels, self)

  if @healthy_copies().all(source => labels.has(tapes[Int(source.tape)])) { return self }
  copies = @copies.map(source => {
    if labels.has(tapes[Int(source.tape)]) {
      FileCopy { ..source, health: :damaged }
    } else {
      source
    }
  })

  File { ..self, copies }
}

// Neither the labels' order nor a repeat changes what the planner is given.
pub proof fn only_the_labels_matter(restore: Restore, a: [Text], b: [Text]) {
  require (every label in a { b.has(label) }) and every label in b { a.has(label) }
  claim if restore.avoiding(Set.of(a)) returns first {
    if restore.avoiding(Set.of(b)) returns second { identical(first, second) }
  }
}

pub spec fn has_no_repeats<T: Exact + Equal>(items: [T]) -> Bool {
  every j in 0..items.size {
    every i in 0..j { items[i] != items[j] }
  }
}

// They're some of this restore's, and each file has a customer of its own priority among them.
pub spec fn Restore.can_cut_to(self, customers: [Customer], files: [FileId]) -> Bool {
  has_no_repeats(files)
    and (every customer in customers { @customers.has(customer) })
    and every id in files {
      Int(id) < @files.size and any customer in customers {
        customer.priority == @files[id].priority and customer.files.has(id)
      }
    }
}

// `local` is the same copy, but its tape is an index of `tapes`.
pub spec fn is_same_copy(tapes: [TapeId], source: FileCopy, local: FileCopy) -> Bool {
  tapes.get(Int(local.tape)) == source.tape and local == FileCopy { ..source, tape: local.tape }
}

// It has these files of `whole`, with their priorities and all their copies.
pub spec fn Restore.is_cut_from(self, whole: Restore, files: [FileId], tapes: [TapeId]) -> Bool {
  @files.size == files.size and every at, local in @files {
    whole.files.get(Int(files[at])) is some(file)
      and local.priority == file.priority
      and local.copies.size == file.copies.size
      and every k, source in file.copies { is_same_copy(tapes, source, local.copies[k]) }
  }
}

// Only these customers, files and tapes, each in the order given.
pub fn Restore.cut_down(self, customers: [Customer], files: [FileId], tapes: [TapeId]) -> Restore {
  proved require @can_cut_to(customers, files)
  claim result.is_cut_from(self, files, tapes)

  file_ids = Map.of_pairs(List.filled_by(files.size, at => (files[at], FileId(at))))
  tape_ids = Map.of_pairs(List.filled_by(tapes.size, at => (tapes[at], TapeId(at))))
  prove every id, at in file_ids { files.get(Int(at)) == id }
  prove every id, at in tape_ids { tapes.get(Int(at)) == id }
  Restore {
    customers: customers.map(each => Customer {
      ..each,
      files: each.files.filter_map(id => file_ids.get(id)),
    }),
    files: files.map(id => {
      copies = @files[id].copies.map(source => FileCopy { ..source, tape: tape_ids[source.tape] })
      File { ..@files[id], copies }
    }),
    tapes: tapes.map(id => @tapes[id]),
  }
}

// This holds if the most urgent customers want every file, even where others differ from them.
pub fn Restore.files_share_a_priority(self) -> Bool {
  claim result == every a in @files {
    every b in @files { a.priority == b.priority }
  }

  @files.all(file => file.priority == @files[0].priority)
}

// The priorities of the customers who ask for something, even if it's unavailable or a more urgent
// customer wants it too.
pub fn Restore.asked_priorities(self) -> List<Priority> {
  claim every priority: Priority {
    result.has(priority)
      == any customer in @customers { customer.files.size > 0 and customer.priority == priority }
  }

  asking = @customers.filter(customer => not customer.files.is_empty())
  Set.of(asking.map(customer => customer.priority)).keys()
}

// README.md calls this having several priorities. Only the customers who ask for something count.
pub fn Restore.customers_differ_in_priority(self) -> Bool {
  claim result == any a in @customers {
    any b in @customers {
      a.files.size > 0 and b.files.size > 0 and a.priority != b.priority
    }
  }

  asking = @customers.filter(customer => not customer.files.is_empty())
  asking.any(customer => customer.priority != asking[0].priority)
}

// The customer wants a file that has a healthy copy.
pub spec fn Restore.can_serve(self, customer: Customer) -> Bool {
  any id in customer.files {
    @files.get(Int(id)) is some(file) and any source in file.copies { source.health == :healthy }
  }
}

pub fn Restore.count_waiting(self, priority: Priority) -> Int {
  claim result
    == @customers.count(customer => customer.priority == priority and @can_serve(customer))

  @customers.count(customer => {
    customer.priority == priority
      and customer.files.any(file => not @files[file].healthy_copies().is_empty())
  })
}

// 1 is the most urgent.
pub type Priority = Positive

pub data Customer { name: Text, priority: Priority, files: List<FileId> = [] }

// `asked_at` is the row of the first request for it at that priority.
pub data File { name: Text, priority: Priority, asked_at: Size, copies: List<FileCopy> = [] }

// `number` is the copy's sequence number on its tape, and `row` gives the catalog's order.
pub data FileCopy { tape: TapeId, number: Int, extent: Extent, health: Health, row: Size }

pub type Health = healthy | damaged

pub fn File.healthy_copies(self) -> List<FileCopy> {
  @copies.filter(source => source.health == :healthy)
}

// A file, and the copy that it will be read from.
pub data Read { file: FileId, source: FileCopy }
