// What has to be restored: the requested files, who wants them and where their copies are.
import ./library { Positive }
import ./motion { Extent }

pub data Restore {
  customers: List<Customer> = [],
  files: List<File> = [],
  tapes: List<Text> = [],  // their labels
}

pub type CustomerId = index of Restore.customers
pub type FileId = index of Restore.files
pub type TapeId = index of Restore.tapes

// This goes by the files, so it also holds if the most urgent customers want them all.
pub fn Restore.has_one_priority(self) -> Bool {
  claim result == every a in @files {
    every b in @files { a.priority == b.priority }
  }

  @files.all(file => file.priority == @files[0].priority)
}

// The priorities of the customers who ask for something, even if it's unavailable or a more urgent
// customer wants it too.
pub fn Restore.asked_priorities(self) -> List<Priority> {
  asking = @customers.filter(customer => not customer.files.is_empty())
  Set.of(asking.map(customer => customer.priority)).keys()
}

pub fn Restore.has_several_priorities(self) -> Bool { @asked_priorities().size > 1 }

// How many customers of this priority have a file that can be read.
pub fn Restore.count_waiting(self, priority: Priority) -> Int {
  @customers.count(customer => {
    customer.priority == priority
      and customer.files.any(file => not @files[file].healthy_copies().is_empty())
  })
}

// 1 is the most urgent.
pub type Priority = Positive

pub data Customer { name: Text, priority: Priority, files: List<FileId> = [] }

pub data File {
  name: Text,
  priority: Priority,  // that of the most urgent customer who wants it
  copies: List<FileCopy> = [],
}

// `number` is the copy's sequence number on its tape.
pub data FileCopy { tape: TapeId, number: Int, extent: Extent, health: Health }

pub type Health = healthy | damaged

pub fn File.healthy_copies(self) -> List<FileCopy> {
  @copies.filter(source => source.health == :healthy)
}

// A file, and the copy that it will be read from.
pub data Read { file: FileId, source: FileCopy }
