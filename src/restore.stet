// What has to be restored: the requested files, who wants them and where their copies are.
import ./library { Positive }
import ./motion { Extent }

pub data Restore {
  customers: List<Customer> = [],
  files: List<File> = [],
  tapes: List<Text> = [],  // their labels
}

pub type CustomerId = index of Restore.customers
pub type FileId = index of Restore.files
pub type TapeId = index of Restore.tapes

pub spec fn Restore.has_one_priority(self) -> Bool {
  every a in @files {
    every b in @files { a.priority == b.priority }
  }
}

// 1 is the most urgent.
pub type Priority = Positive

pub data Customer { name: Text, priority: Priority, files: List<FileId> = [] }

pub data File {
  name: Text,
  priority: Priority,  // that of the most urgent customer who wants it
  copies: List<FileCopy> = [],
}

// `number` is the copy's sequence number on its tape.
pub data FileCopy { tape: TapeId, number: Int, extent: Extent, health: Health }

pub type Health = healthy | damaged

pub fn File.healthy_copies(self) -> List<FileCopy> {
  @copies.filter(source => source.health == :healthy)
}

// A file, and the copy that it will be read from.
pub data Read { file: FileId, source: FileCopy }
