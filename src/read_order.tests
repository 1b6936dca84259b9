import ./fixtures { mb, small_library }
import ./restore { FileCopy, FileId, TapeId }

// Files of 10 MB, numbered from 0 in the order given.
fn reads_at(offsets_mb: [Size]) -> List<Read> {
  List.filled_by(offsets_mb.size, number => {
    extent = Extent { offset: offsets_mb[number] * mb, size: 10 * mb }
    Read {
      file: FileId(number),
      source: FileCopy { tape: TapeId(0), number, extent, health: :healthy, row: number },
    }
  })
}

fn numbers(reads: [Read]) -> List<Int> { reads.map(item => item.source.number) }

test "files with distant numbers are read together when they lie close" {
  reads = reads_at([100, 900, 20_110, 20_910])
  order = quickest(small_library(), reads)
  expect numbers(order) == [0, 2, 1, 3]

  // Each is four searches, four reads and the rewind.
  expect duration(small_library(), order) == (12 + 3 + 81 + 3 + 4 * 10 + 95) * 1000
  expect duration(small_library(), reads) == (12 + 81 + 89 + 81 + 4 * 10 + 95) * 1000
}

test "files are read by number when nothing is quicker" {
  expect numbers(quickest(small_library(), reads_at([100, 200, 300]).reversed())) == [0, 1, 2]
  expect quickest(small_library(), []).is_empty()
}
