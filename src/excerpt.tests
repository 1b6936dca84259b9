import ./fixtures { restore_of, small_library, stored }
import ./selection

fn whole() -> Restore {
  catalog = [
    stored("a", "A", 0),
    stored("c", "C", 0, :damaged),
    stored("b", "B", 0),
    stored("c", "A", 50),
  ]
  restore_of([("ann", 1, "a"), ("bo", 2, "b a c")], catalog)
}

fn only_bos() -> Excerpt {
  Excerpt(whole(), whole().customers[1..], [FileId(1), FileId(2)])
}

test "files and tapes are numbered as if nothing else had been requested" {
  cut = only_bos().restore
  expect cut.customers == [Customer { name: "bo", priority: 2, files: [FileId(0), FileId(1)] }]
  expect cut.tapes == ["C", "B", "A"]
  expect cut.files.map(file => file.name) == ["b", "c"]
  expect cut.files[1].copies.map(source => Int(source.tape)) == [0, 2]
}

test "an excerpt's passes read the whole restore's copies" {
  excerpt = only_bos()
  queue = excerpt.in_whole(selection.of(small_library(), excerpt.restore).queue)
  expect queue.map(pass => whole().tapes[pass.tape]) == ["A", "B"]
  expect queue.flat_map(pass => pass.reads) == [
    Read { file: FileId(2), source: whole().files[2].copies[1] },
    Read { file: FileId(1), source: whole().files[1].copies[0] },
  ]
}
