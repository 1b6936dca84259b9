import ./fixtures { restore_of, small_library, stored }
import ./intake { CatalogRow }

// Each chosen copy, as file:tape:number.
fn chosen(customers: [(Str, Int, Str)], catalog: [CatalogRow]) -> Text {
  wanted = restore_of(customers, catalog)
  first_choice(small_library(), wanted)
    .map(
      item => "{wanted.files[item.file].name}:{wanted.tapes[item.source.tape]}:{item.source.number}"
    )
    .join(" ")
}

test "a far copy on a tape that's needed anyway beats a near one on another tape" {
  catalog = [stored("a", "T1", 0), stored("a", "T2", 900), stored("b", "T2", 0)]
  expect chosen([("ann", 1, "a b")], catalog) == "a:T2:900 b:T2:0"
}

test "a damaged copy is never read, even to save a cartridge change" {
  catalog = [
    stored("a", "T1", 0),
    stored("b", "T1", 10, :damaged),
    stored("b", "T2", 10),
    stored("c", "T1", 20, :damaged),
  ]
  expect chosen([("ann", 1, "a b c unknown")], catalog) == "a:T1:0 b:T2:10"
}

test "of two tapes with the same files, the one with less winding is read" {
  var catalog = [
    stored("a", "T1", 800),
    stored("b", "T1", 900),
    stored("a", "T2", 2000),
    stored("b", "T2", 3950),
  ]
  if each(false, true) { catalog.reverse() }
  expect chosen([("ann", 1, "a b")], catalog) == "a:T2:2000 b:T2:3950"
}

test "between two loaded tapes, the copy that's on the way is read" {
  catalog = [
    stored("a", "T1", 500),
    stored("a", "T2", 600),
    stored("b", "T1", 0),
    stored("c", "T2", 900),
  ]
  expect chosen([("ann", 1, "a b c")], catalog) == "a:T2:600 b:T1:0 c:T2:900"
}

test "an urgent customer doesn't wait for another tape just to save winding" {
  catalog = [
    stored("a", "T1", 500),
    stored("a", "T2", 600),
    stored("b", "T1", 0),
    stored("c", "T2", 900),
  ]
  expect chosen([("ann", 1, "a b"), ("bo", 2, "c")], catalog) == "a:T1:500 b:T1:0 c:T2:900"
}

test "of two copies on one tape, the physically nearer is read" {
  expect chosen([("ann", 1, "a")], [stored("a", "T1", 900), stored("a", "T1", 8010)]) == "a:T1:8010"
}
