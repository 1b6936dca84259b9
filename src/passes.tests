import ./fixtures { restore_of, small_library, stored }
import ./intake { CatalogRow }

fn tapes_in_order(customers: [(Str, Int, Str)], catalog: [CatalogRow]) -> Text {
  wanted = restore_of(customers, catalog)
  var router = Router.new(small_library())
  queue(edit router, wanted, choice.first_choice(small_library(), wanted))
    .map(pass => wanted.tapes[pass.tape])
    .join(" ")
}

// A takes the least time, and D the most.
fn four_tapes() -> List<CatalogRow> {
  [stored("a", "A", 100), stored("b", "B", 200), stored("c", "C", 300), stored("d", "D", 350)]
}

test "an urgent customer's tapes come first, the longest of them leading" {
  expect tapes_in_order([("ann", 2, "a"), ("bo", 1, "b c d")], four_tapes()) == "D C B A"
}

test "among equals, the customer who can be finished soonest comes first" {
  expect tapes_in_order([("ann", 1, "a c d"), ("bo", 1, "b")], four_tapes()) == "B D C A"
}

test "a tape that's loaded for one customer counts as done for the others on it" {
  customers = [("ann", 1, "d"), ("bo", 1, "b c"), ("cy", 1, "c")]
  expect tapes_in_order(customers, four_tapes()) == "C B D"
}

test "a tape with nothing to read isn't loaded" {
  expect tapes_in_order([("ann", 1, "a"), ("bo", 1, "")], [stored("a", "A", 0, :damaged)]) == ""
}
