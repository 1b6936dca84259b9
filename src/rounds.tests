import random
import ./fixtures { drawn_catalog, mb, restore_of, small_library, stored }
import ./intake { CatalogRow, CustomerRow, Intake, RequestRow }
import ./plan
import ./restore { Health }
import ./timing

// The rows of a restore's input. Customer "c3" has the priority at index 3.
data Input { priorities: List<Priority>, requests: List<(Size, Text)>, catalog: List<CatalogRow> }

fn Input.read(self) -> Restore {
  var rows = Intake.new(small_library().tape)
  for id, priority in @priorities {
    rows.add_customer(CustomerRow { customer: "c{id}", priority })
  }

  for (id, file) in @requests { rows.add_request(RequestRow { customer: "c{id}", file }) }
  for row in @catalog { rows.add_copy(row) }
  rows.finish()
}

// The most urgent priority at which the file is requested.
fn Input.priority_of(self, file: Str) -> Int {
  @requests.filter(row => row.1 == file).map(row => @priorities[row.0]).min()
    else panic("it's requested")
}

fn Input.keeping(self, is_kept: fn(Priority, Str) -> Bool) -> Input {
  Input { ..self, requests: @requests.filter(row => is_kept(@priorities[row.0], row.1)) }
}

// The files of `drawn_catalog`, in only a few places on six tapes. So many choices tie, and only
// the order of the rows settles them.
fn tied_catalog(edit rng: random.Rng) -> List<CatalogRow> {
  var catalog = List<CatalogRow>()
  for file in 0..16 {
    for _ in 0..rng.below(4) {
      health: Health = if rng.below(8) == 0 { :damaged } else { :healthy }
      row = stored("f{file}", "T{rng.below(6)}", 100 * rng.below(2), health)
      catalog.push(CatalogRow { ..row, number: catalog.size })
    }
  }

  rng.shuffle(edit catalog)
  catalog
}

// The customers' requests are mixed together.
fn drawn_input(edit rng: random.Rng) -> Input {
  catalog = if rng.below(2) == 0 { drawn_catalog(edit rng) } else { tied_catalog(edit rng) }
  priorities = List.filled_by(6, _ => Priority(1 + rng.below(5)))
  requests = List.filled_by(rng.below(40), _ => (Size(rng.below(6)), "f{rng.below(17)}"))
  Input { priorities, requests, catalog }
}

// Each pass's tape, and the number of each copy that it reads.
fn named(restore: Restore, given: [Pass]) -> List<(Text, List<Int>)> {
  given.map(pass => (restore.tapes[pass.tape], pass.reads.map(item => item.source.number)))
}

fn Input.usual_passes(self, library: Library) -> List<(Text, List<Int>)> {
  wanted = @read()
  named(wanted, plan.make(library, wanted).passes)
}

test "the last round is the usual plan, without any request for an express customer's files" (
  seed: u64,
) {
  var rng = random.new(seed)
  (input, library, express) =
    (drawn_input(edit rng), small_library(1 + rng.below(3)), 1 + rng.below(3))
  wanted = input.read()
  last = queue(library, wanted, express).filter(pass => pass.priority > express)
  rest = input.keeping((_, file) => input.priority_of(file) > express)
  expect named(wanted, last) == rest.usual_passes(library)
}

test "an express round has the passes that its own customers' requests would get alone" (
  seed: u64,
) {
  var rng = random.new(seed)
  (input, library, express) =
    (drawn_input(edit rng), small_library(1 + rng.below(3)), 1 + rng.below(5))
  wanted = input.read()
  given = queue(library, wanted, express)
  expect given.map(pass => pass.priority).is_sorted()
  for round in 1..=express {
    own = input.keeping((priority, file) => priority == round and input.priority_of(file) == round)
    expect named(wanted, given.filter(pass => pass.priority == round)).sorted()
      == own.usual_passes(library).sorted()
  }
}

test "what less urgent customers ask for never changes an express customer's finish" (seed: u64) {
  var rng = random.new(seed)
  (input, library, express) =
    (drawn_input(edit rng), small_library(1 + rng.below(3)), 1 + rng.below(4))
  finishes = plan.make_express(library, input.read(), express).finishes
  for round in 1..=express {
    alone =
      plan.make_express(library, input.keeping((priority, _) => priority <= round).read(), express)
    for id, priority in input.priorities {
      if priority <= round { expect alone.finishes[id] == finishes[id] }
    }
  }
}

test "the largest priority can be express" {
  input = Input {
    priorities: [Int.max_value(), 1],
    requests: [(0, "a"), (1, "b")],
    catalog: [stored("a", "A", 0), stored("b", "A", 10)],
  }

  for express in [Int.max_value() - 1, Int.max_value()] {
    expect named(input.read(), queue(small_library(), input.read(), express))
      == [("A", [10]), ("A", [0])]
  }
}

test "with one drive, no other order of the passes finishes a lone express customer sooner" (
  seed: u64,
) {
  var rng = random.new(seed), input = drawn_input(edit rng)
  input.priorities = List.filled_by(6, id => Priority(1 + id))
  library = small_library(1)
  wanted = input.keeping((priority, _) => priority <= 1 + Int(seed % 3)).read()
  planned = plan.make_express(library, wanted, 1 + rng.below(3))
  finish = planned.finishes[0] else return

  var order = copy planned.passes
  for _ in 0..50 {
    rng.shuffle(edit order)
    expect timing.of(library, wanted, order).finishes[0] is some(other) and finish <= other
  }
}

// The tapes of the passes, in order, with both priorities express.
fn tapes_in_order(drives: Int, customers: [(Str, Int, Str)], catalog: [CatalogRow]) -> Text {
  wanted = restore_of(customers, catalog)
  queue(small_library(drives), wanted, 2).map(pass => wanted.tapes[pass.tape]).join(" ")
}

test "an express round ends with its long rewind, even if nobody is less urgent" {
  catalog = [stored("a", "A", 900), stored("b", "B", 0), stored("c", "C", 0)]
  expect tapes_in_order(1, [("ann", 1, "a b")], catalog) == "B A"
  expect tapes_in_order(1, [("ann", 1, "c"), ("bo", 2, "a b")], catalog) == "C B A"
}

test "a round begins with the cartridge that's in the drive, unless its rewind costs more" {
  customers = [("ann", 1, "u"), ("bo", 2, "a b")]
  catalog = [stored("u", "A", 0), stored("b", "B", 0)]
  expect tapes_in_order(1, customers, catalog + [stored("a", "A", 300)]) == "A A B"
  expect tapes_in_order(1, customers, catalog + [stored("a", "A", 900)]) == "A B A"
}

test "a round begins with the cartridge in the drive, among more tapes than the search can try" {
  files = List.filled_by(400, i => "f{i}")
  catalog = List.filled_by(400, i => stored(files[i], "T{i}", 10 + i)) + [stored("u", "T200", 0)]
  bos = files.join(" ")
  order = tapes_in_order(1, [("ann", 1, "u"), ("bo", 2, bos[..])], catalog)
  expect order.starts_with("T200 T200 ") and order.ends_with(" T399")
}

test "a round's order allows for a customer who's still waiting on an earlier one" {
  // Bo waits a quarter of an hour for u in the other drive, so Cy's longer tape goes first.
  catalog = [
    CatalogRow { ..stored("u", "A", 0), size: 900 * mb },
    stored("b", "B", 0),
    stored("c", "C", 300),
  ]
  expect tapes_in_order(2, [("ann", 1, "u"), ("bo", 2, "u b"), ("cy", 2, "c")], catalog) == "A C B"
}

// README.md gives this as a limit, since a larger P serves the studio.
test "an express customer's unavailable file doesn't give the last round several priorities" {
  customers = [("clinic", 1, "lost"), ("studio", 3, "a b")]
  catalog = [stored("a", "A", 900), stored("b", "B", 0)]
  wanted = restore_of(customers, catalog)
  expect plan.make(small_library(1), wanted).passes.map(pass => wanted.tapes[pass.tape])
    == ["B", "A"]
  expect tapes_in_order(1, customers, catalog) == "A B"
}
