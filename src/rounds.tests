import random
import ./fixtures { drawn_catalog, small_library, stored }
import ./intake { CatalogRow, CustomerRow, Intake, RequestRow }
import ./plan
import ./restore { Health }

// The rows of a restore's input. Customer "c3" has the priority at index 3.
data Input { priorities: List<Priority>, requests: List<(Size, Text)>, catalog: List<CatalogRow> }

fn Input.read(self) -> Restore {
  var rows = Intake.new(small_library().tape)
  for id, priority in @priorities {
    rows.add_customer(CustomerRow { customer: "c{id}", priority })
  }

  for (id, file) in @requests { rows.add_request(RequestRow { customer: "c{id}", file }) }
  for row in @catalog { rows.add_copy(row) }
  rows.finish()
}

// The most urgent priority at which the file is requested.
fn Input.priority_of(self, file: Str) -> Int {
  @requests.filter(row => row.1 == file).map(row => @priorities[row.0]).min()
    else panic("it's requested")
}

fn Input.keeping(self, is_kept: fn(Priority, Str) -> Bool) -> Input {
  Input { ..self, requests: @requests.filter(row => is_kept(@priorities[row.0], row.1)) }
}

// The files of `drawn_catalog`, in only a few places on six tapes. So many choices tie, and only
// the order of the rows settles them.
fn tied_catalog(edit rng: random.Rng) -> List<CatalogRow> {
  var catalog = List<CatalogRow>()
  for file in 0..16 {
    for _ in 0..rng.below(4) {
      health: Health = if rng.below(8) == 0 { :damaged } else { :healthy }
      row = stored("f{file}", "T{rng.below(6)}", 100 * rng.below(2), health)
      catalog.push(CatalogRow { ..row, number: catalog.size })
    }
  }

  rng.shuffle(edit catalog)
  catalog
}

// The customers' requests are mixed together.
fn drawn_input(edit rng: random.Rng) -> Input {
  catalog = if rng.below(2) == 0 { drawn_catalog(edit rng) } else { tied_catalog(edit rng) }
  priorities = List.filled_by(6, _ => Priority(1 + rng.below(5)))
  requests = List.filled_by(rng.below(40), _ => (Size(rng.below(6)), "f{rng.below(17)}"))
  Input { priorities, requests, catalog }
}

// Each pass's tape, and the number of each copy that it reads.
fn named(restore: Restore, passes: [Job]) -> List<(Text, List<Int>)> {
  passes.map(job => (restore.tapes[job.tape], job.reads.map(item => item.source.number)))
}

fn Input.usual_passes(self, library: Library) -> List<(Text, List<Int>)> {
  wanted = @read()
  named(wanted, plan.make(library, wanted).jobs)
}

test "the last round is the usual plan, without any request for an express customer's files" (
  seed: u64,
) {
  var rng = random.new(seed)
  (input, library, express) =
    (drawn_input(edit rng), small_library(1 + rng.below(3)), 1 + rng.below(3))
  wanted = input.read()
  last = queue(library, wanted, express).filter(job => job.priority > express)
  rest = input.keeping((_, file) => input.priority_of(file) > express)
  expect named(wanted, last) == rest.usual_passes(library)
}

test "an express round has the passes that its own customers' requests would get alone" (
  seed: u64,
) {
  var rng = random.new(seed)
  (input, library, express) =
    (drawn_input(edit rng), small_library(1 + rng.below(3)), 1 + rng.below(5))
  wanted = input.read()
  passes = queue(library, wanted, express)
  expect passes.map(job => job.priority).is_sorted()
  for round in 1..=express {
    own = input.keeping((priority, file) => priority == round and input.priority_of(file) == round)
    expect named(wanted, passes.filter(job => job.priority == round)).sorted()
      == own.usual_passes(library).sorted()
  }
}

test "what less urgent customers ask for never changes an express customer's finish" (seed: u64) {
  var rng = random.new(seed)
  (input, library, express) =
    (drawn_input(edit rng), small_library(1 + rng.below(3)), 1 + rng.below(4))
  finishes = plan.make_express(library, input.read(), express).finishes
  for round in 1..=express {
    alone =
      plan.make_express(library, input.keeping((priority, _) => priority <= round).read(), express)
    for id, priority in input.priorities {
      if priority <= round { expect alone.finishes[id] == finishes[id] }
    }
  }
}

test "the largest priority can be express" {
  input = Input {
    priorities: [Int.max_value(), 1],
    requests: [(0, "a"), (1, "b")],
    catalog: [stored("a", "A", 0), stored("b", "A", 10)],
  }

  for express in [Int.max_value() - 1, Int.max_value()] {
    expect named(input.read(), queue(small_library(), input.read(), express))
      == [("A", [10]), ("A", [0])]
  }
}
