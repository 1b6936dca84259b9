import ./choice
import ./fixtures { restore_of, small_library, stored }
import ./intake { CatalogRow }

// Each tape's files in order. Those in `urgent` have priority 1, and those in `others` have 2.
fn orders(drives: Int, urgent: Str, others: Str, catalog: [CatalogRow]) -> Text {
  library = small_library(drives)
  wanted = restore_of([("ann", 1, urgent), ("bo", 2, others)], catalog)
  var router = read_order.Router.new(library)
  queue = passes.queue(edit router, wanted, choice.first_choice(library, wanted))
  hurried(library, wanted, queue, queue.map(pass => hurried_pass(library, wanted, pass)))
    .map(pass => pass.reads.map(item => wanted.files[item.file].name).join(""))
    .join(" ")
}

// The quickest orders are abcd and wxyz. By number, each tape would wind out twice.
fn two_tapes() -> List<CatalogRow> {
  [
    stored("a", "A", 2100),
    stored("b", "A", 2300),
    stored("c", "A", 4500),
    stored("d", "A", 900),
    stored("w", "B", 2100),
    stored("x", "B", 2300),
    stored("y", "B", 4500),
    stored("z", "B", 890),
  ]
}

test "an urgent file goes ahead of the others on its tape" {
  expect orders(1, "a b c d", "", two_tapes()) == "abcd"
  expect orders(1, "c", "a b d", two_tapes()).starts_with("c")
}

test "an urgent file doesn't go ahead if its tape would then be slower than by number" {
  expect orders(1, "b", "a", [stored("a", "A", 100), stored("b", "A", 500)]) == "ab"
}

test "a tape isn't slowed down while another urgent one waits for its drive" {
  expect orders(1, "c y", "a b d w x z", two_tapes()).starts_with("wxyz c")
}

test "the last tapes of two drives are both hurried" {
  expect orders(2, "c y", "a b d w x z", two_tapes()).words().map(tape => tape[..1]) == ["c", "y"]
}

test "a tape isn't hurried if its customer would wait for another drive anyway" {
  expect orders(2, "b z", "a c d w x y", two_tapes()).ends_with(" abcd")
}

test "the tape whose urgent file takes longer to reach is fetched first" {
  expect orders(2, "b y", "a c d w x z", two_tapes()) == "yzxw bcda"
}

test "the tape that can be hurried goes last, though its urgent file usually ends it" {
  catalog = two_tapes()[..4] + [stored("v", "C", 0), stored("w", "C", 10), stored("x", "C", 20)]
  expect orders(1, "d v", "a b c w x", catalog).starts_with("vwx d")
}
