import random
import ./restore { File }

// Ann, at priority 2, has asked for the file a. A tape holds 400 bytes.
fn started(wrap_bytes: Int = 100) -> Intake {
  var intake = Intake.new(Layout { wraps: 4, wrap_bytes })
  intake.add_customer(CustomerRow { customer: "ann", priority: 2 })
  intake.add_customer(CustomerRow { customer: "bo", priority: 1 })
  intake.add_request(RequestRow { customer: "ann", file: "a" })
  intake
}

fn copy_of_a() -> CatalogRow {
  CatalogRow { file: "a", tape: "T1", number: 7, offset: 10, size: 5, health: :healthy }
}

test "a file that's requested several times is one file, at the most urgent priority" {
  var intake = started()
  for customer in ["bo", "ann"] { intake.add_request(RequestRow { customer, file: "a" }) }
  result = intake.finish()
  expect result.files == [File { name: "a", priority: 1, asked_at: 1 }]
  expect result.customers.all(customer => customer.files == [FileId(0)])
}

test "only the copies of requested files are kept" {
  var intake = started()
  intake.add_copy(CatalogRow { ..copy_of_a(), file: "other", tape: "T0" })
  intake.add_copy(CatalogRow { ..copy_of_a(), tape: "T2", health: :damaged })
  intake.add_copy(copy_of_a())
  result = intake.finish()
  expect result.tapes == ["T2", "T1"] and result.files[0].copies.size == 2
  expect result.files[0].healthy_copies() == [
    FileCopy {
      tape: TapeId(1),
      number: 7,
      extent: Extent { offset: 10, size: 5 },
      health: :healthy,
      row: 2,
    },
  ]
}

test "a customer is listed exactly once" {
  var intake = started()
  expect intake.add_customer(CustomerRow { customer: "bo", priority: 3 }) fails :repeated_customer
  expect intake.add_request(RequestRow { customer: "cy", file: "a" }) fails :unknown_customer
}

test "a copy may end at the end of its tape, but not after" {
  var intake = started()
  expect intake.add_copy(CatalogRow {
    ..copy_of_a(),
    size: each(391, Int.max_value()),
  }) fails :past_end_of_tape

  intake.add_copy(CatalogRow { ..copy_of_a(), size: 390 })
}

test "a copy can't be both healthy and damaged, nor a tape have two spellings" {
  var intake = started()
  intake.add_copy(copy_of_a())
  expect intake.add_copy(CatalogRow { ..copy_of_a(), health: :damaged }) fails :repeated_number
  expect intake.add_copy(CatalogRow {
    ..copy_of_a(),
    tape: each("t1", "T1 "),
  }) fails :respelled_tape
}

test "a label's case and spaces needn't be ASCII to make a second spelling" {
  var intake = started()
  intake.add_copy(CatalogRow { ..copy_of_a(), tape: "É1" })
  intake.add_copy(CatalogRow { ..copy_of_a(), tape: "E1" })
  respelled = each("é1", "E\u{301}1", "E1\u{a0}", "\u{3000}E1")
  row = CatalogRow { ..copy_of_a(), tape: respelled, number: 8 }
  expect intake.add_copy(row) fails :respelled_tape
}

// Unicode's Default_Ignorable_Code_Point, as the first and last of each range.
const ignorable: List<(Int, Int)> = [
  (0xad, 0xad),
  (0x34f, 0x34f),
  (0x61c, 0x61c),
  (0x115f, 0x1160),
  (0x17b4, 0x17b5),
  (0x180b, 0x180f),
  (0x200b, 0x200f),
  (0x202a, 0x202e),
  (0x2060, 0x206f),
  (0x3164, 0x3164),
  (0xfe00, 0xfe0f),
  (0xfeff, 0xfeff),
  (0xffa0, 0xffa0),
  (0xfff0, 0xfff8),
  (0x1bca0, 0x1bca3),
  (0x1d173, 0x1d17a),
  (0xe0000, 0xe0fff),
]

// Ways to write the same thing. No two of the lists look alike.
const glyphs: List<List<Text>> = [["É", "é", "E\u{301}"], ["E", "e"], ["1"], ["- -"], ["--"]]

// Spaces may surround the label, and invisible characters may stand anywhere.
fn drawn_spelling(edit rng: random.Rng, look: [Int]) -> Text {
  var visible = " ".repeat(rng.below(2)), label = ""
  for glyph in look { visible.add(glyphs[glyph][rng.below(glyphs[glyph].size)]) }
  visible.add("\u{a0}".repeat(rng.below(2)))

  var chars = visible.char_list()
  for _ in 0..rng.below(4) {
    (first, last) = ignorable[rng.below(ignorable.size)]
    invisible = Char.of(u32(first + rng.below(last - first + 1))) else panic("it's no surrogate")
    chars.insert(rng.below(chars.size + 1), invisible)
  }

  for char in chars { label.push_char(char) }
  label
}

test "labels that look alike are never two tapes, and all others are kept exactly" (seed: u64) {
  var rng = random.new(seed), intake = started(), spelling_of = Map<List<Int>, Text>()
  for number in 0..40 {
    look = List.filled_by(1 + rng.below(2), _ => Int(rng.below(glyphs.size)))
    row = CatalogRow { ..copy_of_a(), tape: drawn_spelling(edit rng, look), number }
    if spelling_of.get_or_insert(look, row.tape) == row.tape {
      intake.add_copy(row)
    } else {
      expect intake.add_copy(row) fails :respelled_tape
    }
  }

  expect intake.finish().tapes == spelling_of.values()
}

test "sizes whose sum overflows are refused" {
  var intake = started(wrap_bytes: 1 << 62)
  intake.add_copy(CatalogRow { ..copy_of_a(), size: 1 << 62 })
  expect intake.add_copy(CatalogRow {
    ..copy_of_a(),
    tape: "T2",
    size: 1 << 62,
  }) fails :too_many_bytes
}

type Few = Int where 1 <= it <= 4

test "each customer has just the files that their rows ask for, once each" (
  requests: List<(Few, Few)>,
) {
  var intake = Intake.new(Layout { wraps: 1, wrap_bytes: 1 })
  for priority in 1..=4 {
    intake.add_customer(CustomerRow { customer: "{priority}", priority })
  }

  for (customer, file) in requests {
    intake.add_request(RequestRow { customer: "{customer}", file: "{file}" })
  }

  result = intake.finish()
  expect result.files.size == Set.of(requests.map(row => row.1)).size
  for customer in result.customers {
    asked = requests.filter(row => row.0 == customer.priority).map(row => "{row.1}")
    expect customer.files.map(file => result.files[file].name) == Set.of(asked).keys()
  }
}
