import ./restore { File }

// Ann, at priority 2, has asked for the file a. A tape holds 400 bytes.
fn started(wrap_bytes: Int = 100) -> Intake {
  var intake = Intake.new(Layout { wraps: 4, wrap_bytes })
  intake.add_customer(CustomerRow { customer: "ann", priority: 2 })
  intake.add_customer(CustomerRow { customer: "bo", priority: 1 })
  intake.add_request(RequestRow { customer: "ann", file: "a" })
  intake
}

fn copy_of_a() -> CatalogRow {
  CatalogRow { file: "a", tape: "T1", number: 7, offset: 10, size: 5, health: :healthy }
}

test "a file that's requested several times is one file, at the most urgent priority" {
  var intake = started()
  for customer in ["bo", "ann"] { intake.add_request(RequestRow { customer, file: "a" }) }
  result = intake.finish()
  expect result.files == [File { name: "a", priority: 1, asked_at: 1 }]
  expect result.customers.all(customer => customer.files == [FileId(0)])
}

test "only the copies of requested files are kept" {
  var intake = started()
  intake.add_copy(CatalogRow { ..copy_of_a(), file: "other", tape: "T0" })
  intake.add_copy(CatalogRow { ..copy_of_a(), tape: "T2", health: :damaged })
  intake.add_copy(copy_of_a())
  result = intake.finish()
  expect result.tapes == ["T2", "T1"] and result.files[0].copies.size == 2
  expect result.files[0].healthy_copies() == [
    FileCopy {
      tape: TapeId(1),
      number: 7,
      extent: Extent { offset: 10, size: 5 },
      health: :healthy,
      row: 2,
    },
  ]
}

test "a customer is listed exactly once" {
  var intake = started()
  expect intake.add_customer(CustomerRow { customer: "bo", priority: 3 }) fails :repeated_customer
  expect intake.add_request(RequestRow { customer: "cy", file: "a" }) fails :unknown_customer
}

test "a copy may end at the end of its tape, but not after" {
  var intake = started()
  expect intake.add_copy(CatalogRow {
    ..copy_of_a(),
    size: each(391, Int.max_value()),
  }) fails :past_end_of_tape

  intake.add_copy(CatalogRow { ..copy_of_a(), size: 390 })
}

test "a copy can't be both healthy and damaged, nor a tape have two spellings" {
  var intake = started()
  intake.add_copy(copy_of_a())
  expect intake.add_copy(CatalogRow { ..copy_of_a(), health: :damaged }) fails :repeated_number
  expect intake.add_copy(CatalogRow {
    ..copy_of_a(),
    tape: each("t1", "T1 "),
  }) fails :respelled_tape
}

test "a label's case and spaces needn't be ASCII to make a second spelling" {
  var intake = started()
  intake.add_copy(CatalogRow { ..copy_of_a(), tape: "É1" })
  intake.add_copy(CatalogRow { ..copy_of_a(), tape: "E1" })
  respelled = each("é1", "E\u{301}1", "E1\u{a0}", "\u{3000}E1")
  row = CatalogRow { ..copy_of_a(), tape: respelled, number: 8 }
  expect intake.add_copy(row) fails :respelled_tape
}

test "sizes whose sum overflows are refused" {
  var intake = started(wrap_bytes: 1 << 62)
  intake.add_copy(CatalogRow { ..copy_of_a(), size: 1 << 62 })
  expect intake.add_copy(CatalogRow {
    ..copy_of_a(),
    tape: "T2",
    size: 1 << 62,
  }) fails :too_many_bytes
}

type Few = Int where 1 <= it <= 4

test "each customer has just the files that their rows ask for, once each" (
  requests: List<(Few, Few)>,
) {
  var intake = Intake.new(Layout { wraps: 1, wrap_bytes: 1 })
  for priority in 1..=4 {
    intake.add_customer(CustomerRow { customer: "{priority}", priority })
  }

  for (customer, file) in requests {
    intake.add_request(RequestRow { customer: "{customer}", file: "{file}" })
  }

  result = intake.finish()
  expect result.files.size == Set.of(requests.map(row => row.1)).size
  for customer in result.customers {
    asked = requests.filter(row => row.0 == customer.priority).map(row => "{row.1}")
    expect customer.files.map(file => result.files[file].name) == Set.of(asked).keys()
  }
}
