import random
import ./fixtures { drawn_catalog, drawn_files, mb, restore_of, small_library, stored }
import ./intake { CatalogRow, CustomerRow, Intake, RequestRow }
import ./library { Arm, Drive, Layout }
import ./restore { Customer, Health }
import ./robot

test "a small restore, timed by hand" {
  customers = [("ann", 2, "a b lost"), ("bo", 1, "b"), ("cy", 1, "lost")]
  planned =
    make(small_library(), restore_of(customers, [stored("a", "A", 0), stored("b", "B", 50)]))

  // B is fetched in 10 s and loaded in 15, and its file is found in 7 and read in 10. A waits 10 s
  // for the arm, but needs no search.
  expect planned.read_times
    == [[Span { start: 32_000, end: 42_000 }], [Span { start: 35_000, end: 45_000 }]]
  expect planned.finishes == [45_000, 42_000, none]
  expect planned.unavailable == [FileId(2)]
}

type Few = Int where 1 <= it <= 3
type Several = Int where 0 <= it < 8
data Stored { file: Several, tape: Several, offset_mb: u16, health: Health }
data Wanted { priority: Few, files: List<Several> }

fn generated_restore(customers: [Wanted], copies: [Stored]) -> Restore {
  names = List.filled_by(customers.size, i => "customer {i}")
  files = customers.map(customer => customer.files.map(file => "{file}").join(" "))
  var catalog = List<CatalogRow>()
  for number, item in copies {
    row = stored("{item.file}", "T{item.tape}", item.offset_mb, item.health)
    catalog.push(CatalogRow { ..row, number })
  }

  restore_of(
    List.filled_by(customers.size, i => (names[i][..], Int(customers[i].priority), files[i][..])),
    catalog,
  )
}

test "any restore gets a plan, in which a customer finishes exactly with their last read" (
  drives: Few,
  customers: List<Wanted>,
  copies: List<Stored>,
) {
  wanted = generated_restore(customers, copies)
  planned = make(small_library(drives), wanted)
  for id, customer in wanted.customers {
    var ends = List<Millis>()
    for i, pass in planned.passes {
      for k, item in pass.reads {
        if customer.files.has(item.file) { ends.push(planned.read_times[i][k].end) }
      }
    }

    expect planned.finishes[id] == ends.max()
  }
}

test "among eight tapes, no fewer would hold the files" (
  customers: List<Wanted>,
  copies: List<Stored>,
) {
  loaded = make(small_library(), generated_restore(customers, copies)).passes.size
  useful = copies.filter(
    item => item.health == :healthy and customers.any(customer => customer.files.has(item.file))
  )
  for bits in 0..256 {
    if u8(bits).count_ones() != loaded - 1 { continue }
    held = Set.of(useful.filter(item => (bits >> item.tape) & 1 == 1).map(item => item.file))
    expect useful.any(item => not held.has(item.file))
  }
}

// Up to three tapes, on which each of the files is often mirrored. Some have two copies on a tape,
// and the catalog's rows are in no order.
fn mirrored_catalog(edit rng: random.Rng, files: [Text]) -> List<CatalogRow> {
  var catalog = List<CatalogRow>()
  for tape in ["B", "A9", "A10"][..2 + rng.below(2)] {
    var offset_mb = rng.below(3000)
    for file in files + files[..rng.below(3)] {
      health: Health = if rng.below(4) == 0 { :damaged } else { :healthy }
      catalog.push(stored(file, tape, offset_mb, health))
      offset_mb += if rng.below(8) == 0 { 10 + rng.below(2000) } else { 10 }
    }
  }

  rng.shuffle(edit catalog)
  catalog
}

test "with one priority, cutting the catalog down to the plain choice never saves time" (
  seed: u64,
) {
  var rng = random.new(seed), files = List.filled_by(12, i => "f{i}")
  catalog = mirrored_catalog(edit rng, files)
  rng.shuffle(edit files)
  (anns, bos) = (files[..8].join(" "), files[6..].join(" "))
  customers = [("ann", 2, anns[..]), ("bo", 2, bos[..])]
  library = small_library()
  wanted = restore_of(customers, catalog)
  planned = make(library, wanted)

  loaded = planned.passes.map(pass => wanted.tapes[pass.tape])
  var cut = catalog.filter(row => row.health == :healthy and loaded.has(row.tape))
  cut.sort_by(row => (row.file[..], row.tape[..], row.number))
  cut.dedup_by(row => row.file[..])
  plainly = make(library, restore_of(customers, cut))
  expect plainly.unavailable == planned.unavailable
  expect passes.drive_time(library, planned.passes) <= passes.drive_time(library, plainly.passes)
}

// The sets of these tapes that share healthy copies, worked out apart from the planner.
fn sets_among(tapes: [Text], healthy: [CatalogRow]) -> List<List<Text>> {
  var sets: List<List<Text>> = tapes.map(tape => [tape])
  for _, rows in healthy.group_by(row => row.file) {
    joined = sets.filter(set => rows.any(row => set.has(row.tape)))
    sets = sets.filter(set => not joined.has(set)) + [joined.flat_map(set => set)]
  }

  sets
}

fn time_on(library: Library, wanted: Restore, queue: [Pass], set: [Text]) -> Millis {
  passes.drive_time(library, queue.filter(pass => set.has(wanted.tapes[pass.tape])))
}

// With an express round, a less urgent customer wants other files on the same tapes.
test "with one priority, no order of their labels would make two or three mirrors quicker" (
  seed: u64,
  is_express: Bool,
) {
  var rng = random.new(seed), files = List<Text>(), catalog = List<CatalogRow>()
  for shelf in 0..3 {
    names = List.filled_by(12, i => "f{shelf}-{i}")
    rows = mirrored_catalog(edit rng, names)
    catalog += rows.map(row => CatalogRow { ..row, tape: "{row.tape}-{shelf}" })
    files += names
  }

  rng.shuffle(edit files)
  (anns, bos) = (files[..30].join(" "), if is_express { files[25..].join(" ") } else { "" })
  customers = [("ann", 2, anns[..]), ("bo", 3, bos[..])]
  library = small_library()
  wanted = restore_of(customers, catalog)
  planned = if is_express { make_express(library, wanted, 2) } else { make(library, wanted) }
  queue = planned.passes.filter(pass => pass.priority == 2)

  loaded = queue.map(pass => wanted.tapes[pass.tape])
  healthy = catalog.filter(
    row => row.health == :healthy and loaded.has(row.tape) and files[..30].has(row.file)
  )
  for set in sets_among(loaded, healthy).filter(each => each.size > 1) {
    for first in set {
      for last in set.filter(tape => tape != first) {
        var cut = healthy.filter(row => set.has(row.tape))
        cut.sort_by(row => (row.file[..], row.tape != first, row.tape == last, row.number))
        cut.dedup_by(row => row.file[..])
        plainly = make(library, restore_of(customers[..1], cut))
        expect time_on(library, wanted, queue, set) <= passes.drive_time(library, plainly.passes)
      }
    }
  }
}

// Two or three tapes hold f0 to f29 back to back. B has a run of damaged copies at its start, and
// the others each have one in their second half. So B's place among the labels matters most.
fn worn_catalog(edit rng: random.Rng) -> List<CatalogRow> {
  var catalog = List<CatalogRow>()
  (start_mb, size_mb) = (rng.below(2) * rng.below(1000), 200 + rng.below(400))
  for tape in ["A", "B", "C"][..2 + rng.below(2)] {
    (first, count) = if tape == "B" { (0, 1 + rng.below(15)) } else { (15 + rng.below(15), 1) }
    for n in 0..30 {
      health: Health = if first <= n < first + count { :damaged } else { :healthy }
      row = stored("f{n}", tape, start_mb + n * size_mb, health)
      catalog.push(CatalogRow { ..row, size: size_mb * mb })
    }
  }

  catalog
}

test "other orders of labels never add more waiting to the plan than they save in drive time" (
  seed: u64,
) {
  var rng = random.new(seed)
  catalog = worn_catalog(edit rng)
  few = ["f{15 + rng.below(15)}", "f{rng.below(31)}", "f{rng.below(31)} f{rng.below(31)}"]
  everything = List.filled_by(30, n => "f{n}").join(" ")
  customers = [
    ("ann", 1 + rng.below(2), few[0][..]),
    ("bo", 2 + rng.below(3), few[1][..]),
    ("cy", 3 + rng.below(3), few[2][..]),
    ("di", 4, everything[..]),
    ("ed", 1 + rng.below(6), ""),
  ]

  library = small_library(1 + rng.below(3))
  wanted = restore_of(customers, catalog)
  planned = make(library, wanted)
  yardstick = selection.yardstick(library, wanted)
  before = timing.of(library, wanted, yardstick).finishes
  saved = passes.drive_time(library, yardstick) - passes.drive_time(library, planned.passes)
  for priority in 1..max(customers[2].1, 4) {
    var added = 0
    for id, customer in wanted.customers {
      if customer.priority <= priority {
        added += (planned.finishes[id] else 0) - (before[id] else 0)
      }
    }

    expect added <= max(saved, 0)
  }
}

// When the customer's last file is read, if the tapes are loaded in this order.
fn finish_in(library: Library, order: [Pass], customer: Customer) -> Millis? {
  times = order.map(pass => motion.time_pass(library, read_order.extents(pass.reads)))
  var ends = List<Millis>()
  bookings = List.filled_by(order.size, i => timetable.Booking {
    tape: order[i].tape,
    duration: times[i].duration,
  })

  for i, mount in robot.schedule(library, bookings).mounts {
    for k, item in order[i].reads {
      if customer.files.has(item.file) { ends.push(mount.loaded_at + times[i].reads[k].end) }
    }
  }

  ends.max()
}

test "with one drive, no other order of the tapes finishes the most urgent customer sooner" (
  seed: u64,
) {
  var rng = random.new(seed)
  (anns, bos) = (drawn_files(edit rng, 4), drawn_files(edit rng, 1 + rng.below(30)))
  customers = [("ann", 2, anns[..]), ("bo", 3, bos[..]), ("cy", 1 + rng.below(2), "lost")]
  library = small_library(1)
  wanted = restore_of(customers, drawn_catalog(edit rng))
  planned = make(library, wanted)
  finish = planned.finishes[0] else return

  var order = copy planned.passes
  for _ in 0..50 {
    rng.shuffle(edit order)
    expect finish_in(library, order, wanted.customers[0]) is some(other) and finish <= other
  }
}

const digits = ascii_set("0123456789")

test "equals who share no tape are served in order of how long each would take alone" (
  seed: u64,
  drives: Few,
  arm: Arm,
  drive: Drive,
) {
  var rng = random.new(seed), catalog = List<CatalogRow>(), files = List<Text>()
  names = ["ann", "bo", "cy", "di"]
  for name in names {
    tapes = List.filled_by(1 + rng.below(5), i => "{name}{i}")
    for tape in tapes {
      catalog.push(stored(tape, tape, rng.below(2) * rng.below(1000)))
    }

    files.push(tapes.join(" "))
  }

  customers = List.filled_by(names.size, i => (names[i][..], 1, files[i][..]))
  library = Library { ..small_library(drives), arm, drive }
  quickest_first = customers.sorted_by(customer => {
    alone = make(Library { ..library, drives: 1 }, restore_of([customer], catalog))
    alone.mounts[alone.mounts.size - 1].put_back.end
  })

  wanted = restore_of(customers, catalog)
  var served = make(library, wanted).passes.map(pass => wanted.tapes[pass.tape].trim_chars(digits))
  served.dedup()
  expect served == quickest_first.map(customer => customer.0)
}

// A choice of copies as rows of the catalog, worked out apart from the planner.
data Rows { urgent: List<CatalogRow>, others: List<CatalogRow> }

fn rows_of(wanted: Restore, planned: Plan, catalog: [CatalogRow]) -> Rows {
  var rows = Rows { urgent: [], others: [] }
  reads = planned.passes.flat_map(pass => pass.reads)
  first = reads.map(item => wanted.files[item.file].priority).min()
  for item in reads {
    tape = wanted.tapes[item.source.tape]
    row = catalog.first_where(row => row.tape == tape and row.number == item.source.number)
      else panic("the catalog has this copy")
    edit list = if wanted.files[item.file].priority == first { rows.urgent } else { rows.others }
    list.push(row)
  }

  rows
}

// The file's healthy copy on the lightest of these tapes.
fn Rows.lightest(self, catalog: [CatalogRow], file: Str, tapes: [Text]) -> CatalogRow? {
  usable =
    catalog.filter(row => row.file == file and row.health == :healthy and tapes.has(row.tape))
  usable.min_by(row => {
    bytes = @others.filter(other => other.tape == row.tape).sum(other => Int(other.size))
    (bytes, row.tape[..], row.number)
  })
}

fn Rows.light(self, catalog: [CatalogRow]) -> Rows {
  loaded = (@urgent + @others).map(row => row.tape)
  Rows { ..self, urgent: @urgent.filter_map(row => @lightest(catalog, row.file, loaded)) }
}

// One choice for each spare tape.
fn Rows.demotions(self, catalog: [CatalogRow]) -> List<Rows> {
  tapes = Set.of(@urgent.map(row => row.tape)).keys()
  tapes.filter_map(tape => {
    rest = tapes.filter(other => other != tape)
    urgent = @urgent.filter_map(row => {
      if row.tape == tape { @lightest(catalog, row.file, rest) } else { row }
    })

    if urgent.size == @urgent.size { Rows { ..self, urgent } } else { none }
  })
}

// Plans again, with the catalog cut down to the rival's copies.
fn expect_no_gain(library: Library, customers: [(Str, Int, Str)], planned: Plan, rival: Rows) {
  wanted = restore_of(customers, rival.urgent + rival.others)
  other = make(library, wanted)
  expect other.unavailable == planned.unavailable

  var saved = 0
  for id, customer in wanted.customers {
    if customer.priority != planned.passes.first()?.priority { continue }
    saved += (planned.finishes[id] else 0) - (other.finishes[id] else 0)
  }

  added = passes.drive_time(library, other.passes) - passes.drive_time(library, planned.passes)
  expect saved <= max(added, 0)
}

test "cutting the catalog down to the light choice never saves more waiting than it costs" (
  seed: u64,
) {
  var rng = random.new(seed)
  catalog = drawn_catalog(edit rng)
  files = [3, 2, 4, 1 + rng.below(30)].map(count => drawn_files(edit rng, count))
  customers = [
    ("ann", 1 + rng.below(2), if rng.below(4) == 0 { "lost" } else { files[0][..] }),
    ("bo", 2, files[1][..]),
    ("cy", 2 + rng.below(2), files[2][..]),
    ("di", 4, files[3][..]),
  ]

  library = small_library(1 + rng.below(3))
  wanted = restore_of(customers, catalog)
  planned = make(library, wanted)
  expect_no_gain(library, customers, planned, rows_of(wanted, planned, catalog).light(catalog))
}

// Up to six tapes. Each has one of the files b0 to b5, so it has to be loaded, and many of u0 to
// u4. The sizes often tie, and a tape may have two copies of a file.
fn overlapping_catalog(edit rng: random.Rng) -> List<CatalogRow> {
  var catalog = List<CatalogRow>()
  sizes_mb = List.filled_by(5, _ => 1 << rng.below(8))
  for at, tape in ["B", "A9", "A10", "C", "a", "Z"][..3 + rng.below(4)] {
    var files = List<(Text, Int)>(), offset_mb = 0
    files.push(("b{at}", 1 << rng.below(11)))
    for _ in 0..=rng.below(8) {
      file = rng.below(5)
      files.push(("u{file}", sizes_mb[file]))
    }

    rng.shuffle(edit files)
    for (file, size_mb) in files {
      health: Health = if rng.below(12) == 0 { :damaged } else { :healthy }
      catalog.push(CatalogRow { ..stored(file, tape, offset_mb, health), size: size_mb * mb })
      offset_mb += size_mb + if rng.below(8) == 0 { rng.below(2000) } else { 0 }
    }
  }

  rng.shuffle(edit catalog)
  catalog
}

test "demoting a spare tape of the plan or its light choice never saves more than it costs" (
  seed: u64,
) {
  var rng = random.new(seed)
  catalog = overlapping_catalog(edit rng)
  customers = [
    ("ann", 2, "u0 u1 u2"),
    ("bo", 2 + rng.below(2), "u3 u2"),
    ("cy", 2 + rng.below(3), if rng.below(4) == 0 { "u4 b0" } else { "u4" }),
    ("di", 3 + rng.below(2), "b1 b2"),
    ("ed", 4, "b0 b3 b4 b5 u0"),
    ("flo", 1, "lost"),
  ]

  library = small_library(1 + rng.below(3))
  wanted = restore_of(customers, catalog)
  planned = make(library, wanted)
  chosen = rows_of(wanted, planned, catalog)
  lightest = chosen.light(catalog)
  for rival in [lightest] + chosen.demotions(catalog) + lightest.demotions(catalog) {
    expect_no_gain(library, customers, planned, rival)
  }
}

// Offsets and sizes are often near the largest Int.
data Extreme { file: Few, tape: Few, offset: motion.ByteCount, size: motion.ByteCount }

test "no timings or sizes that are accepted overflow" (
  any_library: Library,
  copies: List<Extreme>,
) {
  library = Library { ..any_library, tape: Layout { ..any_library.tape, wraps: Int.max_value() } }
  var rows = Intake.new(library.tape), accepted = Set<Few>()
  for priority in 1..=3 {
    rows.add_customer(CustomerRow { customer: "{priority}", priority })
    rows.add_request(RequestRow { customer: "{priority}", file: "{priority}" })
  }

  for number, Extreme { file, tape, offset, size } in copies {
    row = CatalogRow { file: "{file}", tape: "{tape}", number, offset, size, health: :healthy }
    rows.add_copy(row) catch :past_end_of_tape | :too_many_bytes { continue }
    accepted.add(file)
  }

  wanted = rows.finish()
  for planned in [make(library, wanted), make_express(library, wanted, 2)] {
    expect planned.passes.sum(pass => pass.reads.size) == accepted.size
  }
}
