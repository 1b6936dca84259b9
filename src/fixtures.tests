// What the tests of several modules share.
import random
import ./intake { CatalogRow, CustomerRow, Intake, RequestRow }
import ./library { Arm, Drive, Layout, Library, Positive }
import ./restore { Health, Restore }
import ./selection

pub const mb = 1_000_000

// Its numbers are easy to work with by hand. A wrap holds 1,000 MB, and each MB takes a second to
// read or a tenth of a second to wind past.
pub fn small_library(drives: Positive = 2) -> Library {
  Library {
    drives,
    arm: Arm { fetch_seconds: 10, return_seconds: 8 },
    drive: Drive {
      load_seconds: 15,
      unload_seconds: 20,
      read_mb_per_second: 1,
      full_wind_seconds: 100,
      locate_seconds: 2,
      turn_seconds: 3,
      wrap_change_seconds: 1,
    },
    tape: Layout { wraps: 100, wrap_bytes: 1000 * mb },
  }
}

// A copy of 10 MB, whose number is its offset in MB.
pub fn stored(file: Str, tape: Str, offset_mb: Size, health: Health = :healthy) -> CatalogRow {
  CatalogRow { file, tape, number: offset_mb, offset: offset_mb * mb, size: 10 * mb, health }
}

// Files with one letter each, back to back. A capital has 300 MB, and a dot is a gap of 10 MB.
pub fn row_of(files: Str, tape: Str, start_mb: Size = 0) -> List<CatalogRow> {
  var rows = List<CatalogRow>(), offset_mb = start_mb
  for name in files.char_list() {
    size_mb = if name is 'A'..='Z' { 300 } else { 10 }
    row = CatalogRow { ..stored("{name}", tape, offset_mb), size: size_mb * mb }
    if name != '.' { rows.push(row) }
    offset_mb += size_mb
  }

  rows
}

// Each customer has a name, a priority and the files that they want, with spaces between.
pub fn restore_of(customers: [(Str, Int, Str)], catalog: [CatalogRow]) -> Restore {
  var rows = Intake.new(small_library().tape)
  for (customer, priority, files) in customers {
    rows.add_customer(CustomerRow { customer, priority })
    for file in files.words() { rows.add_request(RequestRow { customer, file }) }
  }

  for row in catalog { rows.add_copy(row) }
  rows.finish()
}

// Each tape and its files, as in "B:ba A:c", in the order that they're loaded and read.
pub fn planned(customers: [(Str, Int, Str)], catalog: [CatalogRow], drives: Positive = 1) -> Text {
  wanted = restore_of(customers, catalog)
  selection.of(small_library(drives), wanted).queue
    .map(pass => {
      names = pass.reads.map(item => wanted.files[item.file].name)
      "{wanted.tapes[pass.tape]}:{names.join("")}"
    })
    .join(" ")
}

// Sixteen files of very different sizes on up to four tapes. About half of them have two copies.
pub fn drawn_catalog(edit rng: random.Rng) -> List<CatalogRow> {
  labels = ["B", "A9", "A10", "C"][..2 + rng.below(3)]
  var ends_mb = labels.map(_ => rng.below(2) * rng.below(3000)), catalog = List<CatalogRow>()
  for file in 0..16 {
    size_mb = 1 + (rng.below(800) >> rng.below(8))
    for _ in 0..=rng.below(2) {
      tape = rng.below(labels.size)
      health: Health = if rng.below(12) == 0 { :damaged } else { :healthy }
      row = stored("f{file}", labels[tape], ends_mb[tape], health)
      catalog.push(CatalogRow { ..row, size: size_mb * mb })
      ends_mb[tape] += size_mb + if rng.below(4) == 0 { rng.below(2000) } else { 0 }
    }
  }

  rng.shuffle(edit catalog)
  catalog
}

// Requests for some of the files in `drawn_catalog`, which may repeat.
pub fn drawn_files(edit rng: random.Rng, count: Size) -> Text {
  List.filled_by(count, _ => "f{rng.below(16)}").join(" ")
}
