import ./fixtures { mb, restore_of, small_library, stored }
import ./intake { CatalogRow }
import ./selection

// Each tape and its files, as in "B:ba A:c", in the order that one drive reads them.
fn planned(customers: [(Str, Int, Str)], catalog: [CatalogRow]) -> Text {
  wanted = restore_of(customers, catalog)
  selection.queue(small_library(1), wanted)
    .map(job => {
      names = job.reads.map(item => wanted.files[item.file].name)
      "{wanted.tapes[job.tape]}:{names.join("")}"
    })
    .join(" ")
}

// Files with one letter each, back to back. A capital has 300 MB, and a dot is a gap of 10 MB.
fn row_of(files: Str, tape: Str) -> List<CatalogRow> {
  var rows = List<CatalogRow>(), offset_mb: Size = 0
  for name in files.char_list() {
    size_mb = if name is 'A'..='Z' { 300 } else { 10 }
    row = CatalogRow { ..stored("{name}", tape, offset_mb), size: size_mb * mb }
    if name != '.' { rows.push(row) }
    offset_mb += size_mb
  }

  rows
}

test "a lighter copy isn't read if it adds more drive time than it saves waiting" {
  // On B, u would be read 36 s sooner, and the drive would wind for 88 s more.
  customers = [("ann", 1, "u"), ("bo", 2, "a b c d e f g h i x")]
  catalog = row_of("abcdefghiu", "A") + row_of("x", "B")
  expect planned(customers, catalog + [stored("u", "B", 520)]) == "A:abcdefghiu B:x"
  expect planned(customers, catalog + [stored("u", "B", 200)]) == "B:xu A:abcdefghi"
}

test "an urgent file doesn't wait for a lighter tape just to save drive time" {
  customers = [("ann", 1, "u v"), ("bo", 2, "p q x")]
  catalog = row_of("vpq", "A") + row_of("xu", "B")
  expect planned(customers, catalog + [stored("u", "A", 400)]) == "A:vpqu B:x"
  expect planned(customers, catalog + [stored("u", "A", 900)]) == "B:xu A:vpq"
}

test "the order changes for a second priority that asks for anything, and never for one" {
  // A has the longer pass, and the longer rewind.
  catalog = [stored("a", "A", 500), stored("b", "B", 0)]
  expect planned([("ann", 1, "a b")], catalog) == "A:a B:b"
  expect planned([("ann", 1, "a b"), ("bo", 2, "")], catalog) == "A:a B:b"
  expect planned([("ann", 1, "a b"), ("bo", 2, each("a", "lost"))], catalog) == "B:b A:a"
}

test "each priority in between gets its lighter tape" {
  customers = [("ann", 1, "w"), ("bo", 2, "u"), ("cy", 3, "v"), ("di", 4, "X Y x y")]
  catalog = row_of("w", "E")
    + row_of("Xu", "A")
    + row_of("x..u", "B")
    + row_of("Yv", "C")
    + row_of("y..v", "D")
  expect planned(customers, catalog).starts_with("E:w B:xu D:yv ")
}

test "a file in between isn't moved ahead of a more urgent one" {
  customers = [("ann", 1, "w"), ("bo", 2, "u"), ("cy", 3, "X x")]
  expect planned(customers, row_of("Xuw", "A") + row_of("xuw", "B")) == "B:xw A:Xu"
  expect planned(customers, row_of("Xuw", "A") + row_of("xwu", "B")) == "B:xwu A:X"
}

test "its customer's other files still move, where that delays nobody" {
  customers = [("ann", 1, "w"), ("bo", 2, "u v"), ("cy", 3, "X Y x y")]
  catalog = row_of("Xuw", "A") + row_of("xuw", "B") + row_of("Yv", "C") + row_of("y..v", "D")
  expect planned(customers, catalog) == "B:xw D:yv A:Xu C:Y"
}
