// Reads the input files.
import cli
import csv
import io
import json
import ./intake { CatalogRow, Conflict, CustomerRow, Intake, RequestRow }
import ./library { Layout, Library }
import ./restore { Restore }

// Nothing longer is read into memory, since it may be a whole catalog in the wrong place or format.
const max_library_bytes = 1 << 20
const max_row_bytes = 1 << 20

// The message names the file, and the place in it.
pub data BadInput { message: Text }

fn bad_input(file: cli.File, problem: Str) -> BadInput {
  BadInput { message: "{file.text()}: {problem}" }
}

fn invalid_line(file: cli.File, line: Int, kind: csv.ErrorKind) -> BadInput {
  bad_input(file, "line {line}: {kind.message()}")
}

fn unreadable(e: io.Error) -> BadInput { BadInput { message: "{e.unquoted()}" } }

pub fn read_library(file: cli.File) -> Library {
  bytes = io.read(file.path(), max_bytes: max_library_bytes) catch e { fail unreadable(e) }
  json.decode_strict<Library>(bytes) catch e { fail bad_input(file, "{e}") }
}

pub fn read_restore(
  layout: Layout,
  customers: cli.File,
  requests: cli.File,
  catalog: cli.File,
  avoided: Set<Text>,
) -> Restore {
  var rows = Intake.new(layout), unseen = copy avoided
  each_row<CustomerRow>(customers, row => rows.add_customer(row))
  each_row<RequestRow>(requests, row => rows.add_request(row))
  each_row<CatalogRow>(catalog, row => {
    unseen.swap_remove(row.tape)
    rows.add_copy(row)
  })

  if not unseen.is_empty() {
    labels = unseen.keys().sorted().map(label => "\"{label}\"").join(" or ")
    fail bad_input(catalog, "no row has the tape {labels}, given to --avoid")
  }

  rows.finish().avoiding(avoided)
}

// Holds only one row in memory at a time.
fn each_row<T: csv.Csv + Owned>(file: cli.File, add: fn(T) fails Conflict) {
  var input = io.reader(file.path()) catch e { fail unreadable(e) }
  header_rules = csv.HeaderRules { duplicate_names: :first }
  var rows = csv.named_line_reader_with(csv.Options { header_rules, max_row_bytes })
  var line_number = 0
  loop {
    line_number += 1
    line = input.read_until('\n', max_row_bytes) catch e {
      if e.reason is :too_large { fail invalid_line(file, line_number, :row_too_long) }
      fail unreadable(e)
    }

    had_header = not rows.names.is_empty()
    outcome = if line is some(bytes) { rows.add_line(concat([bytes, "\n"])) } else { rows.end() }
    if not had_header { refuse_repeated_columns<T>(file, rows.names) }
    match outcome {
      :need_input => {}
      :invalid(kind) => fail invalid_line(file, rows.error_line(), kind)
      :row => {
        row = rows.decode<T>() catch e { fail bad_input(file, e.text()) }
        add(row) catch conflict { fail bad_input(file, "line {rows.line}: {conflict.message}") }
      }
    }

    if line is none { break }
  }

  // An export that failed and left an empty file mustn't pass for an empty list.
  for name in csv.column_names<T>() {
    if not rows.names.has(name) { fail bad_input(file, "the header has no column \"{name}\"") }
  }
}

// Only the columns that aren't used may share a name.
fn refuse_repeated_columns<T: csv.Csv>(file: cli.File, header: [Text]) {
  for name in csv.column_names<T>() {
    if header.count(other => other == name) > 1 {
      fail bad_input(file, "the header has more than one column \"{name}\"")
    }
  }
}
