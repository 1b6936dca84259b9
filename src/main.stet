import cli
import file_trees
import io
import system
import ./inputs
import ./plan
import ./reports { Report }
import ./restore { Priority }
import ./summary

// Plans a restore from tape: which copy of each file to read, on which drive and in what order.
data Options {
  library: cli.File,    // JSON with the number of drives, the timings and the tapes' layout
  catalog: cli.File,    // CSV with file, tape, number, offset, size, health
  customers: cli.File,  // CSV with customer, priority (1 is the most urgent)
  requests: cli.File,   // CSV with customer, file
  out: cli.File,        // a new or empty folder for the plan
  express: Express?,    // give each priority from 1 to P a round of its own, ahead of the rest
  avoid: List<Text>,    // don't load this cartridge, unless a file can't be read otherwise
}

Options is cli.Cli { express as "--express P", avoid as "--avoid LABEL" }

data Express { up_to: Priority }

Express is Shown {
  fn text(self) -> Text { "{@up_to}" }
}

Express is FromText {
  misfit = "must be a whole number from 1 up"

  fn read(text: Str) -> Express? {
    // No priority is above the largest Int, so any number that's larger means the same.
    is_digits = not text.is_empty() and text.bytes.all(byte => byte.is_digit())
    number = try if is_digits { text.to_int() else Int.max_value() } else { text.to_int() }
    Express { up_to: try Priority.of(number) }
  }
}

data NotSaved { message: Text }

// The folder appears whole or not at all, and never replaces one that has files. Read lists from
// two different plans could put one cartridge in two drives.
fn save(folder: cli.File, files: [Report]) {
  options = system.TreeOptions {
    max_total_bytes: Size.largest(),
    mode: 0o666,
    allow_empty_target: true,
  }

  file_trees.save_tree_with(folder.path(), options, (edit tree) => {
    for file in files { tree.add_file(file.name, add => add(file.contents)) }
  }) catch e {
    fail NotSaved { message: "can't save the plan in {folder.text()}: {e}" }
  }
}

fn run(options: Options) {
  // Nothing fails once the plan is saved. Any other way to print ends the program if it can't.
  claim if save returned _ { succeeds }
  claim never uses Stdout except [io.write_stdout]

  library = inputs.read_library(options.library)
  avoided = Set.of(options.avoid)
  restore =
    inputs.read_restore(library.tape, options.customers, options.requests, options.catalog, avoided)
  usual = plan.make(library, restore)
  if options.express is some(express) {
    planned = plan.make_express(library, restore, express.up_to)
    save(options.out, reports.all(restore, planned, has_passes: true))
    print_summary(summary.text(library, restore, planned, without: usual))
    print_warnings(summary.warnings(restore, planned, avoided))
  } else {
    save(options.out, reports.all(restore, usual, has_passes: false))
    print_summary(summary.text(library, restore, usual, without: none))
    print_warnings(summary.warnings(restore, usual, avoided))
  }
}

// A reader that has stopped, as `head` does, needs no warning.
fn print_summary(text: Str) {
  io.write_stdout(text) catch e {
    if e.reason is not :closed {
      io.print_error("tape-restore: the plan is saved, but its summary couldn't be printed: {e}")
    }
  }
}

fn print_warnings(warnings: [Text]) {
  for warning in warnings { Log.line("tape-restore: {system.unquoted_line(warning)}") }
}

fn report_error(exit_code: u8, message: Str) -> u8 {
  io.report(exit_code, "tape-restore: {system.unquoted_line(message)}")
}

fn main() -> u8 {
  options = cli.read<Options>("tape-restore", reject_repeats: true) catch e { return cli.report(e) }
  run(options) catch failure {
    return match failure {
      inputs.BadInput(e) => report_error(2, e.message)
      NotSaved(e) => report_error(3, e.message)
    }
  }

  0
}
