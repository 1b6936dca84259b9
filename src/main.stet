import cli
import io
import system
import ./inputs
import ./plan
import ./summary

// Plans a restore from tape: which copy of each file to read, on which drive and in what order.
data Options {
  library: cli.File,    // JSON with the number of drives, the timings and the tapes' layout
  catalog: cli.File,    // CSV with file, tape, number, offset, size, health
  customers: cli.File,  // CSV with customer, priority (1 is the most urgent)
  requests: cli.File,   // CSV with customer, file
}

Options is cli.Cli

fn run(options: Options) {
  library = inputs.read_library(options.library)
  restore = inputs.read_restore(library.tape, options.customers, options.requests, options.catalog)
  planned = plan.make(library, restore)
  Console.print(summary.text(library, restore, planned).trim_end())
}

fn report_error(exit_code: u8, message: Str) -> u8 {
  io.report(exit_code, "tape-restore: {system.unquoted_line(message)}")
}

fn main() -> u8 {
  options = cli.read<Options>("tape-restore") catch e { return cli.report(e) }
  run(options) catch failure { return report_error(2, failure.message) }
  0
}
