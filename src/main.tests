// Runs the real main on a simulated machine, which starts with the files in example/. The tests
// that use this are in command/, with a file for each subject.
import server/scenarios { CommandResult, read_file, run_command, write_file }

pub const example = embed "../example/"

pub const arguments = "--library library.json --catalog catalog.csv --customers customers.csv --requests requests.csv --out plan"

pub fn with_example(scene: fn()) {
  scenarios.run(main, autostart: false, () => {
    for (name, contents) in example { write_file(name, contents) }
    scene()
  })
}

// The studio wants the files a and b.
pub fn with_catalog(catalog: Str, scene: fn()) {
  with_example(() => {
    write_file("catalog.csv", catalog)
    write_file("requests.csv", "customer,file\nstudio,a\nstudio,b\n")
    scene()
  })
}

pub fn run_tool() -> CommandResult { run_command(arguments) }

pub fn text_of(name: Str) -> Text { read_file(name) else panic("the file exists") }

// Changes the number of drives in the example's library.
pub fn write_drives(drives: Int) {
  library = text_of("library.json").replace(`"drives": 2`, "\"drives\": {drives}")
  write_file("library.json", library)
}

// Plans with the example's timings.
pub fn expect_summary(
  catalog: Str,
  customers: Str,
  requests: Str,
  stdout: Str,
  drives: Int = 1,
  options: Str = "",
) {
  with_example(() => {
    write_drives(drives)
    write_file("catalog.csv", catalog)
    write_file("customers.csv", "customer,priority\n{customers}")
    write_file("requests.csv", "customer,file\n{requests}")
    expect run_command(arguments + options) == CommandResult { stdout }
  })
}
