// These tests run the real main on a simulated machine, which starts with the files in example/.
import server/scenarios { CommandResult, read_file, run_command, write_file }

const example = embed "../example/"

const input_options =
  "--library library.json --catalog catalog.csv --customers customers.csv --requests requests.csv"

fn with_example(scene: fn()) {
  scenarios.run(main, autostart: false, () => {
    for (name, contents) in example { write_file(name, contents) }
    scene()
  })
}

fn run_tool() -> CommandResult { run_command(input_options) }

fn text_of(name: Str) -> Text { read_file(name) else panic("the file exists") }

test "the example's summary" with scenarios {
  stdout = """
    Reads 6 files from 3 tapes on 2 drives. Unavailable: 2.
    Reading and winding take 0:07:23 of drive time, against 0:08:08 by number.
    The last cartridge is put back after 0:06:07.

    customer  priority  read  unavailable   finish
    clinic           1     2            0  0:01:04
    museum           2     1            2  0:01:23
    studio           2     3            0  0:04:45

    """
  with_example(() => { expect run_tool() == CommandResult { stdout } })
}

table Mistake | file: Str       | right: Str    | wrong: Str    | message: Str {
  no_drives   | "library.json"  | `"drives": 2` | `"drives": 0` | `"drives": must be at least 1`
  no_priority | "customers.csv" | "studio,2"    | "studio,0"    | "priority: must be at least 1, on line 3"
  stranger    | "requests.csv"  | "museum"      | "zoo"         | "line 7: this customer isn't in the customers file"
  open_quote  | "requests.csv"  | "maps/1950"   | `"maps`       | "line 9: a quote isn't closed"
  blank_tape  | "catalog.csv"   | "A00004"      | ""            | "tape: can't be blank, on line 11"
  same_number | "catalog.csv"   | ",951,"       | ",950,"       | "line 5: this tape already has a file with this number"
}

test "a mistake in the input is reported with its place" with scenarios {
  mistake = each(Mistake.all)
  with_example(() => {
    write_file(mistake.file, text_of(mistake.file).replace(mistake.right, mistake.wrong))
    stderr = "tape-restore: {mistake.file}: {mistake.message}\n"
    expect run_tool() == CommandResult { exit_code: 2, stderr }
  })
}

test "an empty catalog is refused, and doesn't make every file unavailable" with scenarios {
  with_example(() => {
    write_file("catalog.csv", "")
    stderr = "tape-restore: catalog.csv: the header has no column \"file\"\n"
    expect run_tool() == CommandResult { exit_code: 2, stderr }
  })
}

test "damaged input is planned or refused, and never crashes the tool" (
  which: u8,
  position: u16,
  new_byte: u8?,
) with scenarios {
  (name, contents) = example[Int(which) % example.size]
  var damaged = copy contents
  index = Int(position) % damaged.size
  if new_byte is some(byte) { damaged[index] = byte } else { damaged.truncate(index) }
  with_example(() => {
    write_file(name, damaged)
    expect run_tool().exit_code is 0 | 2
  })
}
