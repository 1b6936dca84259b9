// Odd input is planned, and bad input is refused.
import server/scenarios { CommandResult, read_file, run_command, write_file }
import ../main { arguments, example, expect_summary, run_tool, text_of, with_catalog, with_example }

fn expect_refused_twice(command: Str, option: Str) {
  stderr = "tape-restore: {option} was given twice (see --help)\n"
  expect run_command(command) == CommandResult { exit_code: 2, stderr }
  expect read_file("plan/arm.csv") is none
}

type Column = id | note | customer | priority | file | tape | health

table Mistake | file: Str       | right: Str    | wrong: Str    | message: Str {
  no_drives   | "library.json"  | `"drives": 2` | `"drives": 0` | `"drives": must be at least 1`
  no_priority | "customers.csv" | "studio,2"    | "studio,0"    | "priority: must be at least 1, on line 3"
  stranger    | "requests.csv"  | "museum"      | "zoo"         | "line 7: this customer isn't in the customers file"
  open_quote  | "requests.csv"  | "maps/1950"   | `"maps`       | "line 9: a quote isn't closed"
  blank_tape  | "catalog.csv"   | "A00004"      | ""            | "tape: can't be blank, on line 11"
  same_number | "catalog.csv"   | ",951,"       | ",950,"       | "line 5: this tape already has a file with this number"
}

test "two columns that aren't used may have one name" with scenarios {
  with_example(() => {
    write_file("requests.csv", "id,customer,id,file\n1,clinic,2,scans/jan.tar\n")
    expect run_tool().stdout.starts_with("Reads 1 file from 1 tape on 1 drive. Unavailable: 0.")
  })
}

test "a second list of requests doesn't replace the first, and nor is --express given twice"
    with scenarios {
  (options, name) =
    each((" --requests more.csv", "--requests"), (" --express 1 --express 1", "--express"))
  with_example(() => {
    write_file("more.csv", "customer,file\nstudio,scans/jan.tar\n")
    expect_refused_twice(arguments + options, name)
  })
}

// The options come from the help, so one that's added later is tried too.
test "no option's value is dropped: all but --avoid are refused if they're given twice"
    with scenarios {
  (second, joiner) = (each("1", "2"), each(" ", "="))
  with_example(() => {
    lines = run_command("--help").stdout.lines().filter(line => line.starts_with("  --"))
    options = lines.filter_map(line => line.words().first()).filter(name => name != "--avoid")
    expect options.size >= 6
    for option in options {
      first = if arguments.contains("{option} ") { "" } else { " {option} 1" }
      expect_refused_twice("{arguments}{first} {option}{joiner}{second}", option)
      expect_refused_twice("{option}{joiner}{second} {arguments}{first}", option)
    }
  })
}

test "added columns change nothing, unless they repeat one that's used, which is refused" (
  added: List<(Column, u8)>,
) with scenarios {
  name = each("customers.csv", "requests.csv", "catalog.csv")
  with_example(() => {
    expected = run_command(arguments.replace("--out plan", "--out usual"))
    var rows = text_of(name).lines().map(line => line.split(',').map(cell => Text(cell)))
    used = rows[0]
    for (column, position) in added {
      place = Int(position) % (rows[0].size + 1)
      for i, edit row in rows {
        row.insert(place, if i == 0 { column.name } else { "7" })
      }
    }

    write_file(name, rows.map(row => row.join(",")).join("\n"))
    if used.first_where(column => rows[0].count(other => other == column) > 1) is some(repeated) {
      stderr = "tape-restore: {name}: the header has more than one column \"{repeated}\"\n"
      expect run_tool() == CommandResult { exit_code: 2, stderr }
    } else {
      expect run_tool() == expected
    }
  })
}

test "a mistake in the input is reported with its place, and saves nothing" with scenarios {
  mistake = each(Mistake.all)
  with_example(() => {
    write_file(mistake.file, text_of(mistake.file).replace(mistake.right, mistake.wrong))
    stderr = "tape-restore: {mistake.file}: {mistake.message}\n"
    expect run_tool() == CommandResult { exit_code: 2, stderr }
    expect read_file("plan/arm.csv") is none
  })
}

test "an empty catalog is refused, and doesn't make every file unavailable" with scenarios {
  with_example(() => {
    write_file("catalog.csv", "")
    stderr = "tape-restore: catalog.csv: the header has no column \"file\"\n"
    expect run_tool() == CommandResult { exit_code: 2, stderr }
  })
}

test "damaged input is planned or refused, and never crashes the tool" (
  which: u8,
  position: u16,
  new_byte: u8?,
) with scenarios {
  (name, contents) = example[Int(which) % example.size]
  var damaged = copy contents
  index = Int(position) % damaged.size
  if new_byte is some(byte) { damaged[index] = byte } else { damaged.truncate(index) }
  with_example(() => {
    write_file(name, damaged)
    expect run_tool().exit_code is 0 | 2
  })
}

test "an invisible character doesn't make a second cartridge" with scenarios {
  label = each("T1\u{200b}", "t\u{ad}1 \u{2060}")
  catalog = """
    file,tape,number,offset,size,health
    a,T1,1,0,1000000000,healthy
    b,{label},2,1000000000,1000000000,healthy

    """
  with_catalog(catalog, () => {
    stderr = "tape-restore: catalog.csv: line 3: this tape's label differs from an earlier one only in case, spaces or encoding\n"
    expect run_tool() == CommandResult { exit_code: 2, stderr }
    expect read_file("plan/arm.csv") is none
  })
}

test "columns may come in any order, and a repeated request counts once" with scenarios {
  catalog = """
    health,size,note,tape,file,offset,number
    healthy,3000000000,,A1,"scan, left",0,1
    healthy,6000000000,checked,B1,reel,5000000000,2
    damaged,6000000000,,A1,reel,3000000000,2

    """
  requests = """
    file,customer
    "scan, left",clinic
    reel,studio
    "scan, left",clinic
    "scan, left",studio

    """
  stdout = """
    Reads 2 files from 2 tapes on 2 drives. Unavailable: 0.
    Reading and winding take 0:01:15 of drive time, against 0:01:15 by number.
    The last cartridge is put back after 0:02:10.

    customer  priority  read  unavailable   finish
    clinic           1     1            0  0:00:37
    studio           2     2            0  0:01:11

    """
  with_catalog(catalog, () => {
    write_file("customers.csv", "priority,team,customer\n1,east,clinic\n2,west,studio\n")
    write_file("requests.csv", requests)
    expect run_tool() == CommandResult { stdout }
  })
}

const at_the_end =
  "file,tape,number,offset,size,health\na,T1,900,5597000000000,3000000000,healthy\n"

test "a copy that ends exactly where its tape does is read" with scenarios {
  stdout = """
    Reads 1 file from 1 tape on 1 drive. Unavailable: 0.
    Reading and winding take 0:00:22 of drive time, against 0:00:22 by number.
    The last cartridge is put back after 0:01:23.

    customer  priority  read  unavailable   finish
    studio           1     1            0  0:00:49

    """
  expect_summary(at_the_end, "studio,1\n", "studio,a\n", stdout)
}

test "a copy that ends a byte past its tape is refused, and saves nothing" with scenarios {
  with_catalog(at_the_end.replace(",3000000000,", ",3000000001,"), () => {
    stderr = "tape-restore: catalog.csv: line 2: this copy runs past the end of the tape\n"
    expect run_tool() == CommandResult { exit_code: 2, stderr }
    expect read_file("plan/arm.csv") is none
  })
}
