// The order in which customers' tapes are loaded.
import server/scenarios { run_command, write_file }
import ../fixtures { mb }
import ../main { arguments, expect_summary, with_catalog, write_drives }
import ./catalogs { back_to_back, busy_studio }

test "a customer's tape time counts the changes of cartridge" with scenarios {
  (size_mb, drive_time, end, first, second) = each(
    (
      11_700,
      "0:01:10",
      "0:04:13",
      "clinic           1     1            0  0:01:06",
      "archive          1     2            0  0:03:37",
    ),
    (
      12_000,
      "0:01:12",
      "0:04:15",
      "archive          1     2            0  0:01:31",
      "clinic           1     1            0  0:03:15",
    ),
  )
  catalog = back_to_back([("T1", "a1:1"), ("T2", "a2:1"), ("U1", "big:{size_mb}")])
  stdout = """
    Reads 3 files from 3 tapes on 1 drive. Unavailable: 0.
    Reading and winding take {drive_time} of drive time, against {drive_time} by number.
    The last cartridge is put back after {end}.

    customer  priority  read  unavailable   finish
    {first}
    {second}

    """
  expect_summary(catalog, "archive,1\nclinic,1\n", "archive,a1\narchive,a2\nclinic,big\n", stdout)
}

test "a customer with one tape doesn't wait behind a hundred changes" with scenarios {
  option = each("", " --express 1")
  var catalog = back_to_back([("U1", "big:100000")]), requests = "customer,file\n"
  for n in 1..=100 {
    catalog.add("a{n},T{n},1,0,{mb},healthy\n")
    requests.add("archive,a{n}\n")
  }

  with_catalog(catalog, () => {
    write_drives(1)
    write_file("customers.csv", "customer,priority\narchive,1\nclinic,1\n")
    write_file("requests.csv", requests + "clinic,big\n")
    rows =
      run_command(arguments + option).stdout.lines().last_items(2).map(line => line.words().list())
    expect rows.map(row => "{row[0]} {row[4]}") == ["clinic 0:06:01", "archive 1:51:49"]
  })
}

test "an urgent customer's busy tape is loaded after their quick one" with scenarios {
  catalog = back_to_back([("A", "u f1 f2 f3"), ("B", "g v")])
  stdout = """
    Reads 6 files from 2 tapes on 1 drive. Unavailable: 0.
    Reading and winding take 0:04:15 of drive time, against 0:04:15 by number.
    The last cartridge is put back after 0:06:17.

    customer  priority  read  unavailable   finish
    clinic           1     2            0  0:01:39
    studio           2     4            0  0:04:09

    """
  expect_summary(catalog, "clinic,1\nstudio,2\n", "{busy_studio}clinic,u\nclinic,v\n", stdout)
}
