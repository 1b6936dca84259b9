// With several priorities, another order of labels has to pay for the waiting that it adds.
import server/scenarios { run_command, write_file }
import ../main { arguments, expect_summary, with_catalog, write_drives }
import ./catalogs { studio_wants, worn_tapes }

// A1 and B1 each hold f1 to f400. The first 160 are damaged on B1, and just one on A1.
fn worn_pair(damaged_on_a: Int) -> List<(Text, Int, Text)> {
  a = List.filled_by(400, i => "{if i + 1 == damaged_on_a { "-" } else { "" }}f{i + 1}:5000")
  b = List.filled_by(400, i => "{if i < 160 { "-" } else { "" }}f{i + 1}:5000")
  [("A1", 0, a.join(" ")), ("B1", 0, b.join(" "))]
}

const three_worn_tapes: List<(Text, Int, Text)> = [
  ("A1", 10_000, "f3:6000 f1:600 -f6:15000 f2:3000 f4:15000 f5:3000"),
  ("B1", 0, "f1:600 f2:3000 f3:6000 f4:15000 f6:15000"),
  ("C1", 30_000, "f1:600 f6:15000 -f5:3000"),
]

test "an urgent file doesn't wait 45 minutes for another order of labels" with scenarios {
  (damaged, wanted, finish, drive_time) =
    each((300, 301, "0:00:47", "1:51:21"), (200, 400, "0:01:00", "1:52:04"))
  (drives, is_avoiding) = (each(1, 2), each(false, true))
  var tapes = worn_pair(damaged)
  if is_avoiding { tapes.push(("C1", 0, tapes[0].2.replace("-", ""))) }
  everything = studio_wants(List.filled_by(400, i => "{i + 1}").join(" "))
  with_catalog(worn_tapes(tapes), () => {
    write_drives(drives)
    write_file("customers.csv", "customer,priority\nclinic,1\nstudio,2\n")
    write_file("requests.csv", "customer,file\nclinic,f{wanted}\n{everything}")
    run = run_command(arguments + if is_avoiding { " --avoid C1" } else { "" })
    lines = run.stdout.lines()
    expect lines[1].starts_with("Reading and winding take {drive_time} of drive time")
    expect lines[5].words().list() == ["clinic", "1", "1", "0", finish]
  })
}

test "another order of labels adds no waiting if it ends up saving no drive time" with scenarios {
  catalog = worn_tapes(three_worn_tapes)
  stdout = """
    Reads 6 files from 2 tapes on 1 drive. Unavailable: 0.
    Reading and winding take 0:07:02 of drive time, against 0:07:02 by number.
    The last cartridge is put back after 0:09:04.

    customer  priority  read  unavailable   finish
    clinic           1     1            0  0:00:29
    museum           2     3            0  0:02:21
    studio           3     2            0  0:06:55

    """
  requests = "clinic,f1\nmuseum,f2\nmuseum,f3\nmuseum,f6\nstudio,f4\nstudio,f5\n"
  expect_summary(catalog, "clinic,1\nmuseum,2\nstudio,3\n", requests, stdout)
}

test "in the last express round, another order of labels adds no waiting if it saves no drive time"
    with scenarios {
  catalog = worn_tapes(three_worn_tapes + [("D1", 0, "x:600")])
  stdout = """
    Reads 7 files from 3 tapes on 1 drive. Unavailable: 0.
    Reading and winding take 0:07:08 of drive time, against 0:07:08 by number.
    The last cartridge is put back after 0:10:11.
    Express makes 3 passes in 3 loads. Without it, the last cartridge is put back after 0:10:11.

    customer  priority  read  unavailable   finish  without
    lab              1     1            0  0:00:29  0:00:29
    clinic           2     1            0  0:01:36  0:01:36
    museum           3     3            0  0:03:28  0:03:28
    studio           4     2            0  0:08:02  0:08:02

    """
  requests = "lab,x\nclinic,f1\nmuseum,f2\nmuseum,f3\nmuseum,f6\nstudio,f4\nstudio,f5\n"
  expect_summary(
    catalog,
    "lab,1\nclinic,2\nmuseum,3\nstudio,4\n",
    requests,
    stdout,
    1,
    " --express 1",
  )
}

test "another order of labels doesn't add 36 s of waiting to save 8 s of drive time"
    with scenarios {
  catalog = worn_tapes([
    ("A1", 30_000, "f3:24000 -f2:3000 f5:24000 f1:6000 f4:6000"),
    ("B1", 30_000, "f1:6000 -f2:3000 f3:24000 f4:6000 f5:24000"),
    ("C1", 0, "f4:6000 f1:6000 f5:24000 f2:3000"),
  ])

  stdout = """
    Reads 5 files from 2 tapes on 1 drive. Unavailable: 0.
    Reading and winding take 0:07:33 of drive time, against 0:07:33 by number.
    The last cartridge is put back after 0:09:35.

    customer  priority  read  unavailable   finish
    clinic           1     3            0  0:06:45
    studio           2     2            0  0:08:47

    """
  requests = "clinic,f1\nclinic,f2\nclinic,f3\nstudio,f4\nstudio,f5\n"
  expect_summary(catalog, "clinic,1\nstudio,2\n", requests, stdout)
}

test "with two drives, another order of labels doesn't add 10 s of waiting to save 4 s"
    with scenarios {
  catalog = worn_tapes([
    ("A1", 30_000, "f1:15000 f4:300 f5:24000 f2:15000"),
    ("C1", 0, "f1:15000 f2:15000 f3:6000 f4:300 -f5:24000"),
  ])

  stdout = """
    Reads 5 files from 2 tapes on 2 drives. Unavailable: 0.
    Reading and winding take 0:07:13 of drive time, against 0:07:13 by number.
    The last cartridge is put back after 0:05:48.

    customer  priority  read  unavailable   finish
    clinic           1     1            0  0:01:50
    studio           2     4            0  0:04:42

    """
  requests = "clinic,f4\nstudio,f1\nstudio,f2\nstudio,f3\nstudio,f5\n"
  expect_summary(catalog, "clinic,1\nstudio,2\n", requests, stdout, 2)
}

test "another order of labels doesn't keep a priority in between waiting 3 s to save 1 s"
    with scenarios {
  catalog = worn_tapes([
    ("A1", 10_000, "f1:24000 -f2:6000 f3:3000 f4:300 f5:300"),
    ("C1", 30_000, "-f1:24000 f2:6000 f3:3000 -f4:300 f5:300"),
  ])

  stdout = """
    Reads 5 files from 2 tapes on 1 drive. Unavailable: 0.
    Reading and winding take 0:06:56 of drive time, against 0:06:56 by number.
    The last cartridge is put back after 0:08:58.

    customer  priority  read  unavailable   finish
    clinic           1     1            0  0:02:25
    museum           2     2            0  0:06:30
    studio           3     2            0  0:06:55

    """
  requests = "clinic,f2\nmuseum,f1\nmuseum,f5\nstudio,f3\nstudio,f4\n"
  expect_summary(catalog, "clinic,1\nmuseum,2\nstudio,3\n", requests, stdout)
}

test "another order of labels stays if it adds 1 s of waiting to save 2 s of drive time"
    with scenarios {
  catalog = worn_tapes([
    ("B1", 30_000, "f1:6000 f5:24000 f3:15000 f2:3000"),
    ("C1", 0, "f2:3000 f1:6000 f4:15000 -f3:15000 -f5:24000"),
  ])

  stdout = """
    Reads 5 files from 2 tapes on 1 drive. Unavailable: 0.
    Reading and winding take 0:06:25 of drive time, against 0:06:25 by number.
    The last cartridge is put back after 0:08:27.

    customer  priority  read  unavailable   finish
    clinic           1     3            0  0:07:02
    studio           2     2            0  0:05:52

    """
  requests = "clinic,f1\nclinic,f3\nclinic,f4\nstudio,f2\nstudio,f5\n"
  expect_summary(catalog, "clinic,1\nstudio,2\n", requests, stdout)
}

test "another order of labels stays if it saves both waiting and drive time" with scenarios {
  catalog = worn_tapes([
    ("B1", 0, "f1:24000 f2:3000 f3:24000 -f4:600 f5:15000"),
    ("C1", 0, "f2:3000 f3:24000 f1:24000 f4:600"),
  ])

  stdout = """
    Reads 5 files from 2 tapes on 1 drive. Unavailable: 0.
    Reading and winding take 0:08:10 of drive time, against 0:08:10 by number.
    The last cartridge is put back after 0:10:12.

    customer  priority  read  unavailable   finish
    clinic           1     2            0  0:03:32
    studio           2     3            0  0:08:01

    """
  requests = "clinic,f1\nclinic,f5\nstudio,f2\nstudio,f3\nstudio,f4\n"
  expect_summary(catalog, "clinic,1\nstudio,2\n", requests, stdout)
}
