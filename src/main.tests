// These tests run the real main on a simulated machine, which starts with the files in example/.
import server/scenarios {
  CommandResult, check_all_or_nothing, check_concurrent, read_file, run_command, write_file,
}
import ./fixtures { mb }

const example = embed "../example/"

const arguments = "--library library.json --catalog catalog.csv --customers customers.csv --requests requests.csv --out plan"

fn with_example(scene: fn()) {
  scenarios.run(main, autostart: false, () => {
    for (name, contents) in example { write_file(name, contents) }
    scene()
  })
}

fn run_tool() -> CommandResult { run_command(arguments) }

fn text_of(name: Str) -> Text { read_file(name) else panic("the file exists") }

test "the example's summary" with scenarios {
  stdout = """
    Reads 6 files from 3 tapes on 2 drives. Unavailable: 2.
    Reading and winding take 0:07:23 of drive time, against 0:08:08 by number.
    The last cartridge is put back after 0:06:07.

    customer  priority  read  unavailable   finish
    clinic           1     2            0  0:01:04
    museum           2     1            2  0:01:23
    studio           2     3            0  0:04:45

    """
  with_example(() => { expect run_tool() == CommandResult { stdout } })
}

test "the example's files" with scenarios {
  with_example(() => {
    expect run_tool().exit_code == 0
    expect text_of("plan/drive-1.csv") == """
      tape,number,file,start,end
      A00001,3,scans/jan.tar,39.000,49.000
      A00001,950,scans/feb.tar,54.000,64.000
      A00001,21,film/reel-1.mov,123.000,143.000

      """
    expect text_of("plan/drive-2.csv") == """
      tape,number,file,start,end
      A00004,12,maps/1850.tif,81.000,83.000
      A00003,610,film/reel-3.mov,210.700,230.700
      A00003,40,film/reel-2.mov,264.200,284.200

      """
    expect text_of("plan/arm.csv") == """
      action,tape,drive,start,end
      fetch,A00001,1,0.000,12.000
      fetch,A00004,2,12.000,24.000
      return,A00004,2,148.700,160.700
      fetch,A00003,2,160.700,172.700
      return,A00001,1,259.500,271.500
      return,A00003,2,354.200,366.200

      """
    expect text_of("plan/finish-times.csv") == """
      customer,priority,files_read,files_unavailable,finish
      clinic,1,2,0,64.000
      museum,2,1,2,83.000
      studio,2,3,0,284.200

      """
    expect text_of("plan/unavailable.csv") == """
      file,reason
      maps/1900.tif,no healthy copy
      maps/1950.tif,not in the catalog

      """
  })
}

// Tapes A and B each hold f1 to f`count` back to back, from `starts_mb`. `damaged` has copies such
// as A4, which is f4 on A.
fn mirrored(count: Int, size_mb: Int, starts_mb: [Int; 2], damaged: Str) -> Text {
  var catalog = "file,tape,number,offset,size,health\n"
  for (tape, start_mb) in [("A", starts_mb[0]), ("B", starts_mb[1])] {
    for n in 1..=count {
      health = if damaged.words().has("{tape}{n}") { "damaged" } else { "healthy" }
      offset = (start_mb + (n - 1) * size_mb) * mb
      catalog.add("f{n},{tape},{n},{offset},{size_mb * mb},{health}\n")
    }
  }

  catalog
}

// The studio's requests for the files with these numbers.
fn studio_wants(numbers: Str) -> Text { numbers.words().map(n => "studio,f{n}\n").join("") }

// Plans with the example's timings.
fn expect_summary(
  catalog: Str,
  customers: Str,
  requests: Str,
  stdout: Str,
  drives: Int = 1,
  options: Str = "",
) {
  with_example(() => {
    library = text_of("library.json").replace(`"drives": 2`, "\"drives\": {drives}")
    write_file("library.json", library)
    write_file("catalog.csv", catalog)
    write_file("customers.csv", "customer,priority\n{customers}")
    write_file("requests.csv", "customer,file\n{requests}")
    expect run_command(arguments + options) == CommandResult { stdout }
  })
}

test "mirrored tapes aren't both read at length, in any order of the requests" with scenarios {
  six = mirrored(6, 600, [0, 10_000], "A4 B6")
  twelve = mirrored(12, 300, [0, 30_000], "A9 B11")
  ten = mirrored(10, 900, [0, 30_000], "A8 A10 B9")
  nearer_on_b = mirrored(4, 3000, [30_000, 0], "A4 B1")
  cases = [
    (six, "5 3 4 2 6 1", "0:01:17", "0:03:19", "0:02:35"),
    (six, "1 2 3 4 5 6", "0:01:17", "0:03:19", "0:02:35"),
    (twelve, "11 5 1 8 7 9 3 10 6 2 4 12", "0:02:38", "0:04:40", "0:03:56"),
    (ten, "4 8 10 9 2 3 7 6 5 1", "0:03:30", "0:05:32", "0:04:40"),
    (nearer_on_b, "3 1 4 2", "0:03:25", "0:05:27", "0:04:27"),
  ]

  (catalog, numbers, drive_time, end, finish) = cases[each(0..5)]
  count = "{numbers.words().count()}"
  stdout = """
    Reads {count} files from 2 tapes on 1 drive. Unavailable: 0.
    Reading and winding take {drive_time} of drive time, against {drive_time} by number.
    The last cartridge is put back after {end}.

    customer  priority  read  unavailable   finish
    studio           1  {count.pad_start(4)}            0  {finish}

    """
  expect_summary(catalog, "studio,1\n", studio_wants(numbers), stdout)
}

test "a pair of mirrors is read the quicker way round, though that's against its labels"
    with scenarios {
  catalog = """
    file,tape,number,offset,size,health
    f1,A1,1,10000000000,600000000,healthy
    f2,A1,2,10600000000,900000000,healthy
    f3,A1,3,11500000000,300000000,healthy
    f4,A1,4,11800000000,300000000,healthy
    f5,A1,5,12100000000,900000000,healthy
    f6,A1,6,13000000000,600000000,damaged
    f1,B1,1,0,600000000,healthy
    f2,B1,2,600000000,900000000,damaged
    f3,B1,3,1500000000,300000000,healthy
    f4,B1,4,1800000000,300000000,healthy
    f5,B1,5,2100000000,900000000,healthy
    f6,B1,6,3000000000,600000000,healthy

    """
  stdout = """
    Reads 6 files from 2 tapes on 1 drive. Unavailable: 0.
    Reading and winding take 0:01:14 of drive time, against 0:01:14 by number.
    The last cartridge is put back after 0:03:16.

    customer  priority  read  unavailable   finish
    studio           1     6            0  0:02:32

    """
  expect_summary(catalog, "studio,1\n", studio_wants("1 2 3 4 5 6"), stdout)
}

test "so are three tapes that only share files through one of them" with scenarios {
  catalog = """
    file,tape,number,offset,size,health
    f1,A1,1,0,300000000,healthy
    f2,A1,2,300000000,600000000,damaged
    f3,A1,3,900000000,900000000,damaged
    f4,A1,4,1800000000,1800000000,damaged
    f5,A1,5,3600000000,300000000,healthy
    f1,B1,1,10000000000,300000000,damaged
    f2,B1,2,10300000000,600000000,healthy
    f3,B1,3,10900000000,900000000,damaged
    f4,B1,4,11800000000,1800000000,healthy
    f5,B1,5,13600000000,300000000,healthy
    f1,C1,1,3000000000,300000000,damaged
    f2,C1,2,3300000000,600000000,damaged
    f3,C1,3,3900000000,900000000,healthy
    f4,C1,4,4800000000,1800000000,healthy
    f5,C1,5,6600000000,300000000,damaged

    """
  stdout = """
    Reads 5 files from 3 tapes on 1 drive. Unavailable: 0.
    Reading and winding take 0:01:34 of drive time, against 0:01:34 by number.
    The last cartridge is put back after 0:04:37.

    customer  priority  read  unavailable   finish
    studio           1     5            0  0:04:00

    """
  expect_summary(catalog, "studio,1\n", studio_wants("1 2 3 4 5"), stdout)
}

test "mirrored tapes aren't both read at length for two priorities" with scenarios {
  requests = "clinic,f5\nstudio,f3\nclinic,f4\n" + studio_wants("2 6 1")
  stdout = """
    Reads 6 files from 2 tapes on 1 drive. Unavailable: 0.
    Reading and winding take 0:01:20 of drive time, against 0:01:20 by number.
    The last cartridge is put back after 0:03:22.

    customer  priority  read  unavailable   finish
    clinic           1     2            0  0:00:57
    studio           2     4            0  0:02:39

    """
  expect_summary(mirrored(6, 600, [0, 10_000], "A4 B6"), "clinic,1\nstudio,2\n", requests, stdout)
}

// Each tape has a label and its files, which lie back to back. f1, f2 and f3 have 15,000 MB, "far"
// has 40,000 and the others have 600, unless a size is given, as in g:3000.
fn back_to_back(tapes: [(Str, Str)]) -> Text {
  var catalog = "file,tape,number,offset,size,health\n"
  for (tape, files) in tapes {
    var offset = 0
    for i, word in files.words().list() {
      (file, size_mb) = word.cut(':')
      usual_mb = if file == "far" { 40_000 } else if file.starts_with("f") { 15_000 } else { 600 }
      size = mb * (size_mb?.to_int() else usual_mb)
      catalog.add("{file},{tape},{i + 1},{offset},{size},healthy\n")
      offset += size
    }
  }

  catalog
}

const busy_studio = "studio,f1\nstudio,f2\nstudio,f3\nstudio,g\n"

test "a customer's tape time counts the changes of cartridge" with scenarios {
  (size_mb, drive_time, end, first, second) = each(
    (
      11_700,
      "0:01:10",
      "0:04:13",
      "clinic           1     1            0  0:01:06",
      "archive          1     2            0  0:03:37",
    ),
    (
      12_000,
      "0:01:12",
      "0:04:15",
      "archive          1     2            0  0:01:31",
      "clinic           1     1            0  0:03:15",
    ),
  )
  catalog = back_to_back([("T1", "a1:1"), ("T2", "a2:1"), ("U1", "big:{size_mb}")])
  stdout = """
    Reads 3 files from 3 tapes on 1 drive. Unavailable: 0.
    Reading and winding take {drive_time} of drive time, against {drive_time} by number.
    The last cartridge is put back after {end}.

    customer  priority  read  unavailable   finish
    {first}
    {second}

    """
  expect_summary(catalog, "archive,1\nclinic,1\n", "archive,a1\narchive,a2\nclinic,big\n", stdout)
}

test "a customer with one tape doesn't wait behind a hundred changes" with scenarios {
  option = each("", " --express 1")
  var catalog = back_to_back([("U1", "big:100000")]), requests = "customer,file\n"
  for n in 1..=100 {
    catalog.add("a{n},T{n},1,0,{mb},healthy\n")
    requests.add("archive,a{n}\n")
  }

  with_catalog(catalog, () => {
    write_file("library.json", text_of("library.json").replace(`"drives": 2`, `"drives": 1`))
    write_file("customers.csv", "customer,priority\narchive,1\nclinic,1\n")
    write_file("requests.csv", requests + "clinic,big\n")
    rows =
      run_command(arguments + option).stdout.lines().last_items(2).map(line => line.words().list())
    expect rows.map(row => "{row[0]} {row[4]}") == ["clinic 0:06:01", "archive 1:51:49"]
  })
}

test "an urgent customer's busy tape is loaded after their quick one" with scenarios {
  catalog = back_to_back([("A", "u f1 f2 f3"), ("B", "g v")])
  stdout = """
    Reads 6 files from 2 tapes on 1 drive. Unavailable: 0.
    Reading and winding take 0:04:15 of drive time, against 0:04:15 by number.
    The last cartridge is put back after 0:06:17.

    customer  priority  read  unavailable   finish
    clinic           1     2            0  0:01:39
    studio           2     4            0  0:04:09

    """
  expect_summary(catalog, "clinic,1\nstudio,2\n", "{busy_studio}clinic,u\nclinic,v\n", stdout)
}

test "an urgent file is read from the lighter of two loaded tapes" with scenarios {
  catalog = back_to_back([("A", "f1 f2 f3 u"), ("B", "g x u")])
  stdout = """
    Reads 5 files from 2 tapes on 1 drive. Unavailable: 0.
    Reading and winding take 0:04:15 of drive time, against 0:04:15 by number.
    The last cartridge is put back after 0:06:17.

    customer  priority  read  unavailable   finish
    clinic           1     1            0  0:00:33
    studio           2     4            0  0:04:11

    """
  expect_summary(catalog, "clinic,1\nstudio,2\n", "{busy_studio}clinic,u\n", stdout)
}

test "so is one that a less urgent customer wants too, with two drives" with scenarios {
  catalog = back_to_back([("A", "f1 f2 f3 u"), ("B", "g x u")])
  stdout = """
    Reads 5 files from 2 tapes on 2 drives. Unavailable: 0.
    Reading and winding take 0:04:15 of drive time, against 0:04:15 by number.
    The last cartridge is put back after 0:05:16.

    customer  priority  read  unavailable   finish
    clinic           1     1            0  0:00:33
    studio           2     5            0  0:03:09

    """
  expect_summary(catalog, "clinic,1\nstudio,2\n", "{busy_studio}studio,u\nclinic,u\n", stdout, 2)
}

test "an urgent file stays on a busy tape where it's read sooner" with scenarios {
  catalog = back_to_back([("A", "u f1 f2 f3"), ("B", "g far u")])
  stdout = """
    Reads 5 files from 2 tapes on 1 drive. Unavailable: 0.
    Reading and winding take 0:04:12 of drive time, against 0:04:12 by number.
    The last cartridge is put back after 0:06:14.

    customer  priority  read  unavailable   finish
    clinic           1     1            0  0:00:29
    studio           2     4            0  0:05:36

    """
  expect_summary(catalog, "clinic,1\nstudio,2\n", "{busy_studio}clinic,u\n", stdout)
}

test "neither a damaged copy nor an extra tape is read to serve an urgent file" with scenarios {
  catalog = back_to_back([("A", "f1 f2 f3 u"), ("B", "g"), ("C", "u")])
    + "u,B,2,600000000,600000000,damaged\n"
  stdout = """
    Reads 5 files from 2 tapes on 1 drive. Unavailable: 0.
    Reading and winding take 0:04:12 of drive time, against 0:04:12 by number.
    The last cartridge is put back after 0:06:14.

    customer  priority  read  unavailable   finish
    clinic           1     1            0  0:02:59
    studio           2     4            0  0:05:36

    """
  expect_summary(catalog, "clinic,1\nstudio,2\n", "{busy_studio}clinic,u\n", stdout)
}

test "a file of a priority in between is read from the lighter tape too" with scenarios {
  catalog = back_to_back([("A", "f1 f2 f3 u"), ("B", "g x u"), ("C", "w")])
  stdout = """
    Reads 6 files from 3 tapes on 1 drive. Unavailable: 0.
    Reading and winding take 0:04:21 of drive time, against 0:04:21 by number.
    The last cartridge is put back after 0:07:24.

    customer  priority  read  unavailable   finish
    clinic           1     1            0  0:00:29
    museum           2     1            0  0:01:40
    studio           3     4            0  0:05:17

    """
  requests = "{busy_studio}museum,u\nclinic,w\n"
  expect_summary(catalog, "clinic,1\nmuseum,2\nstudio,3\n", requests, stdout)
}

const busy_studio_and_clinic = "{busy_studio}studio,h\nclinic,u\nclinic,v\n"

test "an urgent customer doesn't wait for a lighter tape that they don't need" with scenarios {
  catalog = back_to_back([("A", "f1 f2 f3 u v"), ("B", "u v g:3000"), ("C", "v h")])
  stdout = """
    Reads 7 files from 3 tapes on 1 drive. Unavailable: 0.
    Reading and winding take 0:04:37 of drive time, against 0:04:37 by number.
    The last cartridge is put back after 0:07:40.

    customer  priority  read  unavailable   finish
    clinic           1     2            0  0:00:31
    studio           2     5            0  0:07:01

    """
  expect_summary(catalog, "clinic,1\nstudio,2\n", busy_studio_and_clinic, stdout)
}

test "nor with two drives" with scenarios {
  catalog = back_to_back([("A", "f1 f2 f3 u v"), ("B", "u v g:12000"), ("C", "h:9000 v")])
  stdout = """
    Reads 7 files from 3 tapes on 2 drives. Unavailable: 0.
    Reading and winding take 0:06:06 of drive time, against 0:06:06 by number.
    The last cartridge is put back after 0:05:16.

    customer  priority  read  unavailable   finish
    clinic           1     2            0  0:00:31
    studio           2     5            0  0:03:11

    """
  expect_summary(catalog, "clinic,1\nstudio,2\n", busy_studio_and_clinic, stdout, 2)
}

test "a needless tape in the light choice doesn't keep a customer on the busy one" with scenarios {
  catalog = back_to_back([("A", "f1 f2 f3 u v"), ("B", "u v g:24000"), ("C", "v h:21000")])
  stdout = """
    Reads 7 files from 3 tapes on 1 drive. Unavailable: 0.
    Reading and winding take 0:08:18 of drive time, against 0:08:18 by number.
    The last cartridge is put back after 0:11:21.

    customer  priority  read  unavailable   finish
    clinic           1     2            0  0:00:31
    studio           2     5            0  0:10:01

    """
  expect_summary(catalog, "clinic,1\nstudio,2\n", busy_studio_and_clinic, stdout)
}

test "two needless tapes both go back" with scenarios {
  catalog =
    back_to_back([("A", "f1 f2 f3 u v w"), ("B", "u v w g:3000"), ("C", "v h"), ("D", "w k:1200")])
  stdout = """
    Reads 9 files from 4 tapes on 1 drive. Unavailable: 0.
    Reading and winding take 0:04:52 of drive time, against 0:04:52 by number.
    The last cartridge is put back after 0:08:56.

    customer  priority  read  unavailable   finish
    clinic           1     3            0  0:00:33
    studio           2     6            0  0:08:17

    """
  requests = "{busy_studio}studio,h\nstudio,k\nclinic,u\nclinic,v\nclinic,w\n"
  expect_summary(catalog, "clinic,1\nstudio,2\n", requests, stdout)
}

test "a tape that's put back is loaded when its remaining files call for it" with scenarios {
  catalog = back_to_back([("A", "f1 f2 f3 u v"), ("B", "u v g:3000"), ("C", "v h")])
  stdout = """
    Reads 7 files from 3 tapes on 1 drive. Unavailable: 0.
    Reading and winding take 0:04:37 of drive time, against 0:04:37 by number.
    The last cartridge is put back after 0:07:40.

    customer  priority  read  unavailable   finish
    clinic           1     2            0  0:00:31
    museum           2     1            0  0:01:57
    studio           3     4            0  0:05:33

    """
  requests = "{busy_studio}museum,h\nclinic,u\nclinic,v\n"
  expect_summary(catalog, "clinic,1\nmuseum,2\nstudio,3\n", requests, stdout)
}

test "an early tape stays if the other urgent tape's copy is damaged" with scenarios {
  catalog = back_to_back([("A", "f1 f2 f3 u v"), ("B", "u v g:3000"), ("C", "v h")])
    .replace("v,B,2,600000000,600000000,healthy", "v,B,2,600000000,600000000,damaged")
  stdout = """
    Reads 7 files from 3 tapes on 1 drive. Unavailable: 0.
    Reading and winding take 0:04:37 of drive time, against 0:04:37 by number.
    The last cartridge is put back after 0:07:40.

    customer  priority  read  unavailable   finish
    clinic           1     2            0  0:01:39
    studio           2     5            0  0:05:33

    """
  expect_summary(catalog, "clinic,1\nstudio,2\n", busy_studio_and_clinic, stdout)
}

test "an early tape that helps stays early" with scenarios {
  catalog = back_to_back([
    ("A", "f1:20000 f2:10000 u:9000 v:9000"),
    ("B", "u:9000 v:9000 g:3000"),
    ("C", "v:9000 h"),
  ])
  stdout = """
    Reads 6 files from 3 tapes on 2 drives. Unavailable: 0.
    Reading and winding take 0:05:21 of drive time, against 0:05:21 by number.
    The last cartridge is put back after 0:05:51.

    customer  priority  read  unavailable   finish
    clinic           1     2            0  0:01:09
    studio           2     4            0  0:04:14

    """
  requests = busy_studio_and_clinic.replace("studio,f3\n", "")
  expect_summary(catalog, "clinic,1\nstudio,2\n", requests, stdout, 2)
}

// A1 and B1 each hold f1 to f400. The first 160 are damaged on B1, and just one on A1.
fn worn_pair(damaged_on_a: Int) -> List<(Text, Int, Text)> {
  a = List.filled_by(400, i => "{if i + 1 == damaged_on_a { "-" } else { "" }}f{i + 1}:5000")
  b = List.filled_by(400, i => "{if i < 160 { "-" } else { "" }}f{i + 1}:5000")
  [("A1", 0, a.join(" ")), ("B1", 0, b.join(" "))]
}

// Each tape has a label, the MB at which its files start, and their names and sizes in MB. They lie
// back to back, and a minus marks a damaged one, as in -f1:600.
fn worn_tapes(tapes: [(Text, Int, Text)]) -> Text {
  var catalog = "file,tape,number,offset,size,health\n"
  for (tape, start_mb, files) in tapes {
    var offset = start_mb * mb
    for i, word in files.words().list() {
      (file, size_mb) = word.trim_prefix("-").cut(':')
      size = mb * (size_mb?.to_int() else panic("each file has a size"))
      health = if word.starts_with("-") { "damaged" } else { "healthy" }
      catalog.add("{file},{tape},{i + 1},{offset},{size},{health}\n")
      offset += size
    }
  }

  catalog
}

test "an urgent file doesn't wait 45 minutes for another order of labels" with scenarios {
  (damaged, wanted, finish, drive_time) =
    each((300, 301, "0:00:47", "1:51:21"), (200, 400, "0:01:00", "1:52:04"))
  (drives, is_avoiding) = (each(1, 2), each(false, true))
  var tapes = worn_pair(damaged)
  if is_avoiding { tapes.push(("C1", 0, tapes[0].2.replace("-", ""))) }
  everything = studio_wants(List.filled_by(400, i => "{i + 1}").join(" "))
  with_catalog(worn_tapes(tapes), () => {
    library = text_of("library.json").replace(`"drives": 2`, "\"drives\": {drives}")
    write_file("library.json", library)
    write_file("customers.csv", "customer,priority\nclinic,1\nstudio,2\n")
    write_file("requests.csv", "customer,file\nclinic,f{wanted}\n{everything}")
    run = run_command(arguments + if is_avoiding { " --avoid C1" } else { "" })
    lines = run.stdout.lines()
    expect lines[1].starts_with("Reading and winding take {drive_time} of drive time")
    expect lines[5].words().list() == ["clinic", "1", "1", "0", finish]
  })
}

const three_worn_tapes: List<(Text, Int, Text)> = [
  ("A1", 10_000, "f3:6000 f1:600 -f6:15000 f2:3000 f4:15000 f5:3000"),
  ("B1", 0, "f1:600 f2:3000 f3:6000 f4:15000 f6:15000"),
  ("C1", 30_000, "f1:600 f6:15000 -f5:3000"),
]

test "another order of labels adds no waiting if it ends up saving no drive time" with scenarios {
  catalog = worn_tapes(three_worn_tapes)
  stdout = """
    Reads 6 files from 2 tapes on 1 drive. Unavailable: 0.
    Reading and winding take 0:07:02 of drive time, against 0:07:02 by number.
    The last cartridge is put back after 0:09:04.

    customer  priority  read  unavailable   finish
    clinic           1     1            0  0:00:29
    museum           2     3            0  0:02:21
    studio           3     2            0  0:06:55

    """
  requests = "clinic,f1\nmuseum,f2\nmuseum,f3\nmuseum,f6\nstudio,f4\nstudio,f5\n"
  expect_summary(catalog, "clinic,1\nmuseum,2\nstudio,3\n", requests, stdout)
}

test "nor does it in the last express round" with scenarios {
  catalog = worn_tapes(three_worn_tapes + [("D1", 0, "x:600")])
  stdout = """
    Reads 7 files from 3 tapes on 1 drive. Unavailable: 0.
    Reading and winding take 0:07:08 of drive time, against 0:07:08 by number.
    The last cartridge is put back after 0:10:11.
    Express makes 3 passes in 3 loads. Without it, the last cartridge is put back after 0:10:11.

    customer  priority  read  unavailable   finish  without
    lab              1     1            0  0:00:29  0:00:29
    clinic           2     1            0  0:01:36  0:01:36
    museum           3     3            0  0:03:28  0:03:28
    studio           4     2            0  0:08:02  0:08:02

    """
  requests = "lab,x\nclinic,f1\nmuseum,f2\nmuseum,f3\nmuseum,f6\nstudio,f4\nstudio,f5\n"
  expect_summary(
    catalog,
    "lab,1\nclinic,2\nmuseum,3\nstudio,4\n",
    requests,
    stdout,
    1,
    " --express 1",
  )
}

test "it doesn't add 36 s of waiting to save 8 s of drive time" with scenarios {
  catalog = worn_tapes([
    ("A1", 30_000, "f3:24000 -f2:3000 f5:24000 f1:6000 f4:6000"),
    ("B1", 30_000, "f1:6000 -f2:3000 f3:24000 f4:6000 f5:24000"),
    ("C1", 0, "f4:6000 f1:6000 f5:24000 f2:3000"),
  ])

  stdout = """
    Reads 5 files from 2 tapes on 1 drive. Unavailable: 0.
    Reading and winding take 0:07:33 of drive time, against 0:07:33 by number.
    The last cartridge is put back after 0:09:35.

    customer  priority  read  unavailable   finish
    clinic           1     3            0  0:06:45
    studio           2     2            0  0:08:47

    """
  requests = "clinic,f1\nclinic,f2\nclinic,f3\nstudio,f4\nstudio,f5\n"
  expect_summary(catalog, "clinic,1\nstudio,2\n", requests, stdout)
}

test "nor 10 s to save 4 s, with two drives" with scenarios {
  catalog = worn_tapes([
    ("A1", 30_000, "f1:15000 f4:300 f5:24000 f2:15000"),
    ("C1", 0, "f1:15000 f2:15000 f3:6000 f4:300 -f5:24000"),
  ])

  stdout = """
    Reads 5 files from 2 tapes on 2 drives. Unavailable: 0.
    Reading and winding take 0:07:13 of drive time, against 0:07:13 by number.
    The last cartridge is put back after 0:05:48.

    customer  priority  read  unavailable   finish
    clinic           1     1            0  0:01:50
    studio           2     4            0  0:04:42

    """
  requests = "clinic,f4\nstudio,f1\nstudio,f2\nstudio,f3\nstudio,f5\n"
  expect_summary(catalog, "clinic,1\nstudio,2\n", requests, stdout, 2)
}

test "nor 3 s to save 1 s, for a priority in between" with scenarios {
  catalog = worn_tapes([
    ("A1", 10_000, "f1:24000 -f2:6000 f3:3000 f4:300 f5:300"),
    ("C1", 30_000, "-f1:24000 f2:6000 f3:3000 -f4:300 f5:300"),
  ])

  stdout = """
    Reads 5 files from 2 tapes on 1 drive. Unavailable: 0.
    Reading and winding take 0:06:56 of drive time, against 0:06:56 by number.
    The last cartridge is put back after 0:08:58.

    customer  priority  read  unavailable   finish
    clinic           1     1            0  0:02:25
    museum           2     2            0  0:06:30
    studio           3     2            0  0:06:55

    """
  requests = "clinic,f2\nmuseum,f1\nmuseum,f5\nstudio,f3\nstudio,f4\n"
  expect_summary(catalog, "clinic,1\nmuseum,2\nstudio,3\n", requests, stdout)
}

test "it stays if it adds 1 s of waiting to save 2 s of drive time" with scenarios {
  catalog = worn_tapes([
    ("B1", 30_000, "f1:6000 f5:24000 f3:15000 f2:3000"),
    ("C1", 0, "f2:3000 f1:6000 f4:15000 -f3:15000 -f5:24000"),
  ])

  stdout = """
    Reads 5 files from 2 tapes on 1 drive. Unavailable: 0.
    Reading and winding take 0:06:25 of drive time, against 0:06:25 by number.
    The last cartridge is put back after 0:08:27.

    customer  priority  read  unavailable   finish
    clinic           1     3            0  0:07:02
    studio           2     2            0  0:05:52

    """
  requests = "clinic,f1\nclinic,f3\nclinic,f4\nstudio,f2\nstudio,f5\n"
  expect_summary(catalog, "clinic,1\nstudio,2\n", requests, stdout)
}

test "and if it saves both" with scenarios {
  catalog = worn_tapes([
    ("B1", 0, "f1:24000 f2:3000 f3:24000 -f4:600 f5:15000"),
    ("C1", 0, "f2:3000 f3:24000 f1:24000 f4:600"),
  ])

  stdout = """
    Reads 5 files from 2 tapes on 1 drive. Unavailable: 0.
    Reading and winding take 0:08:10 of drive time, against 0:08:10 by number.
    The last cartridge is put back after 0:10:12.

    customer  priority  read  unavailable   finish
    clinic           1     2            0  0:03:32
    studio           2     3            0  0:08:01

    """
  requests = "clinic,f1\nclinic,f5\nstudio,f2\nstudio,f3\nstudio,f4\n"
  expect_summary(catalog, "clinic,1\nstudio,2\n", requests, stdout)
}

test "express reads the urgent files of both tapes first, even if somebody finishes later"
    with scenarios {
  catalog = """
    file,tape,number,offset,size,health
    u,A1,1,0,300000000,healthy
    a,A1,2,300000000,40000000000,healthy
    v,B1,1,10000000000,300000000,healthy
    b,B1,2,10300000000,24000000000,healthy

    """
  stdout = """
    Reads 4 files from 2 tapes on 1 drive. Unavailable: 0.
    Reading and winding take 0:07:22 of drive time, against 0:07:22 by number.
    The last cartridge is put back after 0:11:26.
    Express makes 4 passes in 4 loads. Without it, the last cartridge is put back after 0:08:34.

    customer  priority  read  unavailable   finish  without
    clinic           1     2            0  0:01:56  0:04:24
    studio           2     1            0  0:05:34  0:06:37
    museum           3     1            0  0:09:41  0:02:10

    """
  customers = "clinic,1\nstudio,2\nmuseum,3\n"
  requests = "clinic,u\nclinic,v\nstudio,a\nmuseum,b\n"
  expect_summary(catalog, customers, requests, stdout, 1, " --express 1")
}

test "a cartridge stays for its next pass, and a shared file counts for everyone" with scenarios {
  catalog = """
    file,tape,number,offset,size,health
    a,A1,1,0,9000000000,healthy
    u,A1,2,30000000000,600000000,healthy
    x,A1,3,31000000000,1000000000,damaged

    """
  stdout = """
    Reads 2 files from 1 tape on 1 drive. Unavailable: 1.
    Reading and winding take 0:02:59 of drive time, against 0:02:59 by number.
    The last cartridge is put back after 0:04:00.
    Express makes 2 passes in 1 load. Without it, the last cartridge is put back after 0:03:21.

    customer  priority  read  unavailable   finish  without
    clinic           1     1            1  0:01:31  0:01:43
    studio           2     2            0  0:03:05  0:01:43
    museum           2     0            1        -        -

    """
  customers = "clinic,1\nstudio,2\nmuseum,2\n"
  requests = "clinic,u\nclinic,x\nstudio,a\nstudio,u\nmuseum,x\n"
  expect_summary(catalog, customers, requests, stdout, 2, " --express 1")
}

test "later passes are given out while one waits for its cartridge's rewind" with scenarios {
  catalog = """
    file,tape,number,offset,size,health
    u,A1,1,0,30000000000,healthy
    m,A1,2,30000000000,3000000000,healthy
    b,B1,1,0,6000000000,healthy

    """
  stdout = """
    Reads 3 files from 2 tapes on 2 drives. Unavailable: 0.
    Reading and winding take 0:05:38 of drive time, against 0:05:38 by number.
    The last cartridge is put back after 0:06:04.
    Express makes 3 passes in 2 loads. Without it, the last cartridge is put back after 0:04:00.

    customer  priority  read  unavailable   finish  without
    clinic           1     1            0  0:02:07  0:02:07
    lab              2     1            0  0:04:22  0:02:17
    studio           3     1            0  0:00:59  0:00:59

    """
  customers = "clinic,1\nlab,2\nstudio,3\n"
  requests = "clinic,u\nlab,m\nstudio,b\n"
  expect_summary(catalog, customers, requests, stdout, 2, " --express 2")
}

test "a cartridge that made room is fetched again" with scenarios {
  catalog = """
    file,tape,number,offset,size,health
    u,A1,1,0,300000000,healthy
    a,A1,2,300000000,12000000000,healthy
    m,B1,1,0,6000000000,healthy
    n,C1,1,0,24000000000,healthy

    """
  stdout = """
    Reads 4 files from 3 tapes on 2 drives. Unavailable: 0.
    Reading and winding take 0:03:58 of drive time, against 0:03:58 by number.
    The last cartridge is put back after 0:04:17.
    Express makes 4 passes in 4 loads. Without it, the last cartridge is put back after 0:04:59.

    customer  priority  read  unavailable   finish  without
    clinic           1     1            0  0:00:28  0:00:28
    lab              2     1            0  0:00:59  0:00:59
    bank             3     1            0  0:02:53  0:03:35
    studio           4     1            0  0:02:56  0:01:08

    """
  customers = "clinic,1\nlab,2\nbank,3\nstudio,4\n"
  requests = "clinic,u\nlab,m\nbank,n\nstudio,a\n"
  expect_summary(catalog, customers, requests, stdout, 2, " --express 1")
}

test "an express round may use a tape that no other round does" with scenarios {
  catalog = """
    file,tape,number,offset,size,health
    u,A1,1,0,300000000,healthy
    a,A1,2,300000000,30000000000,healthy
    v,B1,1,0,300000000,healthy
    b,B1,2,300000000,21000000000,healthy
    u,C1,1,0,300000000,healthy
    v,C1,2,300000000,300000000,healthy

    """
  stdout = """
    Reads 4 files from 3 tapes on 1 drive. Unavailable: 0.
    Reading and winding take 0:04:46 of drive time, against 0:04:46 by number.
    The last cartridge is put back after 0:07:49.
    Express makes 3 passes in 3 loads. Without it, the last cartridge is put back after 0:06:43.

    customer  priority  read  unavailable   finish  without
    clinic           1     2            0  0:00:29  0:03:26
    studio           2     1            0  0:03:15  0:05:06
    museum           3     1            0  0:06:30  0:01:38

    """
  customers = "clinic,1\nstudio,2\nmuseum,3\n"
  requests = "clinic,u\nclinic,v\nstudio,a\nmuseum,b\n"
  expect_summary(catalog, customers, requests, stdout, 1, " --express 1")
}

test "only the express priorities that have a file to read get a round" with scenarios {
  catalog = """
    file,tape,number,offset,size,health
    u,A1,1,40000000000,300000000,healthy
    v,B1,1,0,300000000,healthy
    m,A1,2,45000000000,600000000,healthy
    a,B1,2,300000000,30000000000,healthy

    """
  stdout = """
    Reads 4 files from 2 tapes on 1 drive. Unavailable: 0.
    Reading and winding take 0:08:42 of drive time, against 0:08:42 by number.
    The last cartridge is put back after 0:11:45.
    Express makes 4 passes in 3 loads. Without it, the last cartridge is put back after 0:07:57.

    customer  priority  read  unavailable   finish  without
    clinic           1     2            0  0:02:56  0:04:40
    lab              3     2            0  0:05:53  0:04:40
    studio           7     2            0  0:10:08  0:06:20

    """
  customers = "clinic,1\nlab,3\nstudio,7\n"
  requests = "clinic,u\nclinic,v\nlab,m\nlab,v\nstudio,a\nstudio,m\n"
  expect_summary(catalog, customers, requests, stdout, 1, " --express 5")
}

test "what express costs is shown even if no round is express" with scenarios {
  catalog = """
    file,tape,number,offset,size,health
    a,A1,1,0,9000000000,healthy
    m,A1,2,9000000000,600000000,healthy

    """
  stdout = """
    Reads 2 files from 1 tape on 1 drive. Unavailable: 1.
    Reading and winding take 0:00:54 of drive time, against 0:00:54 by number.
    The last cartridge is put back after 0:01:55.
    Express makes 1 pass in 1 load. Without it, the last cartridge is put back after 0:01:55.

    customer  priority  read  unavailable   finish  without
    clinic           1     0            1        -        -
    lab              2     1            0  0:00:59  0:00:59
    studio           3     1            0  0:00:57  0:00:57

    """
  customers = "clinic,1\nlab,2\nstudio,3\n"
  requests = "clinic,gone\nlab,m\nstudio,a\n"
  expect_summary(catalog, customers, requests, stdout, 1, " --express 1")
}

test "with express, the read lists number the passes, and the arm's list has every trip"
    with scenarios {
  with_example(() => {
    write_file("catalog.csv", back_to_back([("A", "u a"), ("B", "v b:6000"), ("C", "c:24000")]))
    write_file("customers.csv", "customer,priority\nclinic,1\nlab,2\nstudio,3\n")
    write_file("requests.csv", "customer,file\nclinic,u\nclinic,v\nlab,b\nlab,c\nstudio,a\n")
    expect run_command(arguments + " --express 2").exit_code == 0
    expect text_of("plan/drive-1.csv") == """
      tape,number,file,start,end,pass
      A,1,u,27.000,29.000,1
      C,1,c,93.700,173.700,3

      """
    expect text_of("plan/drive-2.csv") == """
      tape,number,file,start,end,pass
      B,1,v,39.000,41.000,2
      B,2,b,46.700,66.700,4
      A,2,a,145.400,147.400,5

      """
    expect text_of("plan/arm.csv") == """
      action,tape,drive,start,end
      fetch,A,1,0.000,12.000
      fetch,B,2,12.000,24.000
      return,A,1,54.700,66.700
      fetch,C,1,66.700,78.700
      return,B,2,104.400,116.400
      fetch,A,2,116.400,128.400
      return,A,2,174.300,186.300
      return,C,1,246.200,258.200

      """
    expect text_of("plan/finish-times.csv") == """
      customer,priority,files_read,files_unavailable,finish
      clinic,1,2,0,41.000
      lab,2,2,0,173.700
      studio,3,1,0,147.400

      """
  })
}

test "express with nothing to read makes no passes" with scenarios {
  with_example(() => {
    write_file("requests.csv", "customer,file\n")
    expect run_command(arguments + " --express 1").stdout.lines()[3]
      == "Express makes 0 passes in 0 loads. Without it, the last cartridge is put back after 0:00:00."
  })
}

test "express takes any whole number from 1 up" with scenarios {
  with_example(() => {
    expected = run_command(arguments.replace("--out plan", "--out usual") + " --express 2")
    expect run_command(arguments + " --express 99999999999999999999") == expected
  })
}

test "anything else is refused by the option's name, and saves nothing" with scenarios {
  option = each(" 0", " -1", " 1.5", " 1e3", " one", " -99999999999999999999", "=", "")
  with_example(() => {
    result = run_command(arguments + " --express" + option)
    expect result.exit_code == 2 and result.stdout == ""
    expect result.stderr.lines()[0].contains("--express")
    expect read_file("plan/arm.csv") is none
  })
}

// A1 and B1 each hold both files, C1 and D1 one each, and E1 a file that nobody requests.
const five_tapes = """
  file,tape,number,offset,size,health
  a,A1,1,0,3000000000,healthy
  b,A1,2,3000000000,6000000000,healthy
  a,B1,7,10000000000,3000000000,healthy
  b,B1,8,13000000000,6000000000,healthy
  a,C1,4,5000000000,3000000000,healthy
  b,D1,2,20000000000,6000000000,healthy
  old,E1,1,0,1000000000,healthy

  """

test "an avoided cartridge's files are read from another" with scenarios {
  stdout = """
    Reads 2 files from 1 tape on 1 drive. Unavailable: 0.
    Reading and winding take 0:01:33 of drive time, against 0:01:33 by number.
    The last cartridge is put back after 0:02:34.

    customer  priority  read  unavailable   finish
    studio           1     2            0  0:01:19

    """
  expect_summary(five_tapes, "studio,1\n", "studio,a\nstudio,b\n", stdout, 1, " --avoid A1")
}

test "several are avoided, in any order, even if that takes more tapes" with scenarios {
  stdout = """
    Reads 2 files from 2 tapes on 2 drives. Unavailable: 0.
    Reading and winding take 0:02:37 of drive time, against 0:02:37 by number.
    The last cartridge is put back after 0:03:10.

    customer  priority  read  unavailable   finish
    clinic           1     1            0  0:00:49
    studio           2     1            0  0:01:41

    """
  options = each(" --avoid B1 --avoid A1 --avoid B1", " --avoid A1 --avoid B1")
  expect_summary(five_tapes, "clinic,1\nstudio,2\n", "clinic,a\nstudio,b\n", stdout, 2, options)
}

test "it's fine to avoid a cartridge that has no requested file, or isn't needed" with scenarios {
  stdout = """
    Reads 2 files from 1 tape on 1 drive. Unavailable: 0.
    Reading and winding take 0:00:51 of drive time, against 0:00:51 by number.
    The last cartridge is put back after 0:01:52.

    customer  priority  read  unavailable   finish
    studio           1     2            0  0:00:57

    """
  options = " --avoid E1 --avoid D1"
  expect_summary(five_tapes, "studio,1\n", "studio,a\nstudio,b\n", stdout, 1, options)
}

test "a damaged copy doesn't stand in for an avoided one" with scenarios {
  catalog = """
    file,tape,number,offset,size,health
    a,A1,1,0,3000000000,healthy
    m,A1,2,3000000000,1000000000,damaged
    a,B1,1,0,3000000000,damaged
    a,C1,9,40000000000,3000000000,healthy

    """
  stdout = """
    Reads 1 file from 1 tape on 1 drive. Unavailable: 2.
    Reading and winding take 0:03:01 of drive time, against 0:03:01 by number.
    The last cartridge is put back after 0:04:02.

    customer  priority  read  unavailable   finish
    museum           1     1            2  0:01:59

    """
  expect_summary(catalog, "museum,1\n", "museum,a\nmuseum,m\nmuseum,z\n", stdout, 1, " --avoid A1")
}

test "it's avoided in every round, and in the plan that express is compared with" with scenarios {
  catalog = """
    file,tape,number,offset,size,health
    u,A1,1,0,3000000000,healthy
    x,A1,2,3000000000,30000000000,healthy
    y,A1,3,33000000000,6000000000,healthy
    u,B1,1,2000000000,3000000000,healthy
    x,B1,2,5000000000,30000000000,healthy
    y,C1,5,10000000000,6000000000,healthy

    """
  stdout = """
    Reads 3 files from 2 tapes on 1 drive. Unavailable: 0.
    Reading and winding take 0:04:50 of drive time, against 0:04:50 by number.
    The last cartridge is put back after 0:06:52.
    Express makes 3 passes in 2 loads. Without it, the last cartridge is put back after 0:06:27.

    customer  priority  read  unavailable   finish  without
    clinic           1     1            0  0:00:43  0:00:43
    studio           2     2            0  0:05:43  0:05:19

    """
  requests = "clinic,u\nstudio,x\nstudio,y\n"
  expect_summary(catalog, "clinic,1\nstudio,2\n", requests, stdout, 1, " --express 1 --avoid A1")
}

// The studio wants the files a and b.
fn with_catalog(catalog: Str, scene: fn()) {
  with_example(() => {
    write_file("catalog.csv", catalog)
    write_file("requests.csv", "customer,file\nstudio,a\nstudio,b\n")
    scene()
  })
}

test "a label that no row has is refused by name, and saves nothing" with scenarios {
  (options, labels) = each(
    (" --avoid A1 --avoid A7", `"A7"`),
    (" --avoid b1", `"b1"`),
    (" --avoid A", `"A"`),
    (" --avoid A1,B1", `"A1,B1"`),
    (" --avoid=", `""`),
    (" --avoid Z9 --avoid A7 --avoid Z9", `"A7" or "Z9"`),
  )
  with_catalog(five_tapes, () => {
    stderr = "tape-restore: catalog.csv: no row has the tape {labels}, given to --avoid\n"
    expect run_command(arguments + options) == CommandResult { exit_code: 2, stderr }
    expect read_file("plan/arm.csv") is none
  })
}

test "an avoided cartridge's rows are refused as usual" with scenarios {
  (row, message) = each(
    ("b,A1,1,3000000000,", "this tape already has a file with this number"),
    ("b,A1,2,9000000000000,", "this copy runs past the end of the tape"),
    (
      "b,a1,2,3000000000,",
      "this tape's label differs from an earlier one only in case, spaces or encoding",
    ),
  )
  with_catalog(five_tapes.replace("b,A1,2,3000000000,", row), () => {
    stderr = "tape-restore: catalog.csv: line 3: {message}\n"
    expect run_command(arguments + " --avoid A1") == CommandResult { exit_code: 2, stderr }
  })
}

test "an invisible character doesn't make a second cartridge" with scenarios {
  label = each("T1\u{200b}", "t\u{ad}1 \u{2060}")
  catalog = """
    file,tape,number,offset,size,health
    a,T1,1,0,1000000000,healthy
    b,{label},2,1000000000,1000000000,healthy

    """
  with_catalog(catalog, () => {
    stderr = "tape-restore: catalog.csv: line 3: this tape's label differs from an earlier one only in case, spaces or encoding\n"
    expect run_tool() == CommandResult { exit_code: 2, stderr }
    expect read_file("plan/arm.csv") is none
  })
}

fn warning(label: Str, files: Str) -> Text {
  "tape-restore: \"{label}\" is loaded despite --avoid, for {files} with healthy copies only on avoided cartridges\n"
}

test "a file whose only healthy copy is on an avoided cartridge is still read, alone"
    with scenarios {
  catalog = back_to_back([("A", "a b"), ("B", "b")]) + "a,B,2,600000000,600000000,damaged\n"
  with_catalog(catalog, () => {
    result = run_command(arguments + " --avoid A")
    expect result.exit_code == 0 and result.stderr == warning("A", "1 file")
    expect text_of("plan/drive-1.csv") == "tape,number,file,start,end\nA,1,a,27.000,29.000\n"
    expect text_of("plan/drive-2.csv") == "tape,number,file,start,end\nB,1,b,39.000,41.000\n"
    expect text_of("plan/unavailable.csv") == "file,reason\n"
  })
}

test "if all are avoided, the plan is the usual one, with a warning for each that it loads"
    with scenarios {
  express = each("", " --express 1")
  with_example(() => {
    usual = run_command(arguments.replace("--out plan", "--out usual") + express)
    all = " --avoid A00004 --avoid A00003 --avoid A00002 --avoid A00001"
    stderr =
      warning("A00001", "3 files") + warning("A00004", "1 file") + warning("A00003", "2 files")
    expect run_command(arguments + express + all) == CommandResult { ..usual, stderr }
  })
}

test "a name with quotes, commas and line breaks is written as it was read" with scenarios {
  name = "\"=a,\"\"b\"\"\r\nc\""
  with_example(() => {
    write_file("requests.csv", "file,customer\r\n{name},clinic")
    write_file("catalog.csv", text_of("catalog.csv").replace("payroll/2019.zip", name))
    expect run_tool().exit_code == 0
    expect text_of("plan/drive-1.csv").ends_with("\nA00002,3,{name},36.200,39.200\n")
    expect read_file("plan/drive-2.csv") is none
  })
}

test "two columns that aren't used may have one name" with scenarios {
  with_example(() => {
    write_file("requests.csv", "id,customer,id,file\n1,clinic,2,scans/jan.tar\n")
    expect run_tool().stdout.starts_with("Reads 1 file from 1 tape on 1 drive. Unavailable: 0.")
  })
}

test "a second list of requests doesn't replace the first, and nor is --express given twice"
    with scenarios {
  (options, name) =
    each((" --requests more.csv", "--requests"), (" --express 1 --express 1", "--express"))
  with_example(() => {
    write_file("more.csv", "customer,file\nstudio,scans/jan.tar\n")
    expect_refused_twice(arguments + options, name)
  })
}

// The options come from the help, so one that's added later is tried too.
test "no option's value is dropped: all but --avoid are refused if they're given twice"
    with scenarios {
  (second, joiner) = (each("1", "2"), each(" ", "="))
  with_example(() => {
    lines = run_command("--help").stdout.lines().filter(line => line.starts_with("  --"))
    options = lines.filter_map(line => line.words().first()).filter(name => name != "--avoid")
    expect options.size >= 6
    for option in options {
      first = if arguments.contains("{option} ") { "" } else { " {option} 1" }
      expect_refused_twice("{arguments}{first} {option}{joiner}{second}", option)
      expect_refused_twice("{option}{joiner}{second} {arguments}{first}", option)
    }
  })
}

fn expect_refused_twice(command: Str, option: Str) {
  stderr = "tape-restore: {option} was given twice (see --help)\n"
  expect run_command(command) == CommandResult { exit_code: 2, stderr }
  expect read_file("plan/arm.csv") is none
}

type Column = id | note | customer | priority | file | tape | health

test "added columns change nothing, unless they repeat one that's used, which is refused" (
  added: List<(Column, u8)>,
) with scenarios {
  name = each("customers.csv", "requests.csv", "catalog.csv")
  with_example(() => {
    expected = run_command(arguments.replace("--out plan", "--out usual"))
    var rows = text_of(name).lines().map(line => line.split(',').map(cell => Text(cell)))
    used = rows[0]
    for (column, position) in added {
      place = Int(position) % (rows[0].size + 1)
      for i, edit row in rows {
        row.insert(place, if i == 0 { column.name } else { "7" })
      }
    }

    write_file(name, rows.map(row => row.join(",")).join("\n"))
    if used.first_where(column => rows[0].count(other => other == column) > 1) is some(repeated) {
      stderr = "tape-restore: {name}: the header has more than one column \"{repeated}\"\n"
      expect run_tool() == CommandResult { exit_code: 2, stderr }
    } else {
      expect run_tool() == expected
    }
  })
}

test "with nothing to read, no customer has a finish time" with scenarios {
  with_example(() => {
    write_file("requests.csv", "customer,file\nclinic,gone\n")
    expect run_tool().stdout.starts_with("Reads 0 files from 0 tapes on 0 drives. Unavailable: 1.")
    expect text_of("plan/finish-times.csv")
      .ends_with("\nclinic,1,0,1,\nstudio,2,0,0,\nmuseum,2,0,0,\n")
  })
}

test "an earlier plan is never replaced" with scenarios {
  with_example(() => {
    expect run_tool().exit_code == 0
    earlier = text_of("plan/arm.csv")
    write_file("requests.csv", "customer,file\n")
    stderr = "tape-restore: can't save the plan in plan: it already exists\n"
    expect run_tool() == CommandResult { exit_code: 3, stderr }
    expect text_of("plan/arm.csv") == earlier
  })
}

test "whatever fails, there's a whole plan or none" with scenarios {
  with_example(() => check_all_or_nothing(arguments))
}

test "two plans for one folder at once are never mixed" with scenarios {
  with_example(() => {
    write_file("other.csv", "customer,file\nclinic,scans/jan.tar\n")
    check_concurrent(arguments, arguments.replace("requests.csv", "other.csv"), busy: ["busy"])
  })
}

table Mistake | file: Str       | right: Str    | wrong: Str    | message: Str {
  no_drives   | "library.json"  | `"drives": 2` | `"drives": 0` | `"drives": must be at least 1`
  no_priority | "customers.csv" | "studio,2"    | "studio,0"    | "priority: must be at least 1, on line 3"
  stranger    | "requests.csv"  | "museum"      | "zoo"         | "line 7: this customer isn't in the customers file"
  open_quote  | "requests.csv"  | "maps/1950"   | `"maps`       | "line 9: a quote isn't closed"
  blank_tape  | "catalog.csv"   | "A00004"      | ""            | "tape: can't be blank, on line 11"
  same_number | "catalog.csv"   | ",951,"       | ",950,"       | "line 5: this tape already has a file with this number"
}

test "a mistake in the input is reported with its place" with scenarios {
  mistake = each(Mistake.all)
  with_example(() => {
    write_file(mistake.file, text_of(mistake.file).replace(mistake.right, mistake.wrong))
    stderr = "tape-restore: {mistake.file}: {mistake.message}\n"
    expect run_tool() == CommandResult { exit_code: 2, stderr }
  })
}

test "an empty catalog is refused, and doesn't make every file unavailable" with scenarios {
  with_example(() => {
    write_file("catalog.csv", "")
    stderr = "tape-restore: catalog.csv: the header has no column \"file\"\n"
    expect run_tool() == CommandResult { exit_code: 2, stderr }
  })
}

test "damaged input is planned or refused, and never crashes the tool" (
  which: u8,
  position: u16,
  new_byte: u8?,
) with scenarios {
  (name, contents) = example[Int(which) % example.size]
  var damaged = copy contents
  index = Int(position) % damaged.size
  if new_byte is some(byte) { damaged[index] = byte } else { damaged.truncate(index) }
  with_example(() => {
    write_file(name, damaged)
    expect run_tool().exit_code is 0 | 2
  })
}
