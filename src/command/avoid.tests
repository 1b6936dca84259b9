// The option --avoid.
import server/scenarios { CommandResult, read_file, run_command, write_file }
import ../main { arguments, expect_summary, text_of, with_catalog, with_example, write_drives }
import ./catalogs { back_to_back }

// A1 and B1 each hold both files, C1 and D1 one each, and E1 a file that nobody requests.
const five_tapes = """
  file,tape,number,offset,size,health
  a,A1,1,0,3000000000,healthy
  b,A1,2,3000000000,6000000000,healthy
  a,B1,7,10000000000,3000000000,healthy
  b,B1,8,13000000000,6000000000,healthy
  a,C1,4,5000000000,3000000000,healthy
  b,D1,2,20000000000,6000000000,healthy
  old,E1,1,0,1000000000,healthy

  """

fn warning(label: Str, files: Str) -> Text {
  "tape-restore: \"{label}\" is loaded despite --avoid, for {files} with healthy copies only on avoided cartridges\n"
}

test "an avoided cartridge's files are read from another" with scenarios {
  stdout = """
    Reads 2 files from 1 tape on 1 drive. Unavailable: 0.
    Reading and winding take 0:01:33 of drive time, against 0:01:33 by number.
    The last cartridge is put back after 0:02:34.

    customer  priority  read  unavailable   finish
    studio           1     2            0  0:01:19

    """
  expect_summary(five_tapes, "studio,1\n", "studio,a\nstudio,b\n", stdout, 1, " --avoid A1")
}

test "several cartridges are avoided, in any order, even if that takes more tapes" with scenarios {
  stdout = """
    Reads 2 files from 2 tapes on 2 drives. Unavailable: 0.
    Reading and winding take 0:02:37 of drive time, against 0:02:37 by number.
    The last cartridge is put back after 0:03:10.

    customer  priority  read  unavailable   finish
    clinic           1     1            0  0:00:49
    studio           2     1            0  0:01:41

    """
  options = each(" --avoid B1 --avoid A1 --avoid B1", " --avoid A1 --avoid B1")
  expect_summary(five_tapes, "clinic,1\nstudio,2\n", "clinic,a\nstudio,b\n", stdout, 2, options)
}

test "it's fine to avoid a cartridge that has no requested file, or isn't needed" with scenarios {
  stdout = """
    Reads 2 files from 1 tape on 1 drive. Unavailable: 0.
    Reading and winding take 0:00:51 of drive time, against 0:00:51 by number.
    The last cartridge is put back after 0:01:52.

    customer  priority  read  unavailable   finish
    studio           1     2            0  0:00:57

    """
  options = " --avoid E1 --avoid D1"
  expect_summary(five_tapes, "studio,1\n", "studio,a\nstudio,b\n", stdout, 1, options)
}

test "a damaged copy doesn't stand in for an avoided one" with scenarios {
  catalog = """
    file,tape,number,offset,size,health
    a,A1,1,0,3000000000,healthy
    m,A1,2,3000000000,1000000000,damaged
    a,B1,1,0,3000000000,damaged
    a,C1,9,40000000000,3000000000,healthy

    """
  stdout = """
    Reads 1 file from 1 tape on 1 drive. Unavailable: 2.
    Reading and winding take 0:03:01 of drive time, against 0:03:01 by number.
    The last cartridge is put back after 0:04:02.

    customer  priority  read  unavailable   finish
    museum           1     1            2  0:01:59

    """
  expect_summary(catalog, "museum,1\n", "museum,a\nmuseum,m\nmuseum,z\n", stdout, 1, " --avoid A1")
}

test "a cartridge is avoided in every round, and in the plan that express is compared with"
    with scenarios {
  catalog = """
    file,tape,number,offset,size,health
    u,A1,1,0,3000000000,healthy
    x,A1,2,3000000000,30000000000,healthy
    y,A1,3,33000000000,6000000000,healthy
    u,B1,1,2000000000,3000000000,healthy
    x,B1,2,5000000000,30000000000,healthy
    y,C1,5,10000000000,6000000000,healthy

    """
  stdout = """
    Reads 3 files from 2 tapes on 1 drive. Unavailable: 0.
    Reading and winding take 0:04:50 of drive time, against 0:04:50 by number.
    The last cartridge is put back after 0:06:52.
    Express makes 3 passes in 2 loads. Without it, the last cartridge is put back after 0:06:27.

    customer  priority  read  unavailable   finish  without
    clinic           1     1            0  0:00:43  0:00:43
    studio           2     2            0  0:05:43  0:05:19

    """
  requests = "clinic,u\nstudio,x\nstudio,y\n"
  expect_summary(catalog, "clinic,1\nstudio,2\n", requests, stdout, 1, " --express 1 --avoid A1")
}

test "an avoided label that no row has is refused by name, and saves nothing" with scenarios {
  (options, labels) = each(
    (" --avoid A1 --avoid A7", `"A7"`),
    (" --avoid b1", `"b1"`),
    (" --avoid A", `"A"`),
    (" --avoid A1,B1", `"A1,B1"`),
    (" --avoid=", `""`),
    (" --avoid Z9 --avoid A7 --avoid Z9", `"A7" or "Z9"`),
  )
  with_catalog(five_tapes, () => {
    stderr = "tape-restore: catalog.csv: no row has the tape {labels}, given to --avoid\n"
    expect run_command(arguments + options) == CommandResult { exit_code: 2, stderr }
    expect read_file("plan/arm.csv") is none
  })
}

test "an avoided cartridge's rows are refused as usual" with scenarios {
  (row, message) = each(
    ("b,A1,1,3000000000,", "this tape already has a file with this number"),
    ("b,A1,2,9000000000000,", "this copy runs past the end of the tape"),
    (
      "b,a1,2,3000000000,",
      "this tape's label differs from an earlier one only in case, spaces or encoding",
    ),
  )
  with_catalog(five_tapes.replace("b,A1,2,3000000000,", row), () => {
    stderr = "tape-restore: catalog.csv: line 3: {message}\n"
    expect run_command(arguments + " --avoid A1") == CommandResult { exit_code: 2, stderr }
  })
}

test "a file whose only healthy copy is on an avoided cartridge is still read, alone"
    with scenarios {
  catalog = back_to_back([("A", "a b"), ("B", "b")]) + "a,B,2,600000000,600000000,damaged\n"
  with_catalog(catalog, () => {
    result = run_command(arguments + " --avoid A")
    expect result.exit_code == 0 and result.stderr == warning("A", "1 file")
    expect text_of("plan/drive-1.csv") == "tape,number,file,start,end\nA,1,a,27.000,29.000\n"
    expect text_of("plan/drive-2.csv") == "tape,number,file,start,end\nB,1,b,39.000,41.000\n"
    expect text_of("plan/unavailable.csv") == "file,reason\n"
  })
}

test "avoiding every cartridge gives the usual plan, with a warning for each that it loads"
    with scenarios {
  express = each("", " --express 1")
  with_example(() => {
    usual = run_command(arguments.replace("--out plan", "--out usual") + express)
    all = " --avoid A00004 --avoid A00003 --avoid A00002 --avoid A00001"
    stderr =
      warning("A00001", "3 files") + warning("A00004", "1 file") + warning("A00003", "2 files")
    expect run_command(arguments + express + all) == CommandResult { ..usual, stderr }
  })
}

test "an avoided cartridge that has to be loaded still comes first for an urgent file"
    with scenarios {
  catalog = """
    file,tape,number,offset,size,health
    a,A1,1,0,3000000000,healthy
    b,A1,2,3000000000,3000000000,healthy
    a,B1,1,0,3000000000,damaged
    b,B1,2,3000000000,3000000000,healthy

    """
  stdout = """
    Reads 2 files from 2 tapes on 1 drive. Unavailable: 0.
    Reading and winding take 0:00:51 of drive time, against 0:00:51 by number.
    The last cartridge is put back after 0:02:53.

    customer  priority  read  unavailable   finish
    clinic           1     1            0  0:00:37
    studio           2     1            0  0:02:05

    """
  with_catalog(catalog, () => {
    write_drives(1)
    write_file("customers.csv", "customer,priority\nclinic,1\nstudio,2\n")
    write_file("requests.csv", "customer,file\nclinic,a\nstudio,b\n")
    stderr = warning("A1", "1 file")
    expect run_command(arguments + " --avoid A1") == CommandResult { stdout, stderr }
  })
}
