// What the command prints and writes.
import server/scenarios { CommandResult, read_file, write_file }
import ../main { expect_summary, run_tool, text_of, with_example }

test "the example's summary" with scenarios {
  stdout = """
    Reads 6 files from 3 tapes on 2 drives. Unavailable: 2.
    Reading and winding take 0:07:23 of drive time, against 0:08:08 by number.
    The last cartridge is put back after 0:06:07.

    customer  priority  read  unavailable   finish
    clinic           1     2            0  0:01:04
    museum           2     1            2  0:01:23
    studio           2     3            0  0:04:45

    """
  with_example(() => { expect run_tool() == CommandResult { stdout } })
}

test "the example's files" with scenarios {
  with_example(() => {
    expect run_tool().exit_code == 0
    expect text_of("plan/drive-1.csv") == """
      tape,number,file,start,end
      A00001,3,scans/jan.tar,39.000,49.000
      A00001,950,scans/feb.tar,54.000,64.000
      A00001,21,film/reel-1.mov,123.000,143.000

      """
    expect text_of("plan/drive-2.csv") == """
      tape,number,file,start,end
      A00004,12,maps/1850.tif,81.000,83.000
      A00003,610,film/reel-3.mov,210.700,230.700
      A00003,40,film/reel-2.mov,264.200,284.200

      """
    expect text_of("plan/arm.csv") == """
      action,tape,drive,start,end
      fetch,A00001,1,0.000,12.000
      fetch,A00004,2,12.000,24.000
      return,A00004,2,148.700,160.700
      fetch,A00003,2,160.700,172.700
      return,A00001,1,259.500,271.500
      return,A00003,2,354.200,366.200

      """
    expect text_of("plan/finish-times.csv") == """
      customer,priority,files_read,files_unavailable,finish
      clinic,1,2,0,64.000
      museum,2,1,2,83.000
      studio,2,3,0,284.200

      """
    expect text_of("plan/unavailable.csv") == """
      file,reason
      maps/1900.tif,no healthy copy
      maps/1950.tif,not in the catalog

      """
  })
}

test "a name with quotes, commas and line breaks is written as it was read" with scenarios {
  name = "\"=a,\"\"b\"\"\r\nc\""
  with_example(() => {
    write_file("requests.csv", "file,customer\r\n{name},clinic")
    write_file("catalog.csv", text_of("catalog.csv").replace("payroll/2019.zip", name))
    expect run_tool().exit_code == 0
    expect text_of("plan/drive-1.csv").ends_with("\nA00002,3,{name},36.200,39.200\n")
    expect read_file("plan/drive-2.csv") is none
  })
}

test "with nothing to read, no customer has a finish time" with scenarios {
  with_example(() => {
    write_file("requests.csv", "customer,file\nclinic,gone\n")
    expect run_tool().stdout.starts_with("Reads 0 files from 0 tapes on 0 drives. Unavailable: 1.")
    expect text_of("plan/finish-times.csv")
      .ends_with("\nclinic,1,0,1,\nstudio,2,0,0,\nmuseum,2,0,0,\n")
  })
}

test "the summary compares the planned order with reading by number" with scenarios {
  catalog = """
    file,tape,number,offset,size,health
    a,T1,1,2000000000,1000000000,healthy
    b,T1,40,40000000000,1000000000,healthy
    c,T1,110,110000000000,1000000000,healthy
    d,T1,220,220000000000,1000000000,healthy

    """
  stdout = """
    Reads 4 files from 1 tape on 1 drive. Unavailable: 0.
    Reading and winding take 0:03:03 of drive time, against 0:03:51 by number.
    The last cartridge is put back after 0:04:04.

    customer  priority  read  unavailable   finish
    studio           1     4            0  0:02:06

    """
  expect_summary(catalog, "studio,1\n", "studio,a\nstudio,b\nstudio,c\nstudio,d\n", stdout)
}

test "a damaged file and an unlisted one both count as unavailable" with scenarios {
  catalog = """
    file,tape,number,offset,size,health
    a,T1,1,0,1000000000,damaged
    b,T1,2,1000000000,1000000000,healthy

    """
  stdout = """
    Reads 0 files from 0 tapes on 0 drives. Unavailable: 2.
    Reading and winding take 0:00:00 of drive time, against 0:00:00 by number.
    The last cartridge is put back after 0:00:00.

    customer  priority  read  unavailable  finish
    clinic           1     0            2       -
    studio           2     0            0       -

    """
  expect_summary(catalog, "clinic,1\nstudio,2\n", "clinic,a\nclinic,z\n", stdout, 2)
}
