// The option --express.
import server/scenarios { read_file, run_command, write_file }
import ../main { arguments, expect_summary, text_of, with_example }
import ./catalogs { back_to_back }

test "express reads the urgent files of both tapes first, even if somebody finishes later"
    with scenarios {
  catalog = """
    file,tape,number,offset,size,health
    u,A1,1,0,300000000,healthy
    a,A1,2,300000000,40000000000,healthy
    v,B1,1,10000000000,300000000,healthy
    b,B1,2,10300000000,24000000000,healthy

    """
  stdout = """
    Reads 4 files from 2 tapes on 1 drive. Unavailable: 0.
    Reading and winding take 0:07:22 of drive time, against 0:07:22 by number.
    The last cartridge is put back after 0:11:26.
    Express makes 4 passes in 4 loads. Without it, the last cartridge is put back after 0:08:34.

    customer  priority  read  unavailable   finish  without
    clinic           1     2            0  0:01:56  0:04:24
    studio           2     1            0  0:05:34  0:06:37
    museum           3     1            0  0:09:41  0:02:10

    """
  customers = "clinic,1\nstudio,2\nmuseum,3\n"
  requests = "clinic,u\nclinic,v\nstudio,a\nmuseum,b\n"
  expect_summary(catalog, customers, requests, stdout, 1, " --express 1")
}

test "a cartridge stays for its next pass, and a shared file counts for everyone" with scenarios {
  catalog = """
    file,tape,number,offset,size,health
    a,A1,1,0,9000000000,healthy
    u,A1,2,30000000000,600000000,healthy
    x,A1,3,31000000000,1000000000,damaged

    """
  stdout = """
    Reads 2 files from 1 tape on 1 drive. Unavailable: 1.
    Reading and winding take 0:02:59 of drive time, against 0:02:59 by number.
    The last cartridge is put back after 0:04:00.
    Express makes 2 passes in 1 load. Without it, the last cartridge is put back after 0:03:21.

    customer  priority  read  unavailable   finish  without
    clinic           1     1            1  0:01:31  0:01:43
    studio           2     2            0  0:03:05  0:01:43
    museum           2     0            1        -        -

    """
  customers = "clinic,1\nstudio,2\nmuseum,2\n"
  requests = "clinic,u\nclinic,x\nstudio,a\nstudio,u\nmuseum,x\n"
  expect_summary(catalog, customers, requests, stdout, 2, " --express 1")
}

test "later passes are given out while one waits for its cartridge's rewind" with scenarios {
  catalog = """
    file,tape,number,offset,size,health
    u,A1,1,0,30000000000,healthy
    m,A1,2,30000000000,3000000000,healthy
    b,B1,1,0,6000000000,healthy

    """
  stdout = """
    Reads 3 files from 2 tapes on 2 drives. Unavailable: 0.
    Reading and winding take 0:05:38 of drive time, against 0:05:38 by number.
    The last cartridge is put back after 0:06:04.
    Express makes 3 passes in 2 loads. Without it, the last cartridge is put back after 0:04:00.

    customer  priority  read  unavailable   finish  without
    clinic           1     1            0  0:02:07  0:02:07
    lab              2     1            0  0:04:22  0:02:17
    studio           3     1            0  0:00:59  0:00:59

    """
  customers = "clinic,1\nlab,2\nstudio,3\n"
  requests = "clinic,u\nlab,m\nstudio,b\n"
  expect_summary(catalog, customers, requests, stdout, 2, " --express 2")
}

test "a cartridge that made room is fetched again" with scenarios {
  catalog = """
    file,tape,number,offset,size,health
    u,A1,1,0,300000000,healthy
    a,A1,2,300000000,12000000000,healthy
    m,B1,1,0,6000000000,healthy
    n,C1,1,0,24000000000,healthy

    """
  stdout = """
    Reads 4 files from 3 tapes on 2 drives. Unavailable: 0.
    Reading and winding take 0:03:58 of drive time, against 0:03:58 by number.
    The last cartridge is put back after 0:04:17.
    Express makes 4 passes in 4 loads. Without it, the last cartridge is put back after 0:04:59.

    customer  priority  read  unavailable   finish  without
    clinic           1     1            0  0:00:28  0:00:28
    lab              2     1            0  0:00:59  0:00:59
    bank             3     1            0  0:02:53  0:03:35
    studio           4     1            0  0:02:56  0:01:08

    """
  customers = "clinic,1\nlab,2\nbank,3\nstudio,4\n"
  requests = "clinic,u\nlab,m\nbank,n\nstudio,a\n"
  expect_summary(catalog, customers, requests, stdout, 2, " --express 1")
}

test "an express round may use a tape that no other round does" with scenarios {
  catalog = """
    file,tape,number,offset,size,health
    u,A1,1,0,300000000,healthy
    a,A1,2,300000000,30000000000,healthy
    v,B1,1,0,300000000,healthy
    b,B1,2,300000000,21000000000,healthy
    u,C1,1,0,300000000,healthy
    v,C1,2,300000000,300000000,healthy

    """
  stdout = """
    Reads 4 files from 3 tapes on 1 drive. Unavailable: 0.
    Reading and winding take 0:04:46 of drive time, against 0:04:46 by number.
    The last cartridge is put back after 0:07:49.
    Express makes 3 passes in 3 loads. Without it, the last cartridge is put back after 0:06:43.

    customer  priority  read  unavailable   finish  without
    clinic           1     2            0  0:00:29  0:03:26
    studio           2     1            0  0:03:15  0:05:06
    museum           3     1            0  0:06:30  0:01:38

    """
  customers = "clinic,1\nstudio,2\nmuseum,3\n"
  requests = "clinic,u\nclinic,v\nstudio,a\nmuseum,b\n"
  expect_summary(catalog, customers, requests, stdout, 1, " --express 1")
}

test "only the express priorities that have a file to read get a round" with scenarios {
  catalog = """
    file,tape,number,offset,size,health
    u,A1,1,40000000000,300000000,healthy
    v,B1,1,0,300000000,healthy
    m,A1,2,45000000000,600000000,healthy
    a,B1,2,300000000,30000000000,healthy

    """
  stdout = """
    Reads 4 files from 2 tapes on 1 drive. Unavailable: 0.
    Reading and winding take 0:08:42 of drive time, against 0:08:42 by number.
    The last cartridge is put back after 0:11:45.
    Express makes 4 passes in 3 loads. Without it, the last cartridge is put back after 0:07:57.

    customer  priority  read  unavailable   finish  without
    clinic           1     2            0  0:02:56  0:04:40
    lab              3     2            0  0:05:53  0:04:40
    studio           7     2            0  0:10:08  0:06:20

    """
  customers = "clinic,1\nlab,3\nstudio,7\n"
  requests = "clinic,u\nclinic,v\nlab,m\nlab,v\nstudio,a\nstudio,m\n"
  expect_summary(catalog, customers, requests, stdout, 1, " --express 5")
}

test "what express costs is shown even if no round is express" with scenarios {
  catalog = """
    file,tape,number,offset,size,health
    a,A1,1,0,9000000000,healthy
    m,A1,2,9000000000,600000000,healthy

    """
  stdout = """
    Reads 2 files from 1 tape on 1 drive. Unavailable: 1.
    Reading and winding take 0:00:54 of drive time, against 0:00:54 by number.
    The last cartridge is put back after 0:01:55.
    Express makes 1 pass in 1 load. Without it, the last cartridge is put back after 0:01:55.

    customer  priority  read  unavailable   finish  without
    clinic           1     0            1        -        -
    lab              2     1            0  0:00:59  0:00:59
    studio           3     1            0  0:00:57  0:00:57

    """
  customers = "clinic,1\nlab,2\nstudio,3\n"
  requests = "clinic,gone\nlab,m\nstudio,a\n"
  expect_summary(catalog, customers, requests, stdout, 1, " --express 1")
}

test "with express, the read lists number the passes, and the arm's list has every trip"
    with scenarios {
  with_example(() => {
    write_file("catalog.csv", back_to_back([("A", "u a"), ("B", "v b:6000"), ("C", "c:24000")]))
    write_file("customers.csv", "customer,priority\nclinic,1\nlab,2\nstudio,3\n")
    write_file("requests.csv", "customer,file\nclinic,u\nclinic,v\nlab,b\nlab,c\nstudio,a\n")
    expect run_command(arguments + " --express 2").exit_code == 0
    expect text_of("plan/drive-1.csv") == """
      tape,number,file,start,end,pass
      A,1,u,27.000,29.000,1
      C,1,c,93.700,173.700,3

      """
    expect text_of("plan/drive-2.csv") == """
      tape,number,file,start,end,pass
      B,1,v,39.000,41.000,2
      B,2,b,46.700,66.700,4
      A,2,a,145.400,147.400,5

      """
    expect text_of("plan/arm.csv") == """
      action,tape,drive,start,end
      fetch,A,1,0.000,12.000
      fetch,B,2,12.000,24.000
      return,A,1,54.700,66.700
      fetch,C,1,66.700,78.700
      return,B,2,104.400,116.400
      fetch,A,2,116.400,128.400
      return,A,2,174.300,186.300
      return,C,1,246.200,258.200

      """
    expect text_of("plan/finish-times.csv") == """
      customer,priority,files_read,files_unavailable,finish
      clinic,1,2,0,41.000
      lab,2,2,0,173.700
      studio,3,1,0,147.400

      """
  })
}

test "express with nothing to read makes no passes" with scenarios {
  with_example(() => {
    write_file("requests.csv", "customer,file\n")
    expect run_command(arguments + " --express 1").stdout.lines()[3]
      == "Express makes 0 passes in 0 loads. Without it, the last cartridge is put back after 0:00:00."
  })
}

test "express takes any whole number from 1 up" with scenarios {
  with_example(() => {
    expected = run_command(arguments.replace("--out plan", "--out usual") + " --express 2")
    expect run_command(arguments + " --express 99999999999999999999") == expected
  })
}

test "any other value of --express than a whole number from 1 up is refused, and saves nothing"
    with scenarios {
  option = each(" 0", " -1", " 1.5", " 1e3", " one", " -99999999999999999999", "=", "")
  with_example(() => {
    result = run_command(arguments + " --express" + option)
    expect result.exit_code == 2 and result.stdout == ""
    expect result.stderr.lines()[0].contains("--express")
    expect read_file("plan/arm.csv") is none
  })
}
