// Mirrored tapes aren't both read at length.
import server/scenarios
import ../main { expect_summary }
import ./catalogs { mirrored, studio_wants }

test "mirrored tapes aren't both read at length, in any order of the requests" with scenarios {
  six = mirrored(6, 600, [0, 10_000], "A4 B6")
  twelve = mirrored(12, 300, [0, 30_000], "A9 B11")
  ten = mirrored(10, 900, [0, 30_000], "A8 A10 B9")
  nearer_on_b = mirrored(4, 3000, [30_000, 0], "A4 B1")
  cases = [
    (six, "5 3 4 2 6 1", "0:01:17", "0:03:19", "0:02:35"),
    (six, "1 2 3 4 5 6", "0:01:17", "0:03:19", "0:02:35"),
    (twelve, "11 5 1 8 7 9 3 10 6 2 4 12", "0:02:38", "0:04:40", "0:03:56"),
    (ten, "4 8 10 9 2 3 7 6 5 1", "0:03:30", "0:05:32", "0:04:40"),
    (nearer_on_b, "3 1 4 2", "0:03:25", "0:05:27", "0:04:27"),
  ]

  (catalog, numbers, drive_time, end, finish) = cases[each(0..5)]
  count = "{numbers.words().count()}"
  stdout = """
    Reads {count} files from 2 tapes on 1 drive. Unavailable: 0.
    Reading and winding take {drive_time} of drive time, against {drive_time} by number.
    The last cartridge is put back after {end}.

    customer  priority  read  unavailable   finish
    studio           1  {count.pad_start(4)}            0  {finish}

    """
  expect_summary(catalog, "studio,1\n", studio_wants(numbers), stdout)
}

test "a pair of mirrors is read the quicker way round, though that's against its labels"
    with scenarios {
  catalog = """
    file,tape,number,offset,size,health
    f1,A1,1,10000000000,600000000,healthy
    f2,A1,2,10600000000,900000000,healthy
    f3,A1,3,11500000000,300000000,healthy
    f4,A1,4,11800000000,300000000,healthy
    f5,A1,5,12100000000,900000000,healthy
    f6,A1,6,13000000000,600000000,damaged
    f1,B1,1,0,600000000,healthy
    f2,B1,2,600000000,900000000,damaged
    f3,B1,3,1500000000,300000000,healthy
    f4,B1,4,1800000000,300000000,healthy
    f5,B1,5,2100000000,900000000,healthy
    f6,B1,6,3000000000,600000000,healthy

    """
  stdout = """
    Reads 6 files from 2 tapes on 1 drive. Unavailable: 0.
    Reading and winding take 0:01:14 of drive time, against 0:01:14 by number.
    The last cartridge is put back after 0:03:16.

    customer  priority  read  unavailable   finish
    studio           1     6            0  0:02:32

    """
  expect_summary(catalog, "studio,1\n", studio_wants("1 2 3 4 5 6"), stdout)
}

test "three tapes that only share files through one of them are read in their quickest order"
    with scenarios {
  catalog = """
    file,tape,number,offset,size,health
    f1,A1,1,0,300000000,healthy
    f2,A1,2,300000000,600000000,damaged
    f3,A1,3,900000000,900000000,damaged
    f4,A1,4,1800000000,1800000000,damaged
    f5,A1,5,3600000000,300000000,healthy
    f1,B1,1,10000000000,300000000,damaged
    f2,B1,2,10300000000,600000000,healthy
    f3,B1,3,10900000000,900000000,damaged
    f4,B1,4,11800000000,1800000000,healthy
    f5,B1,5,13600000000,300000000,healthy
    f1,C1,1,3000000000,300000000,damaged
    f2,C1,2,3300000000,600000000,damaged
    f3,C1,3,3900000000,900000000,healthy
    f4,C1,4,4800000000,1800000000,healthy
    f5,C1,5,6600000000,300000000,damaged

    """
  stdout = """
    Reads 5 files from 3 tapes on 1 drive. Unavailable: 0.
    Reading and winding take 0:01:34 of drive time, against 0:01:34 by number.
    The last cartridge is put back after 0:04:37.

    customer  priority  read  unavailable   finish
    studio           1     5            0  0:04:00

    """
  expect_summary(catalog, "studio,1\n", studio_wants("1 2 3 4 5"), stdout)
}

test "mirrored tapes aren't both read at length for two priorities" with scenarios {
  requests = "clinic,f5\nstudio,f3\nclinic,f4\n" + studio_wants("2 6 1")
  stdout = """
    Reads 6 files from 2 tapes on 1 drive. Unavailable: 0.
    Reading and winding take 0:01:20 of drive time, against 0:01:20 by number.
    The last cartridge is put back after 0:03:22.

    customer  priority  read  unavailable   finish
    clinic           1     2            0  0:00:57
    studio           2     4            0  0:02:39

    """
  expect_summary(mirrored(6, 600, [0, 10_000], "A4 B6"), "clinic,1\nstudio,2\n", requests, stdout)
}
