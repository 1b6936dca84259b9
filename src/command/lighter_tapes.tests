// Urgent files are read from lighter tapes, where that pays.
import server/scenarios
import ../main { expect_summary }
import ./catalogs { back_to_back, busy_studio }

test "an urgent file is read from the lighter of two loaded tapes" with scenarios {
  catalog = back_to_back([("A", "f1 f2 f3 u"), ("B", "g x u")])
  stdout = """
    Reads 5 files from 2 tapes on 1 drive. Unavailable: 0.
    Reading and winding take 0:04:15 of drive time, against 0:04:15 by number.
    The last cartridge is put back after 0:06:17.

    customer  priority  read  unavailable   finish
    clinic           1     1            0  0:00:33
    studio           2     4            0  0:04:11

    """
  expect_summary(catalog, "clinic,1\nstudio,2\n", "{busy_studio}clinic,u\n", stdout)
}

test "with two drives, an urgent file that others want too is read from the lighter tape"
    with scenarios {
  catalog = back_to_back([("A", "f1 f2 f3 u"), ("B", "g x u")])
  stdout = """
    Reads 5 files from 2 tapes on 2 drives. Unavailable: 0.
    Reading and winding take 0:04:15 of drive time, against 0:04:15 by number.
    The last cartridge is put back after 0:05:16.

    customer  priority  read  unavailable   finish
    clinic           1     1            0  0:00:33
    studio           2     5            0  0:03:09

    """
  expect_summary(catalog, "clinic,1\nstudio,2\n", "{busy_studio}studio,u\nclinic,u\n", stdout, 2)
}

test "an urgent file stays on a busy tape where it's read sooner" with scenarios {
  catalog = back_to_back([("A", "u f1 f2 f3"), ("B", "g far u")])
  stdout = """
    Reads 5 files from 2 tapes on 1 drive. Unavailable: 0.
    Reading and winding take 0:04:12 of drive time, against 0:04:12 by number.
    The last cartridge is put back after 0:06:14.

    customer  priority  read  unavailable   finish
    clinic           1     1            0  0:00:29
    studio           2     4            0  0:05:36

    """
  expect_summary(catalog, "clinic,1\nstudio,2\n", "{busy_studio}clinic,u\n", stdout)
}

test "neither a damaged copy nor an extra tape is read to serve an urgent file" with scenarios {
  catalog = back_to_back([("A", "f1 f2 f3 u"), ("B", "g"), ("C", "u")])
    + "u,B,2,600000000,600000000,damaged\n"
  stdout = """
    Reads 5 files from 2 tapes on 1 drive. Unavailable: 0.
    Reading and winding take 0:04:12 of drive time, against 0:04:12 by number.
    The last cartridge is put back after 0:06:14.

    customer  priority  read  unavailable   finish
    clinic           1     1            0  0:02:59
    studio           2     4            0  0:05:36

    """
  expect_summary(catalog, "clinic,1\nstudio,2\n", "{busy_studio}clinic,u\n", stdout)
}

test "a file of a priority in between is read from the lighter tape" with scenarios {
  catalog = back_to_back([("A", "f1 f2 f3 u"), ("B", "g x u"), ("C", "w")])
  stdout = """
    Reads 6 files from 3 tapes on 1 drive. Unavailable: 0.
    Reading and winding take 0:04:21 of drive time, against 0:04:21 by number.
    The last cartridge is put back after 0:07:24.

    customer  priority  read  unavailable   finish
    clinic           1     1            0  0:00:29
    museum           2     1            0  0:01:40
    studio           3     4            0  0:05:17

    """
  requests = "{busy_studio}museum,u\nclinic,w\n"
  expect_summary(catalog, "clinic,1\nmuseum,2\nstudio,3\n", requests, stdout)
}
