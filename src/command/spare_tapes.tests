// Urgent customers don't wait for tapes that they can do without.
import server/scenarios
import ../main { expect_summary }
import ./catalogs { back_to_back, busy_studio }

const busy_studio_and_clinic = "{busy_studio}studio,h\nclinic,u\nclinic,v\n"

test "an urgent customer doesn't wait for a lighter tape that they don't need" with scenarios {
  catalog = back_to_back([("A", "f1 f2 f3 u v"), ("B", "u v g:3000"), ("C", "v h")])
  stdout = """
    Reads 7 files from 3 tapes on 1 drive. Unavailable: 0.
    Reading and winding take 0:04:37 of drive time, against 0:04:37 by number.
    The last cartridge is put back after 0:07:40.

    customer  priority  read  unavailable   finish
    clinic           1     2            0  0:00:31
    studio           2     5            0  0:07:01

    """
  expect_summary(catalog, "clinic,1\nstudio,2\n", busy_studio_and_clinic, stdout)
}

test "with two drives, an urgent customer doesn't wait for a lighter tape that they don't need"
    with scenarios {
  catalog = back_to_back([("A", "f1 f2 f3 u v"), ("B", "u v g:12000"), ("C", "h:9000 v")])
  stdout = """
    Reads 7 files from 3 tapes on 2 drives. Unavailable: 0.
    Reading and winding take 0:06:06 of drive time, against 0:06:06 by number.
    The last cartridge is put back after 0:05:16.

    customer  priority  read  unavailable   finish
    clinic           1     2            0  0:00:31
    studio           2     5            0  0:03:11

    """
  expect_summary(catalog, "clinic,1\nstudio,2\n", busy_studio_and_clinic, stdout, 2)
}

test "a needless tape in the light choice doesn't keep a customer on the busy one" with scenarios {
  catalog = back_to_back([("A", "f1 f2 f3 u v"), ("B", "u v g:24000"), ("C", "v h:21000")])
  stdout = """
    Reads 7 files from 3 tapes on 1 drive. Unavailable: 0.
    Reading and winding take 0:08:18 of drive time, against 0:08:18 by number.
    The last cartridge is put back after 0:11:21.

    customer  priority  read  unavailable   finish
    clinic           1     2            0  0:00:31
    studio           2     5            0  0:10:01

    """
  expect_summary(catalog, "clinic,1\nstudio,2\n", busy_studio_and_clinic, stdout)
}

test "two needless tapes are both demoted" with scenarios {
  catalog =
    back_to_back([("A", "f1 f2 f3 u v w"), ("B", "u v w g:3000"), ("C", "v h"), ("D", "w k:1200")])
  stdout = """
    Reads 9 files from 4 tapes on 1 drive. Unavailable: 0.
    Reading and winding take 0:04:52 of drive time, against 0:04:52 by number.
    The last cartridge is put back after 0:08:56.

    customer  priority  read  unavailable   finish
    clinic           1     3            0  0:00:33
    studio           2     6            0  0:08:17

    """
  requests = "{busy_studio}studio,h\nstudio,k\nclinic,u\nclinic,v\nclinic,w\n"
  expect_summary(catalog, "clinic,1\nstudio,2\n", requests, stdout)
}

test "a tape that's demoted is loaded when its remaining files call for it" with scenarios {
  catalog = back_to_back([("A", "f1 f2 f3 u v"), ("B", "u v g:3000"), ("C", "v h")])
  stdout = """
    Reads 7 files from 3 tapes on 1 drive. Unavailable: 0.
    Reading and winding take 0:04:37 of drive time, against 0:04:37 by number.
    The last cartridge is put back after 0:07:40.

    customer  priority  read  unavailable   finish
    clinic           1     2            0  0:00:31
    museum           2     1            0  0:01:57
    studio           3     4            0  0:05:33

    """
  requests = "{busy_studio}museum,h\nclinic,u\nclinic,v\n"
  expect_summary(catalog, "clinic,1\nmuseum,2\nstudio,3\n", requests, stdout)
}

test "an early tape stays if the other urgent tape's copy is damaged" with scenarios {
  catalog = back_to_back([("A", "f1 f2 f3 u v"), ("B", "u v g:3000"), ("C", "v h")])
    .replace("v,B,2,600000000,600000000,healthy", "v,B,2,600000000,600000000,damaged")
  stdout = """
    Reads 7 files from 3 tapes on 1 drive. Unavailable: 0.
    Reading and winding take 0:04:37 of drive time, against 0:04:37 by number.
    The last cartridge is put back after 0:07:40.

    customer  priority  read  unavailable   finish
    clinic           1     2            0  0:01:39
    studio           2     5            0  0:05:33

    """
  expect_summary(catalog, "clinic,1\nstudio,2\n", busy_studio_and_clinic, stdout)
}

test "an early tape that helps stays early" with scenarios {
  catalog = back_to_back([
    ("A", "f1:20000 f2:10000 u:9000 v:9000"),
    ("B", "u:9000 v:9000 g:3000"),
    ("C", "v:9000 h"),
  ])
  stdout = """
    Reads 6 files from 3 tapes on 2 drives. Unavailable: 0.
    Reading and winding take 0:05:21 of drive time, against 0:05:21 by number.
    The last cartridge is put back after 0:05:51.

    customer  priority  read  unavailable   finish
    clinic           1     2            0  0:01:09
    studio           2     4            0  0:04:14

    """
  requests = busy_studio_and_clinic.replace("studio,f3\n", "")
  expect_summary(catalog, "clinic,1\nstudio,2\n", requests, stdout, 2)
}
