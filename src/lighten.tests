import ./fixtures { planned, row_of, stored }

test "a lighter copy isn't read if it adds more drive time than it saves waiting" {
  // On B, u would be read 36 s sooner, and the drive would wind for 88 s more.
  customers = [("ann", 1, "u"), ("bo", 2, "a b c d e f g h i x")]
  catalog = row_of("abcdefghiu", "A") + row_of("x", "B")
  expect planned(customers, catalog + [stored("u", "B", 520)]) == "A:abcdefghiu B:x"
  expect planned(customers, catalog + [stored("u", "B", 200)]) == "B:xu A:abcdefghi"
}

test "an urgent file doesn't wait for a lighter tape just to save drive time" {
  customers = [("ann", 1, "u v"), ("bo", 2, "p q x")]
  catalog = row_of("vpq", "A") + row_of("xu", "B")
  expect planned(customers, catalog + [stored("u", "A", 400)]) == "A:vpqu B:x"
  expect planned(customers, catalog + [stored("u", "A", 900)]) == "B:xu A:vpq"
}

test "the order of tapes changes for a second priority that asks for anything, and never for one" {
  // A has the longer pass, and the longer rewind.
  catalog = [stored("a", "A", 500), stored("b", "B", 0)]
  expect planned([("ann", 1, "a b")], catalog) == "A:a B:b"
  expect planned([("ann", 1, "a b"), ("bo", 2, "")], catalog) == "A:a B:b"
  expect planned([("ann", 1, "a b"), ("bo", 2, each("a", "lost"))], catalog) == "B:b A:a"
}

test "each priority in between gets its lighter tape" {
  customers = [("ann", 1, "w"), ("bo", 2, "u"), ("cy", 3, "v"), ("di", 4, "X Y x y")]
  catalog = row_of("w", "E")
    + row_of("Xu", "A")
    + row_of("x..u", "B")
    + row_of("Yv", "C")
    + row_of("y..v", "D")
  expect planned(customers, catalog).starts_with("E:w B:xu D:yv ")
}

test "a file in between isn't moved ahead of a more urgent one" {
  customers = [("ann", 1, "w"), ("bo", 2, "u"), ("cy", 3, "X x")]
  expect planned(customers, row_of("Xuw", "A") + row_of("xuw", "B")) == "B:xw A:Xu"
  expect planned(customers, row_of("Xuw", "A") + row_of("xwu", "B")) == "B:xwu A:X"
}

test "where one file in between can't move, its customer's others do if that delays nobody" {
  customers = [("ann", 1, "w"), ("bo", 2, "u v"), ("cy", 3, "X Y x y")]
  catalog = row_of("Xuw", "A") + row_of("xuw", "B") + row_of("Yv", "C") + row_of("y..v", "D")
  expect planned(customers, catalog) == "B:xw D:yv A:Xu C:Y"
}

test "the tape that saves most is demoted first, and the next stays if it helps by then" {
  // Ann would finish at 55 s with one tape or three, at 48 s with B and C, and at 45 s with B and
  // D.
  customers = [("ann", 1, "u v w"), ("bo", 2, "X y z")]
  catalog = row_of("vuwX", "B") + row_of("vy", "C") + row_of("wz", "D")
  expect planned(customers, catalog, 3) == "B:vuX D:wz C:y"
}

test "a tape stays once the tape that made it spare has been demoted" {
  // In the light choice, B and C are both spare, but w is on no other urgent tape.
  customers = [("ann", 1, "t u v w"), ("bo", 2, "W X Y Z a b c d")]
  catalog = row_of("XYZtuvw", "A") + row_of("tuvW", "E") + row_of("uwa", "B") + row_of("vwbcd", "C")
  expect planned(customers, catalog) == "B:uwa E:tvW A:XYZ C:bcd"
}
