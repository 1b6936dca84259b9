import ./fixtures { mb, planned, restore_of, row_of, small_library, stored }
import ./intake { CatalogRow }

// What's `planned` for two drives, with the tapes and their files in alphabetical order.
fn selected(customers: [(Str, Int, Str)], catalog: [CatalogRow]) -> Text {
  tapes = planned(customers, catalog, 2).words().map(word => {
    (tape, some(files)) = word.cut(':') else panic("each tape has its files")
    "{tape}:{files.char_list().sorted().map(name => "{name}").join("")}"
  })

  tapes.sorted().join(" ")
}

test "each pair of mirrors gets the choice that's quicker for it" {
  // Taken one at a time, d would be read from B. By label, y would cost C a long wind.
  mirrors = row_of("abcd.", "A", 970) + row_of(".bcde", "B", 1000)
  others = row_of("x", "C", 0) + row_of("y", "C", 900) + row_of("yz", "D", 0)
  expect selected([("ann", 1, "b e a d c x y z")], mirrors + others) == "A:abcd B:e C:x D:yz"
}

test "an urgent file stays off a tape that's loaded only for others, though that would be quicker" {
  catalog = row_of("abc", "A", 0) + row_of("d", "B", 0) + row_of("b", "B", 900)
  expect selected([("ann", 1, "a b c d")], catalog) == "A:abc B:d"
  expect selected([("ann", 1, "b d"), ("bo", 2, "a c")], catalog) == "A:ac B:bd"
}

test "an urgent tape isn't held up for longer than the drives would save" {
  // Reading b, c and d from B would save 2 s, and keep ann waiting 25 s longer.
  catalog = row_of("bcdz", "A", 200) + row_of("bcda", "B", 0)
  expect selected([("ann", 1, "a"), ("bo", 2, "z d c b")], catalog) == "A:bcdz B:a"
}

test "a tape of a priority in between isn't held up for longer than the drives would save" {
  catalog = row_of("bcdz", "A", 200) + row_of("bcda", "B", 0) + row_of("u", "C", 0)
  expect selected([("cy", 1, "u"), ("ann", 2, "a"), ("bo", 3, "z d c b")], catalog)
    == "A:bcdz B:a C:u"
}

test "a pair that would hold up an urgent tape doesn't keep another from its quicker choice" {
  // Taken one at a time, q would be read from C, which takes 8 s longer.
  held_up = row_of("bcdz", "A", 200) + row_of("bcda", "B", 0)
  pair = row_of("tq...s...r", "C", 0) + row_of("rqs.p", "D", 980)
  expect selected([("ann", 1, "a"), ("bo", 2, "z d c b t p q r s")], held_up + pair)
    == "A:bcdz B:a C:t D:pqrs"
}

test "other copies aren't read if hurrying would then cost more than they save" {
  // Moving c and d to A would save time, but less than it would cost to read a ahead of them.
  catalog = row_of("a.cd", "A", 1980) + row_of(".bcd", "B", 200)
  expect selected([("ann", 1, "a"), ("bo", 2, "b c d")], catalog) == "A:a B:bcd"
}

test "other copies aren't read if hurrying the first choice would save more than they do" {
  // Moving g to A saves time at first. Without g, A is quicker still with ann's files in front.
  copies = [
    ("a", "A", 0, 798),
    ("b", "A", 1019, 2),
    ("c", "A", 1060, 754),
    ("g", "A", 2765, 76),
    ("d", "A", 2841, 374),
    ("f", "A", 4110, 49),
    ("e", "A", 4159, 730),
    ("h", "B", 804, 11),
    ("g", "B", 2661, 76),
    ("i", "B", 4006, 157),
  ]

  catalog = copies.map(((file, tape, offset_mb, size_mb)) => {
    CatalogRow { ..stored(file, tape, offset_mb), size: size_mb * mb }
  })

  expect selected([("ann", 1, "d e c b a"), ("bo", 2, "i f h g")], catalog) == "A:abcdef B:ghi"
}

test "another order of labels stays if it adds no waiting, even if it ends up saving no drive time" {
  var catalog = List<CatalogRow>()
  for (tape, files) in [("A", "abcde.gh"), ("B", "..cdefgh")] {
    for i, name in files.char_list() {
      if name != '.' {
        catalog.push(CatalogRow { ..stored("{name}", tape, 201 * i), size: 201 * mb })
      }
    }
  }

  library = small_library(1)
  wanted = restore_of([("ann", 1, "g"), ("bo", 2, "h"), ("cy", 3, "a b c d e f g h")], catalog)
  expect cost.of(library, wanted, of(library, wanted).queue, 1)
    == cost.Cost { wait: 673_200, drive_time: 1_814_000 }
  expect cost.of(library, wanted, yardstick(library, wanted), 1)
    == cost.Cost { wait: 710_400, drive_time: 1_813_000 }
}
