// Catalogs and requests that the tests in this folder share.
import ../fixtures { mb }

// Tapes A and B each hold f1 to f`count` back to back, from `starts_mb`. `damaged` has copies such
// as A4, which is f4 on A.
pub fn mirrored(count: Int, size_mb: Int, starts_mb: [Int; 2], damaged: Str) -> Text {
  var catalog = "file,tape,number,offset,size,health\n"
  for (tape, start_mb) in [("A", starts_mb[0]), ("B", starts_mb[1])] {
    for n in 1..=count {
      health = if damaged.words().has("{tape}{n}") { "damaged" } else { "healthy" }
      offset = (start_mb + (n - 1) * size_mb) * mb
      catalog.add("f{n},{tape},{n},{offset},{size_mb * mb},{health}\n")
    }
  }

  catalog
}

// Each tape has a label and its files, which lie back to back. f1, f2 and f3 have 15,000 MB, "far"
// has 40,000 and the others have 600, unless a size is given, as in g:3000.
pub fn back_to_back(tapes: [(Str, Str)]) -> Text {
  var catalog = "file,tape,number,offset,size,health\n"
  for (tape, files) in tapes {
    var offset = 0
    for i, word in files.words().list() {
      (file, size_mb) = word.cut(':')
      usual_mb = if file == "far" { 40_000 } else if file.starts_with("f") { 15_000 } else { 600 }
      size = mb * (size_mb?.to_int() else usual_mb)
      catalog.add("{file},{tape},{i + 1},{offset},{size},healthy\n")
      offset += size
    }
  }

  catalog
}

// Each tape has a label, the MB at which its files start, and their names and sizes in MB. They lie
// back to back, and a minus marks a damaged one, as in -f1:600.
pub fn worn_tapes(tapes: [(Text, Int, Text)]) -> Text {
  var catalog = "file,tape,number,offset,size,health\n"
  for (tape, start_mb, files) in tapes {
    var offset = start_mb * mb
    for i, word in files.words().list() {
      (file, size_mb) = word.trim_prefix("-").cut(':')
      size = mb * (size_mb?.to_int() else panic("each file has a size"))
      health = if word.starts_with("-") { "damaged" } else { "healthy" }
      catalog.add("{file},{tape},{i + 1},{offset},{size},{health}\n")
      offset += size
    }
  }

  catalog
}

// The studio's requests for the files with these numbers.
pub fn studio_wants(numbers: Str) -> Text { numbers.words().map(n => "studio,f{n}\n").join("") }

// Requests for the three large files of `back_to_back`, and for g.
pub const busy_studio = "studio,f1\nstudio,f2\nstudio,f3\nstudio,g\n"
