// What the tests of several modules share.
import ./library { Arm, Drive, Layout, Library, Positive }

pub const mb = 1_000_000

// Its numbers are easy to work with by hand. A wrap holds 1,000 MB, and each MB takes a second to
// read or a tenth of a second to wind past.
pub fn small_library(drives: Positive = 2) -> Library {
  Library {
    drives,
    arm: Arm { fetch_seconds: 10, return_seconds: 8 },
    drive: Drive {
      load_seconds: 15,
      unload_seconds: 20,
      read_mb_per_second: 1,
      full_wind_seconds: 100,
      locate_seconds: 2,
      turn_seconds: 3,
      wrap_change_seconds: 1,
    },
    tape: Layout { wraps: 100, wrap_bytes: 1000 * mb },
  }
}
