// The tape library: its drives, their shared arm and the layout of its tapes.
import json { Json }

// A length of time, or a time since the restore began, in milliseconds.
pub type Millis = Int

// The `units` of a number of seconds are its Millis.
pub type Seconds = Decimal(3)

// A day is far beyond any real step, and keeps the sum of all the steps from overflowing.
pub type StepSeconds = Seconds where 0 <= it <= 86_400

// Its `units` are bytes per millisecond.
pub type Speed = Decimal(3)
pub type ReadSpeed = Speed where it >= 1

pub type Positive = Int where it >= 1

pub data Library { drives: Positive, arm: Arm, drive: Drive, tape: Layout }

pub data Arm {
  fetch_seconds: StepSeconds,   // from a cartridge's slot to a drive
  return_seconds: StepSeconds,  // from a drive back to the slot
}

pub data Drive {
  load_seconds: StepSeconds,
  unload_seconds: StepSeconds,
  read_mb_per_second: ReadSpeed,
  full_wind_seconds: StepSeconds,    // to wind from one end of the tape to the other
  locate_seconds: StepSeconds,       // the fixed part of each search
  turn_seconds: StepSeconds,         // to reverse the tape's direction
  wrap_change_seconds: StepSeconds,  // to move the head to another wrap
}

// A wrap is one track, from one end of the tape to the other.
pub data Layout { wraps: Positive, wrap_bytes: Positive }

pub Library is Json
