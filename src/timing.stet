// How long things take. None of this changes what a program computes.

import ./isa { slot_count }

// A number of instructions in each cycle. A block has no more than this limit.
pub type PerCycle = Int where 1 <= it <= slot_count

// The cycles from when an instruction issues until its consumers can.
pub type Latency = u16 where it >= 1
pub const max_latency: Int = u16.max_value()

// A number of blocks that may be in flight at once.
pub type InFlight = Int where 1 <= it <= max_in_flight
pub const max_in_flight = 8

// What's fetched behind a block whose exit isn't known yet.
pub type Predictor =
  // The block that followed it on its previous turn, or with no such turn, the next by number.
  | last
  // The right block. This isn't a lower bound on cycles, as README.md shows.
  | perfect
  // Nothing.
  | wait

// A run starts at cycle 0.
pub type Cycle = Int where it >= 0

// Every instruction that isn't named here has a latency of 1.
pub data Timing {
  fetch_width: PerCycle = 16,
  issue_width: PerCycle = 4,
  multiply: Latency = 3,
  // This is for `rem` too.
  divide: Latency = 12,
  load: Latency = 2,
  commit: u16 = 1,
  in_flight: InFlight = 1,
  predictor: Predictor = :last,
}
