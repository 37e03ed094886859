// Limits the blocks in flight. Each holds a frame, from the start of its fetch until it leaves.

import ./timing { Cycle, InFlight, max_in_flight }

pub type Frame = Int where 0 <= it < max_in_flight

pub type Frames {
  pub readonly count: InFlight,
  pub readonly free_from: [Cycle; max_in_flight] = [0; max_in_flight],
  // Every block that has held a frame in this run, including those that were discarded.
  stays: ProofOnly<List<Stay>> = proof_only([]),
}
  // No cycle ever has more blocks in flight than there are frames.
  claim every cycle: Int { blocks_in_flight(@stays, cycle) <= @count }
  claim every cycle: Int {
    blocks_in_flight(@stays, cycle) <= busy_after(@free_from[..@count], cycle)
  }

data Stay { from: Cycle, until: Cycle }

pub fn Frames.new(count: InFlight) -> Frames { Frames { count } }

// Blocks commit in order, so they can take the frames in turn.
pub inline fn Frames.after(self, frame: Frame) -> Frame {
  if frame + 1 < @count { frame + 1 } else { 0 }
}

internal inline fn Frames.hold(edit self, frame: Frame, from: Cycle, until: Cycle) {
  proved require frame < @count, @free_from[frame] <= from <= until

  @free_from[frame] = until
  @stays = proof_only(@stays + [Stay { from, until }])
}

pub spec fn Frames.are_free_by(self, cycle: Int) -> Bool {
  every frame in 0..max_in_flight { @free_from[frame] <= cycle }
}

pub spec fn Frames.hold_no_more_past(self, was: Frames, cycle: Int) -> Bool {
  every frame in 0..max_in_flight { @free_from[frame] <= max(was.free_from[frame], cycle) }
}

spec fn blocks_in_flight(stays: [Stay], cycle: Int) -> Int {
  stays.count(stay => stay.from <= cycle < stay.until)
}

spec fn busy_after(free_from: [Cycle], cycle: Int) -> Int { free_from.count(free => cycle < free) }
