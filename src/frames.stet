// Limits the blocks in flight. Each holds a frame, from the start of its fetch until it leaves.

import ./timing { Cycle, InFlight, max_in_flight }

pub type Frame = Int where 0 <= it < max_in_flight

pub type Frames {
  pub readonly count: InFlight,
  pub readonly free_from: [Cycle; max_in_flight] = [0; max_in_flight],
}

pub fn Frames.new(count: InFlight) -> Frames { Frames { count } }

// Blocks commit in order, so they can take the frames in turn.
pub inline fn Frames.after(self, frame: Frame) -> Frame {
  if frame + 1 < @count { frame + 1 } else { 0 }
}

internal inline fn Frames.hold(edit self, frame: Frame, until: Cycle) { @free_from[frame] = until }

pub spec fn Frames.are_free_by(self, cycle: Int) -> Bool {
  every frame in 0..max_in_flight { @free_from[frame] <= cycle }
}
