// When each block is fetched and committed. This never sees the machine, so it can't change it.

import ./frames { Frame, Frames }
import ./hazards { Hazards }
import ./timing { Cycle, Timing }
import ./wiring { WiredBlock }

pub type Pipeline {
  timing: Timing,
  frames: Frames,
  // The youngest block, and its frame.
  youngest: Size? = none,
  frame: Frame = 0,
  pub readonly fetch_end: Cycle = 0,
  // When the last block to commit or fail has left.
  pub readonly end: Cycle = 0,
}

pub fn Pipeline.new(timing: Timing) -> Pipeline {
  Pipeline { timing, frames: Frames.new(timing.in_flight) }
}

// Fetches the block that really comes next.
internal inline fn Pipeline.fetch(edit self, blocks: [WiredBlock], number: Size, hazards: Hazards) {
  frame = @frames.after(@frame)
  var start = max(@fetch_end, @frames.free_from[frame])

  // A block that's alone in flight has left before the next can be fetched.
  if @timing.in_flight > 1 and @youngest is some(youngest) {
    start = max(start, hazards.last_arrival(blocks[youngest].exits))
  }

  @youngest = number
  @frame = frame
  @fetch_end = start + @fetch_cycles(blocks[number])
}

inline fn Pipeline.fetch_cycles(self, block: WiredBlock) -> Int {
  block.nodes.size.ceil_div(@timing.fetch_width)
}

// Lets the youngest block leave, after the older ones. It finished running at `finish`.
internal inline fn Pipeline.retire(edit self, finish: Cycle, commits: Bool) {
  @end = max(@end, finish) + if commits { Int(@timing.commit) } else { 0 }
  @frames.hold(@frame, @end)
}
