// Takes one block after another through its fetch, its cycles and its commit, and counts the cost.

// blockproc.stet says this too, but without it here, `stet add` would report guards as unproved.
must not panic

import ./ending { abort_of, after_commit, is_complete, start_of }
import ./hazards { Hazards }
import ./machine { Abort, Machine, max_block_cycles }
import ./pipeline { Pipeline }
import ./report { Report, Stop, max_blocks_per_run }
import ./tally { Tally }
import ./timing { Timing }
import ./window { Window, has_true_stores }
import ./wiring { WiredBlock }

// What one run keeps from each block to the next, apart from the machine.
pub type Processor {
  pub readonly window: Window,
  hazards: Hazards,
  pub readonly pipeline: Pipeline,
  pub readonly tally: Tally,
}
  claim @window.is_reusable() and @hazards.calendar.width == @pipeline.timing.issue_width

  // Nothing holds a block up past the last commit, so overlap can't add more to `end` than the
  // slowest block does alone.
  claim @pipeline.is_drained() and @hazards.clear_from <= @pipeline.end
  claim @pipeline.end <= @tally.blocks * max_block_cycles

  // No guess comes before the first block, and only `last` guesses wrong, when blocks overlap.
  claim (@pipeline.youngest is none) == (@tally.blocks == 0)
  claim if @pipeline.timing.in_flight == 1 or @pipeline.timing.predictor != :last {
    @tally.mispredicted == 0
  }

pub fn Processor.new(timing: Timing) -> Processor {
  Processor {
    window: Window.new(),
    hazards: Hazards.new(timing),
    pipeline: Pipeline.new(timing),
    tally: Tally.new(),
  }
}

// Runs the block with this number, and commits it or returns why not.
internal inline fn Processor.run_block(
  edit self,
  edit machine: Machine,
  blocks: [WiredBlock],
  number: Size,
) -> Abort? {
  spec start = start_of(blocks[number].source, old machine)
  proved require number < blocks.size, (@pipeline.youngest else 0) < blocks.size
  proved require @tally.blocks < max_blocks_per_run
  claim @tally.blocks == old @tally.blocks + 1, @pipeline.youngest == number
  claim result == abort_of(start, blocks.size)
  claim if result is none {
    is_complete(start)
      and machine == after_commit(start)
      and has_true_stores(@window.stores, start, blocks[number].stores)
  } else {
    identical(machine, old machine)
  }

  block = blocks[number]
  discarded = @pipeline.fetch(blocks, number, @hazards)
  step = machine.step(
    edit @window,
    edit @hazards,
    block,
    blocks.size,
    @pipeline.timing,
    @pipeline.fetch_end,
  )
  @pipeline.retire(step.finish, commits: step.abort is none)
  @tally.add(block.nodes.size, step, discarded)
  step.abort
}

pub fn Processor.report(self, stop: Stop) -> Report { @tally.report(stop, @pipeline.end) }
