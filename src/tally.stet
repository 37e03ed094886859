// Adds up a run's instructions, with those on wrong paths kept apart until the report.

// blockproc.stet says this too, but without it here, `stet add` would report the sums as unproved.
must not panic

import ./isa { slot_count }
import ./machine { Step }
import ./pipeline { max_discarded }
import ./report { Report, Stop, max_blocks_per_run }
import ./timing { Cycle }

pub type Tally {
  // The blocks that ran, including one that failed, and their instructions.
  pub readonly blocks: Int = 0,
  fetched: Int = 0,
  executed: Int = 0,
  useful: Int = 0,
  // The wrong guesses, and the instructions behind them.
  pub readonly mispredicted: Int = 0,
  discarded: Int = 0,
}
  // Each count is bounded by the number of blocks, so none can overflow.
  claim 0 <= @blocks <= max_blocks_per_run and @fetched <= @blocks * slot_count
  claim 0 <= @executed <= @fetched and 0 <= @useful <= @fetched
  claim 0 <= @mispredicted < max(@blocks, 1) and 0 <= @discarded <= @mispredicted * max_discarded

pub fn Tally.new() -> Tally { Tally {} }

// Counts a block of `size` instructions, and those `discarded` by any wrong guess just before it.
internal inline fn Tally.add(edit self, size: Int, step: Step, discarded: Int?) {
  proved require @blocks < max_blocks_per_run
  proved require size <= slot_count, 0 <= step.executed <= size, 0 <= step.useful <= size
  proved require if discarded is some(count) { @blocks > 0 and 0 <= count <= max_discarded }

  @blocks += 1
  @fetched += size
  @executed += step.executed
  @useful += step.useful
  if discarded is some(count) {
    @mispredicted += 1
    @discarded += count
  }
}

pub fn Tally.report(self, stop: Stop, cycles: Cycle) -> Report {
  fetched = @fetched + @discarded
  Report {
    stop,
    committed: @blocks - Int(stop is :faulted(_) | :stuck(_)),
    cycles,
    fetched,
    executed: @executed,
    wasted: fetched - @useful,
    mispredicted: @mispredicted,
    discarded: @discarded,
  }
}
