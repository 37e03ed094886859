// A checked program, and running it block by block.

import ./binary { Damaged }
import ./checker { Flaw, check_block }
import ./ending { is_watched, start_of, writes_byte }
import ./isa { Block, order_count }
import ./machine { Machine }
import ./outcome { Outcome, after_blocks, keeps_watched_bytes, outcome }
import ./processor { Processor }
import ./report { Report, max_blocks_per_run }
import ./soundness { is_acceptable }
import ./timing { Timing }
import ./watch { Watch, first_hit, only_hits_change_watched_bytes, queue_shows_hit }
import ./wiring { WiredBlock, wire }

part proofs/program

// Blocks that have passed the checker. A block's number is its position.
pub type Program { blocks: List<WiredBlock> }

pub data Invalid { block: Size, flaw: Flaw }

pub Invalid is Shown {
  fn text(self) -> Text { "block {@block}: {@flaw}" }
}

// Checks the blocks, and fails at the first flaw.
pub fn Program.new(blocks: [Block]) -> Program fails Invalid {
  claim never panics
  claim succeeds == every block in blocks { is_acceptable(block, blocks.size) }
  claim if succeeds { result.source() == blocks }

  for number, block in blocks {
    check_block(block, blocks.size) catch flaw { fail Invalid { block: number, flaw } }
  }

  Program { blocks: blocks.map(block => wire(block)) }
}

// Reads blocks from the binary format, and checks them.
pub fn Program.load(image: [u8]) -> Program fails Damaged | Invalid {
  claim never panics
  claim if succeeds { result.source() == binary.decode(image) }
  claim if binary.decode(image) returns blocks {
    succeeds == every block in blocks { is_acceptable(block, blocks.size) }
  }

  Program.new(binary.decode(image))
}

// Runs from the machine's next block until it halts, a block faults or gets stuck, a block commits
// a store to a watched byte, or `max_blocks` have committed. Another call carries on from there,
// and tries a failed block again. A `max_blocks` above `max_blocks_per_run` counts as that.
pub fn Program.run(
  self,
  edit machine: Machine,
  max_blocks: Int,
  timing: Timing = Timing {},
  watch: Watch? = none,
) -> Report {
  claim never panics
  claim terminates
  claim 0 <= result.committed <= max(max_blocks, 0)
  claim if result.stop is :faulted(_) | :stuck(_) { result.committed < max_blocks }
  claim if result.committed == 0 { identical(machine, old machine) }
  claim if result.stop is not :watched(_, _, _) {
    (result.stop == :halted) == (machine.next_block is none)
  }

  claim if result.stop is :watched(_, _, _) { watch is not none and result.committed > 0 }
  claim 0 <= result.executed <= result.fetched and 0 <= result.wasted <= result.fetched

  // Only `last` guesses wrong, and only when blocks overlap. What it discards never executes.
  claim if timing.in_flight == 1 or timing.predictor != :last {
    result.mispredicted == 0 and result.discarded == 0
  }

  claim 0 <= result.discarded <= min(result.wasted, result.fetched - result.executed)

  // A block is guessed wrong at most once, and never if it ends the run.
  claim 0 <= result.mispredicted <= result.committed
  claim if result.stop is :halted | :block_limit | :watched(_, _, _) {
    result.mispredicted < max(result.committed, 1)
  }

  // However it stops, the machine has just what its complete blocks committed.
  claim after_blocks(@source(), old machine, result.committed) == machine

  // It computes what ISA.md says, and stops where that says, whatever the timing is.
  claim outcome(@source(), old machine, 0, min(max_blocks, max_blocks_per_run), watch)
    == Outcome { stop: result.stop, committed: result.committed, machine }

  // No watched byte changes, even for one block, before the block that a watch stops at. The store
  // that's named is in that block, and did write that watched byte.
  claim keeps_watched_bytes(
    @source(),
    old machine,
    if result.stop is :watched(_, _, _) { result.committed - 1 } else { result.committed },
    watch,
  )
  claim if result.stop is :watched(number, slot, address) {
    after_blocks(@source(), old machine, result.committed - 1) is some(before)
      and before.next_block == number
      and @source().get(number) is some(block)
      and writes_byte(start_of(block, before), slot, address)
      and is_watched(watch, address)
  }

  // A watch that doesn't stop a run changes none of its results.
  claim if result.stop is not :watched(_, _, _) {
    outcome(@source(), old machine, 0, min(max_blocks, max_blocks_per_run), none)
      == Outcome { stop: result.stop, committed: result.committed, machine }
  }

  limit = min(max_blocks, max_blocks_per_run)
  var processor = Processor.new(timing)
  while machine.next_block is some(number) {
    decreases max(limit, 0) - processor.tally.blocks
    invariant processor.tally.blocks <= max(limit, 0) and processor.pipeline.timing == timing
    invariant if processor.pipeline.youngest is some(youngest) { youngest < @blocks.size }
    invariant has_reached(@source(), old machine, machine, processor.tally.blocks, limit, watch)

    block = @blocks.get(number) else return processor.report(:bad_start)
    if processor.tally.blocks >= limit { return processor.report(:block_limit) }

    spec start = start_of(block.source, machine)
    match processor.run_block(edit machine, @blocks, number) {
      none => {}
      some(:faulted(fault)) => return processor.report(:faulted(fault))
      some(:stuck(stuck)) => return processor.report(:stuck(stuck))
    }

    proof only_hits_change_watched_bytes(start, watch, order_count)
    proof if watch is some(range) {
      queue_shows_hit(range, block, processor.window.stores, start)
    }

    // This comes after the commit, since a block that fails has written nothing.
    if watch is some(range) and first_hit(range, block, processor.window.stores) is some(hit) {
      return processor.report(:watched(number, hit.slot, hit.address))
    }
  }

  processor.report(:halted)
}

// The blocks that the program was made from.
pub spec fn Program.source(self) -> [Block] { @blocks.map(block => block.source) }
