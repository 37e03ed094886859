// A checked program, and running it block by block.

import ./binary { Damaged }
import ./checker { Flaw, check_block }
import ./ending { is_watched, start_of }
import ./isa { Block, order_count }
import ./machine { Machine }
import ./outcome { Outcome, after_blocks, keeps_watched_bytes, last_block_wrote, outcome }
import ./processor { Processor }
import ./report { Report, max_blocks_per_run }
import ./soundness { is_acceptable }
import ./timing { Timing }
import ./watch { Watch, first_hit, only_hits_change_watched_bytes, queue_shows_hit }
import ./wiring { WiredBlock, wire }

part proofs/program

// Blocks that have passed the checker. A block's number is its position.
pub type Program { blocks: List<WiredBlock> }

pub data Invalid { block: Size, flaw: Flaw }

pub Invalid is Shown {
  fn text(self) -> Text { "block {@block}: {@flaw}" }
}

// Checks the blocks, and fails at the first flaw.
pub fn Program.new(blocks: [Block]) -> Program fails Invalid {
  claim never panics
  claim succeeds == every block in blocks { is_acceptable(block, blocks.size) }
  claim if succeeds { result.source() == blocks }

  for number, block in blocks {
    check_block(block, blocks.size) catch flaw { fail Invalid { block: number, flaw } }
  }

  Program { blocks: blocks.map(block => wire(block)) }
}

// Reads blocks from the binary format, and checks them.
pub fn Program.load(image: [u8]) -> Program fails Damaged | Invalid {
  claim never panics
  claim if succeeds { result.source() == binary.decode(image) }
  claim if binary.decode(image) returns blocks {
    succeeds == every block in blocks { is_acceptable(block, blocks.size) }
  }

  Program.new(binary.decode(image))
}

// Runs from the machine's next block until it halts, a block faults or gets stuck, a block commits
// a store to a watched byte, or `max_blocks` have committed. Another call carries on from there,
// and tries a failed block again. A `max_blocks` above `max_blocks_per_run` counts as that.
pub fn Program.run(
  self,
  edit machine: Machine,
  max_blocks: Int,
  timing: Timing = Timing {},
  watch: Watch? = none,
) -> Report {
  spec blocks = @source()
  spec allowed = min(max_blocks, max_blocks_per_run)
  spec was_watched = result.stop is :watched(_, _, _)

  claim never panics
  claim terminates

  // It computes what ISA.md says, and stops where that says, whatever the timing is.
  claim outcome(blocks, old machine, 0, allowed, watch)
    == Outcome { stop: result.stop, committed: result.committed, machine }

  // However it stops, the machine has just what its complete blocks committed. This is SPEC.md's
  // rule, and an independent check of `outcome`.
  claim after_blocks(blocks, old machine, result.committed) == machine

  // A watch that doesn't stop a run changes none of its results. No watched byte changes before the
  // block that it does stop at, and the store that's named is in that block and wrote that byte.
  claim if not was_watched {
    outcome(blocks, old machine, 0, allowed, none)
      == Outcome { stop: result.stop, committed: result.committed, machine }
  }

  claim keeps_watched_bytes(blocks, old machine, result.committed - Int(was_watched), watch)
  claim if result.stop is :watched(number, slot, address) {
    is_watched(watch, address)
      and last_block_wrote(blocks, old machine, result.committed, number, slot, address)
  }

  // Importers rely on these, since getting them from `outcome` would take an induction.
  claim 0 <= result.committed <= max(max_blocks, 0)
  claim if result.stop is :faulted(_) | :stuck(_) { result.committed < max_blocks }
  claim if was_watched { result.committed > 0 }
  claim if not was_watched { (result.stop == :halted) == (machine.next_block is none) }

  // The counts of instructions fit together, and what's discarded never executes.
  claim 0 <= result.executed <= result.fetched and 0 <= result.wasted <= result.fetched
  claim 0 <= result.discarded <= min(result.wasted, result.fetched - result.executed)

  // Only `last` guesses wrong, with overlap, at most once for a block and never for a run's last.
  claim 0 <= result.mispredicted <= result.committed
  claim if result.stop is :halted | :block_limit | :watched(_, _, _) {
    result.mispredicted < max(result.committed, 1)
  }

  claim if timing.in_flight == 1 or timing.predictor != :last {
    result.mispredicted == 0 and result.discarded == 0
  }

  limit = min(max_blocks, max_blocks_per_run)
  var processor = Processor.new(timing)
  while machine.next_block is some(number) {
    decreases max(limit, 0) - processor.tally.blocks
    invariant has_reached(blocks, old machine, machine, processor.tally.blocks, limit, watch)

    // `stet prove` can find these two by itself, but saying them spares each importer the search.
    invariant processor.tally.blocks <= max(limit, 0) and processor.pipeline.timing == timing
    invariant if processor.pipeline.youngest is some(youngest) { youngest < @blocks.size }

    block = @blocks.get(number) else return processor.report(:bad_start)
    if processor.tally.blocks >= limit { return processor.report(:block_limit) }

    spec start = start_of(block.source, machine)
    match processor.run_block(edit machine, @blocks, number) {
      none => {}
      some(:faulted(fault)) => return processor.report(:faulted(fault))
      some(:stuck(stuck)) => return processor.report(:stuck(stuck))
    }

    proof only_hits_change_watched_bytes(start, watch, order_count)
    proof if watch is some(range) {
      queue_shows_hit(range, block, processor.window.stores, start)
    }

    // This comes after the commit, since a block that fails has written nothing.
    if watch is some(range) and first_hit(range, block, processor.window.stores) is some(hit) {
      return processor.report(:watched(number, hit.slot, hit.address))
    }
  }

  processor.report(:halted)
}

// The blocks that the program was made from.
pub spec fn Program.source(self) -> [Block] { @blocks.map(block => block.source) }
