// What a run tells its caller: why it stopped, and what it cost.

import ./isa { Slot }
import ./machine { Fault, Stuck, max_block_cycles }

// This is over a trillion. With any more, a report's count of cycles might not fit in an Int.
pub const max_blocks_per_run = Int.max_value() / max_block_cycles

// Why a run ended. The machine's `next_block` is where another run would start.
pub type Stop =
  | halted
  | block_limit
  // The caller set `next_block` to a number that the program doesn't have.
  | bad_start
  | faulted(Fault)
  | stuck(Stuck)
  // This block committed, and `address` is the lowest watched one that the store in `slot` wrote.
  | watched(block: Size, slot: Slot, address: Int)

pub Stop is Shown {
  fn text(self) -> Text {
    match self {
      :halted => "halted"
      :block_limit => "reached max_blocks"
      :bad_start => "started at a block that doesn't exist"
      :faulted(fault) => "faulted: {fault}"
      :stuck(stuck) => "stuck: {stuck}"
      :watched(block, slot, address) =>
        "watched: instruction {slot} of block {block} wrote address {address}"
    }
  }
}

// The counts of cycles and of instructions include a block that faulted or got stuck.
pub data Report {
  stop: Stop,
  committed: Int = 0,
  cycles: Int = 0,
  fetched: Int = 0,
  executed: Int = 0,
  // The fetched instructions that didn't execute, or decided no output of a committed block.
  wasted: Int = 0,
  // The exits that were guessed wrong.
  mispredicted: Int = 0,
  // The instructions of the blocks behind those guesses, which count as fetched and wasted too.
  discarded: Int = 0,
}
