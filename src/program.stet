// A checked program, and running it block by block.

import ./binary { Damaged }
import ./checker { Flaw, check_block }
import ./isa { Block }
import ./machine { Fault, Machine, Stuck }
import ./soundness { is_acceptable }
import ./timing { Timing }
import ./window { Window }
import ./wiring { WiredBlock, wire }

// Blocks that have passed the checker. A block's number is its position.
pub type Program { blocks: List<WiredBlock> }

pub data Invalid { block: Size, flaw: Flaw }

pub Invalid is Shown {
  fn text(self) -> Text { "block {@block}: {@flaw}" }
}

// Why a run ended. Unless it halted, the machine's `next_block` is the block that it stopped at.
pub type Stop =
  | halted
  | block_limit
  // The caller set `next_block` to a number that the program doesn't have.
  | bad_start
  | faulted(Fault)
  | stuck(Stuck)

pub Stop is Shown {
  fn text(self) -> Text {
    match self {
      :halted => "halted"
      :block_limit => "reached max_blocks"
      :bad_start => "started at a block that doesn't exist"
      :faulted(fault) => "faulted: {fault}"
      :stuck(stuck) => "stuck: {stuck}"
    }
  }
}

// Apart from `committed`, which counts blocks, the counts include a block that faulted or got
// stuck.
pub data Report {
  stop: Stop,
  committed: Int = 0,
  cycles: Int = 0,
  fetched: Int = 0,
  executed: Int = 0,
  // The fetched instructions that didn't execute, or decided no output of a committed block.
  wasted: Int = 0,
}

// Checks the blocks, and fails at the first flaw.
pub fn Program.new(blocks: [Block]) -> Program fails Invalid {
  claim succeeds == every block in blocks { is_acceptable(block, blocks.size) }
  claim if succeeds { result.source() == blocks }

  for number, block in blocks {
    check_block(block, blocks.size) catch flaw { fail Invalid { block: number, flaw } }
  }

  Program { blocks: blocks.map(block => wire(block)) }
}

// Reads blocks from the binary format, and checks them.
pub fn Program.load(image: [u8]) -> Program fails Damaged | Invalid {
  claim if succeeds { result.source() == binary.decode(image) }

  Program.new(binary.decode(image))
}

// Runs from the machine's next block until it halts, a block faults or gets stuck, or `max_blocks`
// have committed. Another call carries on from there, and tries a failed block again.
pub fn Program.run(
  self,
  edit machine: Machine,
  max_blocks: Int,
  timing: Timing = Timing {},
) -> Report {
  claim terminates
  claim 0 <= result.committed <= max(max_blocks, 0)
  claim if result.stop is :faulted(_) | :stuck(_) { result.committed < max_blocks }
  claim if result.committed == 0 { identical(machine, old machine) }
  claim (result.stop == :halted) == (machine.next_block is none)

  var window = Window.new(), report = Report { stop: :halted }
  while machine.next_block is some(number) {
    decreases max(max_blocks, 0) - report.committed

    block = @blocks.get(number) else return Report { ..report, stop: :bad_start }
    if report.committed >= max_blocks { return Report { ..report, stop: :block_limit } }

    step = machine.step(edit window, block, @blocks.size, timing)
    report.cycles += step.cycles
    report.fetched += block.nodes.size
    report.executed += step.executed
    report.wasted += step.wasted
    match step.abort {
      none => report.committed += 1
      some(:faulted(fault)) => return Report { ..report, stop: :faulted(fault) }
      some(:stuck(stuck)) => return Report { ..report, stop: :stuck(stuck) }
    }
  }

  report
}

// The blocks that the program was made from.
pub spec fn Program.source(self) -> [Block] { @blocks.map(block => block.source) }
