// Sets up the runs that are worked by hand. In their programs, `|` stands for a line break.

import blockproc { Block, Machine, Program, Report, Timing, Watch, assemble, encode }

pub fn blocks_of(source: Str) -> List<Block> { assemble(source.replace("|", "\n")) }

// This goes through the binary format, as a user's program does.
pub fn program_of(source: Str) -> Program { Program.load(encode(blocks_of(source))) }

// The other registers are 0.
pub fn machine_with(
  r1: Int = 0,
  r2: Int = 0,
  memory: [u8] = [0, 0, 0, 0, 0, 0, 0, 0],
  next_block: Size? = 0,
) -> Machine {
  var machine = Machine { memory, next_block }
  machine.registers[1] = r1
  machine.registers[2] = r2
  machine
}

pub fn run(
  source: Str,
  edit machine: Machine,
  timing: Timing = Timing {},
  watch: Watch? = none,
  max_blocks: Int = 1000,
) -> Report {
  program_of(source).run(edit machine, max_blocks, timing, watch)
}

// Runs on memory that holds 1, 2, 3, 4. The test is tried on a narrow processor and a wide one.
pub fn run_narrow_and_wide(source: Str) -> (Report, Machine) {
  var machine = machine_with(memory: [1, 2, 3, 4])
  report = run(source, edit machine, Timing { issue_width: each(1, 64) })
  (report, machine)
}
