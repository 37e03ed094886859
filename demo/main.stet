// Compares two ways to compile one loop, and then shows a block that fails as a whole.

import blockproc { Machine, Predictor, Program, Timing }

const branching: Str = embed "collatz_branching.blocks"
const predicated: Str = embed "collatz_predicated.blocks"
const swap_source: Str = embed "swap.blocks"

fn main() {
  Console.print("Collatz steps from 27")
  for issue_width in [1, 4] {
    count_steps("branching  {issue_width} wide", branching, Timing { issue_width })
    count_steps("predicated {issue_width} wide", predicated, Timing { issue_width })
  }

  Console.print("\nThe same, 4 wide, with 4 blocks in flight")
  for predictor in Predictor.all {
    timing = Timing { in_flight: 4, predictor }
    count_steps("branching  {predictor}", branching, timing)
    count_steps("predicated {predictor}", predicated, timing)
  }

  Console.print("\nSwapping two bytes of [10, 20, 30]")
  swap_bytes(0, 2)
  swap_bytes(0, 3)
}

fn count_steps(name: Str, source: Str, timing: Timing) {
  program = Program.new(blockproc.assemble(source))
  var machine = Machine {}
  machine.registers[1] = 27
  report = program.run(edit machine, 1000, timing)
  guesses: Text = if timing.in_flight > 1 {
    "{report.mispredicted} mispredicted, {report.discarded} discarded, "
  } else {
    ""
  }

  Console.print(
    "  {name}: {machine.registers[2]} steps, {report.committed} blocks, "
      + "{report.cycles} cycles, {report.wasted} of {report.fetched} wasted, {guesses}{report.stop}"
  )
}

fn swap_bytes(first: Int, second: Int) {
  image = blockproc.encode(blockproc.assemble(swap_source))
  var machine = Machine { memory: [10, 20, 30] }
  machine.registers[1] = first
  machine.registers[2] = second
  report = Program.load(image).run(edit machine, 1)
  memory = machine.memory.map(byte => Int(byte))
  Console.print("  {first} and {second}: {memory}, r3 = {machine.registers[3]}, {report.stop}")
}
