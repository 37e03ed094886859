// Blocks at the format's limits, which random ones seldom reach.

import blockproc {
  Block, InFlight, Instruction, Instructions, Latency, Machine, PerCycle, Program, Report, Timing,
  Watch,
}
import ./setup { program_of, run }

const slowest = Timing { fetch_width: 1, issue_width: 1, divide: 65_535, commit: 65_535 }

test "a chain through all 64 slots, from the last to the first" {
  var source = "block a writes r1\nhalt\nd1: div #-1 -> r1\n"
  for slot in 2..63 { source.add("d{slot}: div #-1 -> d{slot - 1}.left\n") }
  source.add("constant #5 -> d62.left")

  var machine = Machine {}
  cycles = 64 + 2 + 62 * 65_535 + 65_535
  expect run(source, edit machine, slowest, max_blocks: 1)
    == Report { stop: :halted, committed: 1, cycles, fetched: 64, executed: 64 }
  expect machine.registers[1] == 5
}

// A full block that jumps to itself at once, and passes r1 through 62 divisions.
fn slow_loop() -> Text {
  var source = "block a writes r1\njump a\nread r1 -> d0.left\n"
  for n in 0..61 { source.add("d{n}: div #1 -> d{n + 1}.left\n") }
  source + "d61: div #1 -> r1\n"
}

test "a read outwaits seven of the slowest blocks" {
  var machine = Machine {}
  timing = Timing { ..slowest, in_flight: 8, predictor: :perfect }
  cycles = 64 + 1 + 20 * (1 + 62 * 65_535) + 65_535
  expect run(slow_loop(), edit machine, timing, max_blocks: 20)
    == Report { stop: :block_limit, committed: 20, cycles, fetched: 1280, executed: 1280 }
}

test "eight full blocks share a width of 1" {
  var machine = Machine {}
  timing = Timing { fetch_width: 64, issue_width: 1, in_flight: 8, predictor: :perfect }
  program = program_of("block a\n" + "constant #0\n".repeat(63) + "jump a")
  expect program.run(edit machine, 20, timing) is Report { cycles: 1282, executed: 1280, .. }
}

test "one wrong guess discards seven full blocks" {
  var source = "block first\nconstant #2 -> d.left\nd: div #1 -> j.left\nj: jump\n"
  for n in 0..9 {
    source.add("block b{n}\nhalt\n" + "constant #0\n".repeat(63))
  }

  var machine = Machine {}
  report = run(source, edit machine, Timing { ..slowest, in_flight: 8 }, max_blocks: 2)
  expect report is Report { stop: :halted, mispredicted: 1, discarded: 448, .. }
}

test "a block writes all 32 registers" {
  var header = "block a writes", body = "constant #-1 -> n0.left\nn32: move\nhalt\n"
  for n in 0..32 {
    header.add(" r{n}")
    body.add("n{n}: add #1 -> r{n} n{n + 1}.left\n")
  }

  var machine = Machine {}
  expect run("{header}\n{body}", edit machine, slowest, max_blocks: 1).stop == :halted
  for n, value in machine.registers { expect value == n }
}

test "a byte passes through all 32 loads and stores" {
  var header = "block a stores", body = "halt\n"
  for n in reverse 0..16 {
    header.add(" {2 * n + 1}")
    body.add("constant #{n} -> get{n}.left put{n}.left\n")
    body.add("get{n}: load8 @{2 * n} -> put{n}.right\nput{n}: store8 @{2 * n + 1} #1\n")
  }

  var machine = Machine { memory: List.filled_by(17, at => u8(7 + at)) }
  expect run("{header}\n{body}", edit machine, slowest, max_blocks: 1).stop == :halted
  expect machine.memory == List.filled(17, u8(7))
}

test "a watch finds each of the 31 stores that fit in a block" {
  // Store n is in slot 65 - 2n, and writes address n.
  var header = "block a stores", body = "halt\nconstant #0\n"
  for n in reverse 1..32 {
    header.add(" {n}")
    body.add("constant #{n} -> s{n}.left s{n}.right\ns{n}: store8 @{n}\n")
  }

  program = program_of("{header}\n{body}")
  for from in 1..32 {
    var machine = Machine { memory: List.filled(32, u8(0)) }
    expect program.run(edit machine, 1, slowest, Watch { from, until: 32 }).stop
      == :watched(0, 65 - 2 * from, from)
  }
}

test "a compiler can build a block directly, and test whether it fits" {
  instructions =
    Instructions.of(List.filled(64, Instruction { opcode: :halt })) else panic("64 fit")
  expect Program.new([Block { instructions }]) succeeds
  expect Instructions.of(List.filled(65, Instruction { opcode: :halt })) is none
}

test "the longest run of the slowest blocks can be counted" {
  slowest_block = 64 + 64 * 65_535 + 65_535
  expect blockproc.max_blocks_per_run > 1_000_000_000_000
  expect blockproc.max_blocks_per_run.checked_mul(slowest_block) is not none
}

test "a caller can test whether a number fits in a timing" {
  expect [0, 1, 64, 65].filter_map(width => PerCycle.of(width)) == [1, 64]
  expect [0, 1, 65_535, 65_536].filter_map(cycles => Latency.of(cycles)) == [1, 65_535]
  expect [0, 1, 8, 9].filter_map(blocks => InFlight.of(blocks)) == [1, 8]
}
