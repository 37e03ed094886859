// The proofs take the ALU's answers as given, and say little about cycles and waste. So this
// compares those with the plain model, for each opcode and on the numbers at which it may slip.

import blockproc { Machine, Opcode, Program, Timing, assemble }
import ./model

// Each latency is different, so that using the wrong one shows.
const timing = Timing { multiply: 3, divide: 7, load: 5, commit: 2 }

const edges: List<Int> = [
  Int.min_value(),
  Int.min_value() + 1,
  -(1 << 32),
  -65,
  -64,
  -7,
  -2,
  -1,
  0,
  1,
  2,
  7,
  8,
  9,
  12,
  13,
  14,
  15,
  16,
  31,
  32,
  63,
  64,
  65,
  1 << 31,
  (1 << 32) + 1,
  Int.max_value() - 1,
  Int.max_value(),
]

// Runs a block with each pair of those numbers in r1 and r2, on 16 bytes of memory.
fn compare_on_edges(source: Str) {
  blocks = assemble(source)
  program = Program.new(blocks)
  for left in edges {
    for right in edges {
      var machine = Machine { memory: List.filled_by(16, at => u8(0xf0 + at)) }
      machine.registers[1] = left
      machine.registers[2] = right
      var expected = copy machine
      expect program.run(edit machine, 1, timing) == model.run(blocks, edit expected, 1, timing)
      expect machine == expected
    }
  }
}

fn opcodes(kind: blockproc.Kind) -> List<Opcode> {
  Opcode.all.filter(opcode => opcode.kind == kind)
}

test "each arithmetic opcode matches the model" {
  compare_on_edges("""
    block a writes r3
      read r1 -> work.left
      read r2 -> work.right
      work: {each(opcodes(:arithmetic)).name} -> r3
      halt
    """)
}

test "each load matches the model, with and without its condition" {
  compare_on_edges("""
    block a writes r3
      read r1 -> work.left
      read r2 -> work.predicate
      work: {each(opcodes(:load)).name} if_true #{each(0, -1, 1)} -> r3
      halt
    """)
}

test "each store matches the model" {
  compare_on_edges("""
    block a stores 0
      read r1 -> work.left
      read r2 -> work.right
      work: {each(opcodes(:store)).name} #{each(0, -1, 1)}
      halt
    """)
}
