// Writing and reading images, through the calls that an importer makes.

import blockproc { Block, Damaged, Instruction, Machine, Program, assemble, decode, encode }

// Each block jumps to the next, and the last halts.
fn chain(count: Size) -> List<Block> {
  List.filled_by(count, number => {
    exit = if number == count - 1 {
      Instruction { opcode: :halt }
    } else {
      Instruction { opcode: :jump, immediate: i32(number + 1) }
    }

    Block { instructions: [exit] }
  })
}

test "a long program reads back whole, and runs" {
  image = encode(chain(300))
  expect image.size == 6000 and decode(image) == chain(300)

  var machine = Machine {}
  report = Program.load(image).run(edit machine, 1000)
  expect report.stop == :halted and report.committed == 300 and report.cycles == 900
}

fn refusal(image: [u8]) -> Text {
  _ = decode(image) catch damage { return "{damage}" }
  "accepted"
}

test "stray bytes after the last block are refused" {
  image = encode(chain(300)) + List.filled(each(1..12), u8(0))
  expect refusal(image) == "the block at byte 6000 is incomplete"
  expect Program.load(image) fails Damaged.truncated(6000)
}

test "a last block that's cut short is refused" {
  image = encode(chain(300))[..6000 - each(1..20)]
  expect refusal(image) == "the block at byte 5980 is incomplete"
  expect Program.load(image) fails Damaged.truncated(5980)
}

test "a jump in joined images counts from the first block of the whole" {
  first = assemble("block a\njump b\nblock b writes r1\nconstant #1 -> r1\nhalt")
  second = assemble("block c\njump d\nblock d writes r1\nconstant #2 -> r1\nhalt")
  var machine = Machine { next_block: 2 }
  expect Program.load(encode(first) + encode(second)).run(edit machine, 10).stop == :halted
  expect machine.registers[1] == 1
}
