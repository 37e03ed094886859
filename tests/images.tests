// Writing and reading images, through the calls that an importer makes.

import blockproc { Machine, Program, assemble, encode }

test "a jump in joined images counts from the first block of the whole" {
  first = assemble("block a\njump b\nblock b writes r1\nconstant #1 -> r1\nhalt")
  second = assemble("block c\njump d\nblock d writes r1\nconstant #2 -> r1\nhalt")
  var machine = Machine { next_block: 2 }
  expect Program.load(encode(first) + encode(second)).run(edit machine, 10).stop == :halted
  expect machine.registers[1] == 1
}
