test "every part of the text form" {
  source = """
    ; A comment, and then a blank line.

    block first writes r0 r31 stores 7
      read r2 -> save.left sum.right  ; A target may be further down.
      save: store32 if_true @7 #-4
      sum: add if_false -> r31 save.predicate
      jump second
    block second
      constant #-2147483648 -> r0
    """

  expect assemble(source) == [
    Block {
      writes: 0x8000_0001,
      stores: 0x80,
      instructions: [
        Instruction { opcode: :read, immediate: 2, targets: [:left(1), :right(2)] },
        Instruction { opcode: :store32, condition: :if_true, order: 7, immediate: -4 },
        Instruction { opcode: :add, condition: :if_false, targets: [:register(31), :predicate(1)] },
        Instruction { opcode: :jump, immediate: 1 },
      ],
    },
    Block {
      instructions: [
        Instruction {
          opcode: :constant,
          immediate: -2147483648,
          targets: [:register(0), :nowhere],
        },
      ],
    },
  ]
}

fn complaint(source: Str) -> Text {
  _ = assemble(source) catch error { return "{error}" }
  "accepted"
}

test complaint {
  "halt"                                     => "line 1: `halt` comes before any block"
  "\nblock"                                  => "line 2: `block` needs a name"
  "block a\nblock a"                         => "line 2: `a` is given twice"
  "block a r1"                               => "line 1: `r1` doesn't belong here"
  "block a writes r32"                       => "line 1: `r32` isn't a register from r0 to r31"
  "block a stores 32"                        => "line 1: `32` isn't a number that fits here"
  "block a stores @"                         => "line 1: `@` isn't a number that fits here"
  "block a\nx:"                              => "line 2: `x:` needs an instruction after it"
  "block a\nstop"                            => "line 2: `stop` isn't an opcode"
  "block a\nx: halt\nx: halt"                => "line 3: `x` is given twice"
  "block a\njump b"                          => "line 2: `b` isn't defined"
  "block a\nadd r1"                          => "line 2: `r1` doesn't belong here"
  "block a\nadd #1 #2"                       => "line 2: `#2` doesn't belong here"
  "block a\nload8 @1 @2"                     => "line 2: `@2` doesn't belong here"
  "block a\nload8 @x"                        => "line 2: `x` isn't a number that fits here"
  "block a\nload8 @"                         => "line 2: `@` isn't a number that fits here"
  "block a\nhalt if_true if_false"           => "line 2: `if_false` doesn't belong here"
  "block a\nadd #2147483648"                 => "line 2: `#2147483648` isn't a number that fits here"
  "block a\nadd #one"                        => "line 2: `#one` isn't a number that fits here"
  "block a\nadd ->"                          => "line 2: `->` needs one or two targets after it"
  "block a\nadd -> r1 r2 r3"                 => "line 2: `->` needs one or two targets after it"
  "block a\nx: add -> x.up"                  => "line 2: `x.up` doesn't end in .left, .right or .predicate"
  "block a\nx: halt\nblock b\nadd -> x.left" => "line 4: `x` isn't defined"
  "block a\nconstant #1 -> x.left\nhalt"     => "line 2: `x` isn't defined"
  "block a\nconstant #1 -> .left\nhalt"      => "line 2: `.left` isn't defined"
  "block a\nconstant #1 -> .\nhalt"          => "line 2: `.` isn't defined"
}

test "a label needs a name" {
  expect complaint("block a\n: halt") == "line 2: `:` doesn't belong here"
  expect complaint("block a\n: halt\n: halt") == "line 2: `:` doesn't belong here"
  expect complaint("block a\nconstant #1 -> .left\n: move") == "line 3: `:` doesn't belong here"
  expect complaint("block a\n: halt\nblock b\n: halt") == "line 2: `:` doesn't belong here"
  expect complaint("block a\n:") == "line 2: `:` needs an instruction after it"
  expect complaint("block a\n:\n:") == "line 2: `:` needs an instruction after it"
}

test "a label with no name hides no other mistake" {
  expect complaint("block a\n: stop") == "line 2: `stop` isn't an opcode"
  expect complaint("block a\n: halt\nblock b\nstop") == "line 4: `stop` isn't an opcode"
  expect complaint("block a\n: halt\nx: halt\nx: halt") == "line 4: `x` is given twice"
  expect complaint("block a\n: halt\nadd -> .up")
    == "line 3: `.up` doesn't end in .left, .right or .predicate"
  expect complaint("block a\nadd -> .left\n:") == "line 3: `:` needs an instruction after it"
}

test "a name that's given twice is reported before a mistake in an earlier instruction" {
  expect complaint("block a\nstop\nblock a") == "line 3: `a` is given twice"
  expect complaint("block a\nstop\nx: halt\nx: halt") == "line 4: `x` is given twice"
}

test "a label may contain `.` or `:`" {
  expect complaint("block a\nconstant #1 -> .L1.left\n.L1: move\nhalt") == "accepted"
  expect complaint("block a\nconstant #1 -> :.left\n:: move\nhalt") == "accepted"
}

test "a block holds 64 instructions" {
  expect assemble("block a" + "\nhalt".repeat(64))[0].instructions.size == 64
  expect assemble("block a" + "\nhalt".repeat(65)) fails SyntaxError {
    line: 66,
    mistake: :block_too_long,
    ..,
  }
}

test "a block can't have a name that a jump would take for something else" {
  name = each("#2", "#loop", "@0", "if_true", "if_false", "->")
  source = """
    block first
      jump {name}
    block {name}
      halt
    block third
      halt
    """

  expect complaint(source)
    == "line 3: `{name}` can't name a block, as it means something else after `jump`"
}

test "an output that's declared twice is declared once" {
  expect assemble("block a writes r1 r1 stores 2 2") == assemble("block a writes r1 stores 2")
}

test "a header's lists may come in any order, more than once, or empty" {
  expect assemble("block a stores 2 writes r1 stores 0 writes")
    == assemble("block a writes r1 stores 0 2")
}
