// Writes random programs as text, in the ways that ISA.md allows, and reads them back.

import blockproc { Block, Instruction, Opcode, Target, assemble, encode }
import random { Rng }
import ./generator { random_block }

// Every word and mark of the text form, to make awkward names from.
const pieces: List<Text> = [
  "block", "writes", "stores", "jump", "halt", "if_true", "if_false", "left", "r1", "->", "#", "@",
  ":", ".", "-", "0", "1", "é",
]

fn random_names(edit rng: Rng, count: Size) -> List<Text> {
  var names = Set<Text>()
  while names.size < count {
    names.add(List.filled_by(rng.between(1, 3), _ => copy pieces[rng.below(pieces.size)]).join(""))
  }

  names.keys()
}

data Writer { rng: Rng, block_names: List<Text>, labels: List<Text> = [], text: Text = "" }

fn Writer.add_block(edit self, name: Str, block: Block) {
  var header: List<Text> = ["block", name]
  if block.writes != 0 { header.push("writes") }
  for register in members(block.writes) { header.push("r{register}") }
  if block.stores != 0 { header.push("stores") }
  for order in members(block.stores) { header.push("{order}") }
  @add_line(header)

  @labels = random_names(edit @rng, block.instructions.size)
  for slot, instruction in block.instructions {
    var words: List<Text> = ["{@labels[slot]}:", instruction.opcode.name]
    words.append(@fields(instruction))
    targets = instruction.targets.filter_map(target => @target(target))
    if not targets.is_empty() { words.push("->") }
    @add_line(words + targets)
  }
}

fn members(mask: u32) -> List<Int> { List.filled_by(32, n => n).filter(n => (mask >> n) & 1 == 1) }

fn Writer.fields(edit self, instruction: Instruction) -> List<Text> {
  var words = List<Text>()
  if instruction.condition != :always { words.push(instruction.condition.name) }
  if instruction.order != 0 { words.push("@{instruction.order}") }
  if instruction.immediate is some(number) {
    is_named = @rng.chance(0.8)
    words.push(match instruction.opcode {
      :read if is_named => "r{number}"
      :jump if is_named => @block_names[number]
      else => "#{number}"
    })
  }

  @rng.shuffle(edit words)
  words
}

fn Writer.target(self, target: Target) -> Text? {
  match target {
    :nowhere => none
    :register(register) => "r{register}"
    :left(slot) => "{@labels[slot]}.left"
    :right(slot) => "{@labels[slot]}.right"
    :predicate(slot) => "{@labels[slot]}.predicate"
  }
}

fn Writer.add_line(edit self, words: [Text]) {
  @text.add(words.join([" ", "   ", "\t"][@rng.below(3)]))
  @text.add(["\n", "\r\n", "\n\n  ", "; halt ; -> r1\n"][@rng.below(4)])
}

fn text_of(blocks: [Block], block_names: [Text], rng: Rng) -> Text {
  var writer = Writer { rng, block_names }
  for number, block in blocks { writer.add_block(block_names[number], block) }
  writer.text
}

fn can_name_a_block(name: Str) -> Bool {
  _ = assemble("block {name}") catch _ { return false }
  true
}

test "a program reads back as it was written, under any names that are accepted" (seed: Int) {
  var rng = random.new(seed)
  names = random_names(edit rng, 6).filter(name => can_name_a_block(name))
  blocks = names.map(_ => random_block(edit rng, names.size))
  expect assemble(text_of(blocks, names, rng)) == blocks
}

test "a name may contain any word or mark of the text form" {
  expect can_name_a_block("x{each(pieces)}")
  expect can_name_a_block(
    each("block", "writes", "jump", "r1", "0", "-1", ".L1", "if_true2", "->x")
  )
}

test "a label is accepted just if it's a word, and a target then finds it" {
  label = List.filled_by(each(0..=2), _ => copy each(pieces)).join("")
  alone = "block a\n{label}: halt"
  targeted = "block a\nconstant #1 -> {label}.left\n{label}: move"
  if label.is_empty() {
    expect assemble(each(alone, targeted)) fails _
  } else {
    expect assemble(alone) == assemble("block a\nhalt")
    expect assemble(targeted)[0].instructions[0].targets[0] == :left(1)
  }
}

test "`@0` is the same as no number, on any instruction" {
  name = each(Opcode.all).name
  expect encode(assemble("block a\n{name} @0")) == encode(assemble("block a\n{name}"))
}

test "a long text loses no block" {
  blocks = assemble(List.filled_by(300, n => "block b{n}\njump b{299 - n}\n").join(""))
  expect blocks.map(block => block.instructions[0].immediate)
    == List.filled_by(300, n => some(i32(299 - n)))
}
