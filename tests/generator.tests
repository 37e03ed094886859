// Makes random blocks that pass the checker. Most commit, and the rest fail in every possible way.

import blockproc { Block, Condition, Instruction, Machine, Opcode, Predictor, Target, Timing }
import random { Rng }

// Small numbers make good addresses, and are often 0, so predicates go both ways.
fn random_number(edit rng: Rng) -> Int {
  match rng.below(40) {
    0 => Int.wrap(rng.next())
    1 => [Int.min_value(), Int.max_value(), -1][rng.below(3)]
    2..=12 => 0
    else => rng.below(8)
  }
}

pub fn random_machine(edit rng: Rng) -> Machine {
  var machine = Machine { memory: rng.bytes(24) }
  for edit register in machine.registers { register = random_number(edit rng) }
  machine
}

// This has one block in flight.
pub fn random_timing(edit rng: Rng) -> Timing {
  Timing {
    fetch_width: rng.between(1, 64),
    issue_width: 1 << rng.below(7),
    multiply: u16(rng.between(1, 5)),
    divide: u16(rng.between(1, 14)),
    load: u16(rng.between(1, 5)),
    commit: u16(rng.below(3)),
  }
}

pub fn random_overlap(edit rng: Rng) -> Timing {
  timing = random_timing(edit rng)
  Timing { ..timing, in_flight: rng.between(1, 8), predictor: Predictor.all[rng.below(3)] }
}

// With fewer registers, blocks depend on each other more often.
pub fn random_block(
  edit rng: Rng,
  block_count: Int,
  max_work: Int = 54,
  registers: Int = 32,
) -> Block {
  var draft = Draft { rng: random.new(rng.next()), registers }
  size = rng.between(2, max_work)
  while draft.code.size < size { draft.add_work() }
  draft.add_exits(block_count)
  if rng.chance(0.2) {
    while draft.code.size < 64 { _ = draft.add_source() }
  }

  draft.finish()
}

data Draft {
  rng: Rng,
  registers: Int,
  code: List<Instruction> = [],
  writes: u32 = 0,
  stores: u32 = 0,
  orders: List<Int> = [],
}

fn Draft.add_work(edit self) {
  opcode = match @rng.below(8) {
    0 => Opcode.merge
    1 => Opcode.move
    2..=4 => Opcode.all[@rng.between(Int(Opcode.load8), Int(Opcode.store64))]
    else => Opcode.all[@rng.between(Int(Opcode.add), Int(Opcode.ltu))]
  }

  var instruction = Instruction { opcode }
  if @rng.chance(0.3) { instruction.condition = Condition.all[@rng.between(1, 2)] }
  if opcode is not :merge | :move and @rng.chance(0.5) {
    instruction.immediate = i32.wrap(random_number(edit @rng))
  }

  if opcode.kind is :load | :store { instruction.order = @unused_order() else return }
  if opcode.kind == :store { @stores |= u32(1) << instruction.order }

  slot = @add(instruction)
  register = @rng.below(@registers)
  can_write = opcode.kind != :store and @code[slot].targets.has(:nowhere)
  if can_write and @rng.chance(0.5) and (@writes >> register) & 1 == 0 {
    @writes |= u32(1) << register
    @connect(slot, :register(register))
  }
}

// Numbers mostly rise with the flow of data. One that's out of turn may leave the block stuck.
fn Draft.unused_order(edit self) -> Int? {
  unused = List.filled_by(32, order => order).filter(order => not @orders.has(order))
  order = try if @rng.chance(0.1) { @rng.choice(unused) } else { unused.min() }
  @orders.push(order)
  order
}

// Usually these are two exits, with opposite conditions on one predicate.
fn Draft.add_exits(edit self, block_count: Int) {
  sender = @pick_sender(0.7, none)
  fork = @code.size
  @code.push(Instruction { opcode: :move })
  @connect(sender, :left(fork))
  for usual in [Condition.if_true, :if_false] {
    condition = if @rng.chance(0.03) { Condition.if_true } else { usual }
    slot = @code.size
    exit = match @rng.below(16) {
      0 => Instruction { opcode: :jump, condition }
      1..=3 => Instruction { opcode: :halt, condition }
      else => Instruction { opcode: :jump, condition, immediate: i32(@rng.below(block_count)) }
    }

    @code.push(exit)
    @connect(fork, :predicate(slot))
    if exit.opcode == :jump and exit.immediate is none { @connect(@add_source(), :left(slot)) }
  }
}

fn Draft.add(edit self, instruction: Instruction) -> Int {
  slot = @code.size
  kind = instruction.opcode.kind
  @code.push(instruction)
  @feed(slot, :left(slot), if kind is :load | :store { 0.85 } else { 0.15 })
  if kind is :merge | :store or (kind == :arithmetic and instruction.immediate is none) {
    @feed(slot, :right(slot), 0.15)
  }

  if instruction.condition != :always { @feed(slot, :predicate(slot), 0.3) }
  slot
}

// Gives an input a sender, which once in a while is the instruction itself.
fn Draft.feed(edit self, slot: Int, input: Target, new_chance: F64) {
  excluded: Int? = if @rng.chance(0.05) { none } else { slot }
  sender = @pick_sender(new_chance, excluded)
  @connect(sender, input)
}

// Returns an instruction with a target to spare. With the given chance, it's a new one.
fn Draft.pick_sender(edit self, new_chance: F64, excluded: Int?) -> Int {
  free = List.filled_by(@code.size, slot => slot).filter(slot => {
    @code[slot].opcode.kind != :store and @code[slot].targets.has(:nowhere) and slot != excluded
  })

  if @rng.chance(new_chance) { @add_source() } else { @rng.choice(free) else @add_source() }
}

fn Draft.add_source(edit self) -> Int {
  @code.push(
    if @rng.chance(0.5) {
      Instruction { opcode: :read, immediate: i32(@rng.below(@registers)) }
    } else {
      Instruction { opcode: :constant, immediate: i32.wrap(random_number(edit @rng)) }
    }
  )

  @code.size - 1
}

fn Draft.connect(edit self, sender: Int, target: Target) {
  free = @code[sender].targets.find(:nowhere) else panic("the sender has room for a target")
  @code[sender].targets[free] = target
}

// Shuffles the instructions, so that their slots say nothing about their order.
fn Draft.finish(edit self) -> Block {
  var places = List.filled_by(@code.size, slot => slot)
  @rng.shuffle(edit places)
  var instructions = @code
  for slot, instruction in @code {
    instructions[places[slot]] = instruction
    for edit target in instructions[places[slot]].targets {
      target = match target {
        :left(consumer) => :left(places[consumer])
        :right(consumer) => :right(places[consumer])
        :predicate(consumer) => :predicate(places[consumer])
        :nowhere | :register(_) => target
      }
    }
  }

  Block { writes: @writes, stores: @stores, instructions }
}
