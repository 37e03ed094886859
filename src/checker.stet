// Finds what's wrong with a block before it runs. In a block that passes, every input and every
// declared output has exactly one sender, so no result depends on which token comes first.

import ./isa { Block, Instruction, Order, Register, Slot, Target, order_count }
import ./mask { Mask, bit, first, has, slots_where }
import ./soundness {
  access_slot, expects, has_sound_fields, has_sound_orders, has_sound_senders, has_sound_targets,
  is_acceptable, is_access, jumps_inside, sender, store_slot,
}

pub type Flaw =
  | no_exit
  | missing_immediate(Slot)
  | unused_field(Slot)
  | no_such_register(Slot)
  | no_such_block(Slot)
  | no_such_target(Slot, Target)
  | two_senders(Target)
  | no_sender(Target)
  | repeated_order(Order)
  | undeclared_store(Order)
  | missing_store(Order)

pub Flaw is Shown {
  fn text(self) -> Text {
    match self {
      :no_exit => "it has no jump or halt"
      :missing_immediate(slot) => "instruction {slot} needs an immediate"
      :unused_field(slot) =>
        "instruction {slot} has an immediate, a number or a target that it can't use"
      :no_such_register(slot) => "instruction {slot} reads a register that doesn't exist"
      :no_such_block(slot) => "instruction {slot} jumps to a block that doesn't exist"
      :no_such_target(slot, target) =>
        "instruction {slot} sends to {describe(target)}, which the block doesn't have"
      :two_senders(target) => "{describe(target)} is sent two tokens"
      :no_sender(target) => "nothing sends to {describe(target)}"
      :repeated_order(order) => "two loads or stores have the number {order}"
      :undeclared_store(order) => "store {order} isn't declared"
      :missing_store(order) => "store {order} is declared, but no store has that number"
    }
  }
}

fn describe(target: Target) -> Text {
  match target {
    :nowhere => "nowhere"
    :register(register) => "the output r{register}"
    :predicate(slot) => "the predicate of instruction {slot}"
    :left(slot) => "the left operand of instruction {slot}"
    :right(slot) => "the right operand of instruction {slot}"
  }
}

// Checks one block of a program that has `block_count` of them.
pub fn check_block(block: Block, block_count: Size) fails Flaw {
  claim succeeds == is_acceptable(block, block_count)

  for slot, instruction in block.instructions { check_fields(instruction, slot, block_count) }
  check_senders(block)
  check_orders(block)
  if not block.instructions.any(instruction => instruction.is_exit()) { fail :no_exit }
}

fn check_fields(instruction: Instruction, slot: Slot, block_count: Size) fails Flaw {
  claim succeeds == (has_sound_fields(instruction) and jumps_inside(instruction, block_count))

  kind = instruction.opcode.kind
  if instruction.immediate is some(immediate) {
    if kind == :read and Register.of(immediate) is none { fail :no_such_register(slot) }
    if kind == :jump and not (0 <= immediate < block_count) { fail :no_such_block(slot) }
  } else if kind is :constant | :read {
    fail :missing_immediate(slot)
  }

  // Whoever set such a field expects it to do something, so ignoring it would hide their bug.
  if has_unused_field(instruction) { fail :unused_field(slot) }
}

fn has_unused_field(instruction: Instruction) -> Bool {
  kind = instruction.opcode.kind
  (instruction.immediate is not none and kind is :move | :merge | :halt)
    or (instruction.order != 0 and kind is not :load | :store)
    or (instruction.targets != [:nowhere, :nowhere] and kind is :store | :jump | :halt)
}

// A set of targets.
type Targets { registers: u32, predicates: Mask, lefts: Mask, rights: Mask }

fn Targets.has(self, target: Target) -> Bool {
  match target {
    :nowhere => true
    :register(register) => has(@registers, register)
    :predicate(slot) => has(@predicates, slot)
    :left(slot) => has(@lefts, slot)
    :right(slot) => has(@rights, slot)
  }
}

fn Targets.remove(edit self, target: Target) {
  claim every other: Target {
    @has(other) == (other == :nowhere or ((old self).has(other) and other != target))
  }

  match target {
    :nowhere => {}
    :register(register) => @registers &= ~(u32(1) << register)
    :predicate(slot) => @predicates &= ~bit(slot)
    :left(slot) => @lefts &= ~bit(slot)
    :right(slot) => @rights &= ~bit(slot)
  }
}

fn check_senders(block: Block) fails Flaw {
  claim succeeds == has_sound_senders(block)

  expected = Targets {
    registers: block.writes,
    predicates: slots_where(block.instructions, instruction => instruction.takes_predicate()),
    lefts: slots_where(block.instructions, instruction => instruction.takes_left()),
    rights: slots_where(block.instructions, instruction => instruction.takes_right()),
  }

  var unsent = copy expected
  for slot, instruction in block.instructions {
    invariant every earlier in 0..slot { has_sound_targets(block, earlier) }
    invariant every target: Target {
      target == :nowhere
        or unsent.has(target)
          == (expects(block, target)
            and not (sender(block, target) is some(found) and found < slot))
    }

    for target in instruction.targets {
      if not expected.has(target) { fail :no_such_target(slot, target) }
      if not unsent.has(target) { fail :two_senders(target) }
      unsent.remove(target)
    }
  }

  if first(unsent.registers) is some(register) { fail :no_sender(:register(register)) }
  if first(unsent.predicates) is some(slot) { fail :no_sender(:predicate(slot)) }
  if first(unsent.lefts) is some(slot) { fail :no_sender(:left(slot)) }
  if first(unsent.rights) is some(slot) { fail :no_sender(:right(slot)) }
}

fn check_orders(block: Block) fails Flaw {
  claim succeeds == has_sound_orders(block)

  var used: Mask = 0, stores: Mask = 0
  for slot, instruction in block.instructions {
    invariant every earlier in 0..slot {
      not is_access(block.instructions[earlier])
        or access_slot(block, block.instructions[earlier].order) == earlier
    }

    invariant every number in 0..order_count {
      has_bit(used, number) == (access_slot(block, number) is some(found) and found < slot)
    }

    invariant every number in 0..order_count {
      has_bit(stores, number) == (store_slot(block, number) is some(found) and found < slot)
    }

    invariant every number in 0..order_count {
      has_bit(block.stores, number) or not has_bit(stores, number)
    }

    if instruction.opcode.kind is not :load | :store { continue }
    order = instruction.order
    if has(used, order) { fail :repeated_order(order) }
    used |= bit(order)
    if instruction.opcode.kind == :store {
      if not has(block.stores, order) { fail :undeclared_store(order) }
      stores |= bit(order)
    }
  }

  if first(u64(block.stores) & ~stores) is some(order) { fail :missing_store(order) }
}
