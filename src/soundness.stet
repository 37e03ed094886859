// What ISA.md asks of a block before it may run, in terms for claims to use.

import ./isa { Block, Instruction, Order, Slot, Target, order_count, register_count }

// Whether a block may be one of a program that has `block_count`.
pub spec fn is_acceptable(block: Block, block_count: Int) -> Bool {
  is_sound(block)
    and (any instruction in block.instructions { instruction.opcode is :jump | :halt })
    and every instruction in block.instructions { jumps_inside(instruction, block_count) }
}

// This is the part that running a block relies on.
pub spec fn is_sound(block: Block) -> Bool {
  (every instruction in block.instructions { has_sound_fields(instruction) })
    and has_sound_senders(block)
    and has_sound_orders(block)
}

pub spec fn jumps_inside(instruction: Instruction, block_count: Int) -> Bool {
  if instruction.opcode == :jump and instruction.immediate is some(number) {
    0 <= number < block_count
  } else {
    true
  }
}

// The instruction has the fields that its opcode needs, and none that it can't use.
pub spec fn has_sound_fields(instruction: Instruction) -> Bool {
  immediate = instruction.immediate
  has_order = instruction.order != 0
  has_targets = instruction.targets[0] != :nowhere or instruction.targets[1] != :nowhere
  match instruction.opcode.kind {
    :constant => immediate is not none and not has_order
    :read => immediate is some(register) and 0 <= register < register_count and not has_order
    :move | :merge => immediate is none and not has_order
    :arithmetic => not has_order
    :load => true
    :store => not has_targets
    :jump => not has_order and not has_targets
    :halt => immediate is none and not has_order and not has_targets
  }
}

// Each input and each declared register is sent exactly one token, and nothing else is sent any.
pub spec fn has_sound_senders(block: Block) -> Bool {
  (every slot in 0..block.instructions.size { has_sound_targets(block, slot) })
    and every target: Target {
      not expects(block, target) or sender(block, target) is not none
    }
}

// An instruction's targets are expected and different, and no earlier instruction has them too.
pub spec fn has_sound_targets(block: Block, slot: Int) -> Bool {
  instruction = block.instructions.get(slot) else return true
  (one, other) = (instruction.targets[0], instruction.targets[1])
  (one == :nowhere or (expects(block, one) and sender(block, one) == slot and one != other))
    and (other == :nowhere or (expects(block, other) and sender(block, other) == slot))
}

// No two loads or stores share a number, and the stores are just the declared ones.
pub spec fn has_sound_orders(block: Block) -> Bool {
  (every slot, instruction in block.instructions {
    not is_access(instruction) or access_slot(block, instruction.order) == slot
  })
    and every order in 0..order_count {
      has_bit(block.stores, order) == (store_slot(block, order) is not none)
    }
}

// Whether a target is a declared register, or an input of one of the block's instructions.
pub spec fn expects(block: Block, target: Target) -> Bool {
  code = block.instructions
  match target {
    :nowhere => false
    :register(register) => has_bit(block.writes, register)
    :predicate(slot) => slot < code.size and code[slot].condition != :always
    :left(slot) => slot < code.size and operand_count(code[slot]) >= 1
    :right(slot) => slot < code.size and operand_count(code[slot]) == 2
  }
}

// The operands that have to be sent, which leaves out one that an immediate replaces.
spec fn operand_count(instruction: Instruction) -> Int {
  replaced = Int(instruction.immediate is not none)
  match instruction.opcode {
    :constant | :read | :halt => 0
    :jump => 1 - replaced
    :move | :load8 | :load16 | :load32 | :load64 => 1
    :merge | :store8 | :store16 | :store32 | :store64 => 2
    else => 2 - replaced
  }
}

// The first instruction that sends to a target.
pub spec fn sender(block: Block, target: Target) -> Slot? {
  opaque

  claim if result is some(slot) {
    slot < block.instructions.size and sends_to(block.instructions[slot], target)
  }

  claim every slot, instruction in block.instructions {
    not sends_to(instruction, target) or (result is some(found) and found <= slot)
  }

  slot =
    block.instructions.find_where(instruction => sends_to(instruction, target)) else return none
  slot
}

pub spec fn sends_to(instruction: Instruction, target: Target) -> Bool {
  instruction.targets[0] == target or instruction.targets[1] == target
}

// The first load or store that has a number.
pub spec fn access_slot(block: Block, order: Int) -> Slot? {
  opaque

  claim if result is some(slot) {
    slot < block.instructions.size and is_numbered(block.instructions[slot], order)
  }

  claim every slot, instruction in block.instructions {
    not is_numbered(instruction, order) or (result is some(found) and found <= slot)
  }

  slot =
    block.instructions.find_where(instruction => is_numbered(instruction, order)) else return none
  slot
}

// The same, if it's a store.
pub spec fn store_slot(block: Block, order: Int) -> Slot? {
  slot = access_slot(block, order) else return none
  if block.instructions[slot].opcode.kind == :store { slot } else { none }
}

pub spec fn is_access(instruction: Instruction) -> Bool {
  instruction.opcode.kind is :load | :store
}

pub spec fn is_numbered(instruction: Instruction, order: Int) -> Bool {
  is_access(instruction) and instruction.order == order
}
