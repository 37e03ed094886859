// Sets of a block's instructions, each in one word.

import ./isa { Instruction, Instructions, Slot, slot_count }

// Bit n stands for the instruction in slot n.
pub type Mask = u64

pub inline fn bit(slot: Slot) -> Mask { u64(1) << slot }

pub inline fn has(mask: Mask, slot: Slot) -> Bool { mask & bit(slot) != 0 }

// Returns the lowest slot in a mask.
pub inline fn first(mask: Mask) -> Slot? {
  if mask == 0 { none } else { mask.trailing_zeros() }
}

// Removes the lowest slot from a mask, and returns it.
pub inline fn pop_first(edit mask: Mask) -> Slot {
  require mask != 0

  slot = mask.trailing_zeros()
  mask &= mask - 1
  slot
}

// Returns the instructions that pass a test.
pub fn slots_where(instructions: Instructions, passes: pure fn(Instruction) -> Bool) -> Mask {
  claim every slot in 0..slot_count {
    has_bit(result, slot) == (slot < instructions.size and passes(instructions[slot]))
  }

  var mask: Mask = 0
  for slot, instruction in instructions {
    invariant every other in 0..slot_count {
      has_bit(mask, other) == (other < slot and passes(instructions[other]))
    }

    if passes(instruction) { mask |= bit(slot) }
  }

  mask
}
