// Sets of a block's instructions, each in one word.

import ./isa { Instruction, Instructions, Slot, slot_count }

part proofs/mask

// Bit n stands for the instruction in slot n.
pub type Mask = u64

pub inline fn bit(slot: Slot) -> Mask {
  claim every other in 0..slot_count { has_bit(result, other) == (other == slot) }

  u64(1) << slot
}

pub inline fn has(mask: Mask, slot: Slot) -> Bool {
  claim result == has_bit(mask, slot)

  mask & bit(slot) != 0
}

// Returns the lowest slot in a mask.
pub inline fn first(mask: Mask) -> Slot? {
  claim if result is some(slot) { has_bit(mask, slot) }
  claim every other in 0..(result else slot_count) { not has_bit(mask, other) }

  if mask == 0 { none } else { mask.trailing_zeros() }
}

// Removes the lowest slot from a mask, and returns it.
pub inline fn pop_first(edit mask: Mask) -> Slot {
  require mask != 0
  claim mask < old mask and has_bit(old mask, result)
  claim every other in 0..result { not has_bit(old mask, other) }
  claim every other in 0..slot_count {
    has_bit(mask, other) == (has_bit(old mask, other) and other != result)
  }

  slot = mask.trailing_zeros()
  mask &= mask - 1
  slot
}

// The same, for a mask of registers or of the numbers of stores.
pub inline fn pop_first32(edit mask: u32) -> Int {
  require mask != 0
  claim 0 <= result < 32 and mask < old mask and has_bit32(old mask, result)
  claim every other in 0..32 { other >= result or not has_bit32(old mask, other) }
  claim every other in 0..32 {
    has_bit32(mask, other) == (has_bit32(old mask, other) and other != result)
  }

  lowest = mask.trailing_zeros()
  mask &= mask - 1
  lowest
}

// Returns the instructions that pass a test.
pub fn slots_where(instructions: Instructions, passes: pure fn(Instruction) -> Bool) -> Mask {
  claim every slot in 0..slot_count {
    has_bit(result, slot) == (slot < instructions.size and passes(instructions[slot]))
  }

  var mask: Mask = 0
  for slot, instruction in instructions {
    invariant every other in 0..slot_count {
      has_bit(mask, other) == (other < slot and passes(instructions[other]))
    }

    if passes(instruction) { mask |= bit(slot) }
  }

  mask
}

pub spec fn is_below(mask: Mask, end: Int) -> Bool {
  every slot in 0..slot_count { slot < end or not has_bit(mask, slot) }
}
