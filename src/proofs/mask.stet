// Facts about masks, for the proofs of the window and the machine.

part of mask

pub proof fn mask_has_a_slot(mask: Mask) {
  claim (mask != 0) == any slot in 0..slot_count { has_bit(mask, slot) }
}

pub proof fn low_mask_has_few_slots(mask: Mask, end: Int) {
  require 0 <= end <= slot_count, is_below(mask, end)
  claim mask.count_ones() <= end
}

pub proof fn one_more_slot(all: Mask, rest: Mask, slot: Slot) {
  require has_bit(all, slot), has_bit(rest, slot)
  claim (all & ~(rest & ~bit(slot))).count_ones() == (all & ~rest).count_ones() + 1
}
