// A token never changes once it's sent, so the rounds settle, whatever order instructions act in.

part of dataflow

// Once the rounds are over, each slot's signal is its reaction to the others'.
pub proof fn signals_are_settled(start: Start, slot: Slot) {
  claim sent_by(start.signals(), slot) == start.reaction(start.signals(), slot)

  // A 65th round can't send a 65th token, so it changes nothing.
  rounds_make_progress(start, slot_count)
  round_reacts(start, slot_count)
}

pub proof fn signals_suit_their_slots(start: Start) {
  claim every slot in 0..slot_count { start.may_send(slot, sent_by(start.signals(), slot)) } by {
    // Each signal is a reaction, and every reaction suits its slot.
    signals_are_settled(start, slot)
  }
}

// If nothing more can be sent, then whatever is still missing will never come.
pub proof fn nothing_more_comes(start: Start, sent: [Signal]) {
  require is_part_of(sent, start.signals())
  require every slot in 0..slot_count {
    sent_by(sent, slot) != :missing or start.reaction(sent, slot) == :missing
  }

  claim is_part_of(start.signals(), sent)

  prove every slot in 0..slot_count {
    start.reaction(sent, slot) == :missing or start.reaction(sent, slot) == sent_by(sent, slot)
  } by {
    reaction_is_final(start, sent, start.signals(), slot)
    signals_are_settled(start, slot)
  }

  rounds_stay_within(start, sent, slot_count)
}

// A word is the one that a load should get if it has the right bytes.
pub proof fn word_has_bytes(
  word: u64,
  start: Start,
  sent: [Signal],
  order: Int,
  address: Int,
  width: Width,
) {
  require every at in 0..8 {
    byte_of(word, at) == if at < width { start.byte_before(sent, order, address + at) } else { 0 }
  }

  claim word == start.word_before(sent, order, address, width)
}

// Whether `later` has every token that `earlier` has.
pub spec fn is_part_of(earlier: [Signal], later: [Signal]) -> Bool {
  every slot in 0..slot_count {
    sent_by(earlier, slot) == :missing or sent_by(earlier, slot) == sent_by(later, slot)
  }
}

proof fn reaction_is_final(start: Start, earlier: [Signal], later: [Signal], slot: Slot) {
  require is_part_of(earlier, later)
  claim start.reaction(earlier, slot) == :missing
    or start.reaction(earlier, slot) == start.reaction(later, slot)

  unfold start.reaction(earlier, slot)
  unfold start.reaction(later, slot)
  prove every target: Target {
    received(start.block, earlier, target) == :missing
      or received(start.block, earlier, target) == received(start.block, later, target)
  }

  if start.block.instructions.get(slot) is some(instruction)
      and stores_are_settled(start.block, earlier, instruction.order) {
    address = address_of(instruction, received(start.block, earlier, :left(slot)).number())
    word_is_final(start, earlier, later, instruction.order, address, width_of(instruction.opcode))
  }
}

proof fn word_is_final(
  start: Start,
  earlier: [Signal],
  later: [Signal],
  order: Int,
  address: Int,
  width: Width,
) {
  require is_part_of(earlier, later), stores_are_settled(start.block, earlier, order)
  claim start.word_before(earlier, order, address, width)
    == start.word_before(later, order, address, width)

  prove every at in 0..8 {
    start.byte_before(earlier, order, address + at) == start.byte_before(later, order, address + at)
  } by {
    byte_is_final(start, earlier, later, order, address + at)
  }
}

proof fn byte_is_final(start: Start, earlier: [Signal], later: [Signal], order: Int, address: Int) {
  require is_part_of(earlier, later), stores_are_settled(start.block, earlier, order)
  claim start.byte_before(earlier, order, address) == start.byte_before(later, order, address)

  if order > 0 { byte_is_final(start, earlier, later, order - 1, address) }
}

proof fn round_reacts(start: Start, count: Int) {
  require count >= 0
  claim every slot in 0..slot_count {
    sent_by(start.after_rounds(count + 1), slot) == start.reaction(start.after_rounds(count), slot)
  }
}

proof fn rounds_grow(start: Start, count: Int) {
  require count >= 0
  claim is_part_of(start.after_rounds(count), start.after_rounds(count + 1))

  if count > 0 {
    rounds_grow(start, count - 1)
    (earlier, later) = (start.after_rounds(count - 1), start.after_rounds(count))
    prove every slot in 0..slot_count {
      start.reaction(earlier, slot) == :missing
        or start.reaction(earlier, slot) == start.reaction(later, slot)
    } by {
      reaction_is_final(start, earlier, later, slot)
    }
  }
}

// Each round sends another token, until one changes nothing.
proof fn rounds_make_progress(start: Start, count: Int) {
  require count >= 0
  claim start.after_rounds(count) == start.after_rounds(count + 1)
    or count_sent(start.after_rounds(count + 1), slot_count) > count

  rounds_grow(start, count)
  more_are_sent(start.after_rounds(count), start.after_rounds(count + 1), slot_count)
  if count > 0 { rounds_make_progress(start, count - 1) }
}

spec fn count_sent(sent: [Signal], end: Int) -> Int {
  claim 0 <= result <= max(end, 0)

  if end <= 0 {
    0
  } else {
    count_sent(sent, end - 1) + Int(sent_by(sent, end - 1) != :missing)
  }
}

proof fn more_are_sent(earlier: [Signal], later: [Signal], end: Int) {
  require is_part_of(earlier, later),
    0 <= end <= slot_count,
    earlier.size == slot_count,
    later.size == slot_count
  claim count_sent(earlier, end) <= count_sent(later, end)
  claim count_sent(earlier, end) < count_sent(later, end)
    or every slot in 0..end { earlier[slot] == later[slot] }

  if end > 0 { more_are_sent(earlier, later, end - 1) }
}

proof fn rounds_stay_within(start: Start, sent: [Signal], count: Int) {
  require every slot in 0..slot_count {
    start.reaction(sent, slot) == :missing or start.reaction(sent, slot) == sent_by(sent, slot)
  }

  claim is_part_of(start.after_rounds(count), sent)

  if count > 0 {
    rounds_stay_within(start, sent, count - 1)
    earlier = start.after_rounds(count - 1)
    prove every slot in 0..slot_count {
      start.reaction(earlier, slot) == :missing
        or start.reaction(earlier, slot) == start.reaction(sent, slot)
    } by {
      reaction_is_final(start, earlier, sent, slot)
    }
  }
}
