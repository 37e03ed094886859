// What holds between any two of a block's moves, and why sending a token preserves it.

part of window

spec fn Window.is_consistent(self, board: Scoreboard, block: WiredBlock) -> Bool {
  board.start.block == block.source
    and board.has_one_stage_each()
    and board.knows_inputs()
    and @has_true_tokens(board, block)
    and has_true_stores(@stores, board.start, board.arrived)
}

spec fn Scoreboard.expected(self, slot: Int) -> Signal { sent_by(@start.signals(), slot) }

spec fn Scoreboard.sent(self) -> Mask { @arrived | @in_transit }

// An instruction is waiting, in transit or arrived. A slot with no instruction is none of those.
spec fn Scoreboard.has_one_stage_each(self) -> Bool {
  every slot in 0..slot_count {
    Int(has_bit(@waiting, slot)) + Int(has_bit(@in_transit, slot)) + Int(has_bit(@arrived, slot))
        == Int(slot < @start.block.instructions.size)
      and (has_bit(@arrived, slot) or not has_bit(@faulted, slot))
  }
}

// The signals of the slots in a mask. The others' are missing.
spec fn arrivals(start: Start, arrived: Mask) -> [Signal] {
  opaque

  claim every slot in 0..slot_count {
    sent_by(result, slot)
      == if has_bit(arrived, slot) { sent_by(start.signals(), slot) } else { :missing }
  }

  range_list(0, slot_count).map(slot => if has_bit(arrived, slot) {
    sent_by(start.signals(), slot)
  } else {
    Signal.missing
  })
}

// The masks about an instruction's inputs follow from the tokens that have arrived.
spec fn Scoreboard.knows_inputs(self) -> Bool {
  sent = arrivals(@start, @arrived)
  every slot in 0..slot_count {
    has_bit(@lacks_left, slot) == (received(@start.block, sent, :left(slot)) == :missing)
      and has_bit(@lacks_right, slot) == (received(@start.block, sent, :right(slot)) == :missing)
      and has_bit(@lacks_predicate, slot)
        == (received(@start.block, sent, :predicate(slot)) == :missing)
      and has_bit(@doomed, slot) == is_canceled(@start.block, sent, slot)
  }
}

spec fn Window.has_true_tokens(self, board: Scoreboard, block: WiredBlock) -> Bool {
  @is_reusable()
    and every slot in 0..slot_count { is_true_token(@tokens[slot], board, block, slot) }
}

spec fn is_true_token(token: Token, board: Scoreboard, block: WiredBlock, slot: Slot) -> Bool {
  signal = board.expected(slot)
  is_sent = has_bit(board.arrived, slot) or has_bit(board.in_transit, slot)
  has_bit(board.empty, slot) == (has_bit(board.arrived, slot) and signal == :empty)
    and (not has_bit(board.in_transit, slot) or signal is :value(_))
    and (not has_bit(board.faulted, slot) or token.value == board.start.address(slot))
    and (not is_sent
      or (token.means(signal, board.faulted)
        and token.causes & ~board.sent() == 0
        and token.cancels == canceled_by(block, slot, signal)))
}

spec fn canceled_by(block: WiredBlock, slot: Slot, signal: Signal) -> Mask {
  node = block.nodes.get(slot) else return 0
  match signal {
    :value(value) | :stored(_, value) =>
      node.to_predicate & (if value == 0 { block.if_true } else { block.if_false })
    :empty => node.to_predicate | ((node.to_left | node.to_right) & ~block.merges)
    :missing | :fault(_) => 0
  }
}

// What sending any token needs. Its slot has stopped waiting, and may be marked as faulted.
spec fn Window.can_send(self, board: Scoreboard, block: WiredBlock, slot: Slot) -> Bool {
  board.start.block == block.source
    and slot < block.nodes.size
    and not has_bit(board.arrived, slot)
    and not has_bit(board.in_transit, slot)
    and board.knows_inputs()
    and @has_true_tokens(board, block)
}

spec fn Scoreboard.are_causes(self, causes: Mask, slot: Slot) -> Bool {
  causes & ~(@sent() | bit(slot)) == 0 and causes & @faulted == @expected(slot).origins()
}

// Whether one more token has arrived or set off, and it's this slot's.
spec fn Scoreboard.has_sent_just(self, was: Scoreboard, slot: Slot) -> Bool {
  (@arrived == was.arrived | bit(slot) and @in_transit == was.in_transit)
    or (@arrived == was.arrived
      and @in_transit == was.in_transit | bit(slot)
      and @expected(slot) is :value(_))
}

spec fn is_within(part: Mask, whole: Mask) -> Bool {
  every slot in 0..slot_count { has_bit(whole, slot) or not has_bit(part, slot) }
}

// Without this, the proofs about sending only just pass, and may fail in an importer's project.
proof fn sending_keeps_causes(board: Scoreboard, slot: Slot) {
  spec sent = board.sent() | bit(slot)
  claim (board.arrived | bit(slot)) | board.in_transit == sent,
    board.arrived | (board.in_transit | bit(slot)) == sent
  claim every causes: Mask { causes & ~board.sent() != 0 or causes & ~sent == 0 }
}

proof fn delivery_informs(board: Scoreboard, was: Scoreboard, block: WiredBlock, slot: Slot) {
  require was.start.block == block.source,
    slot < block.nodes.size,
    was.knows_inputs(),
    was.expected(slot) != :missing
  require board.start == was.start, board.arrived == was.arrived | bit(slot)
  require board.lacks_left == was.lacks_left & ~block.nodes[slot].to_left
  require board.lacks_right == was.lacks_right & ~block.nodes[slot].to_right
  require board.lacks_predicate == was.lacks_predicate & ~block.nodes[slot].to_predicate
  require board.doomed == was.doomed | canceled_by(block, slot, was.expected(slot))
  claim board.knows_inputs()

  (source, signal, node) = (block.source, was.expected(slot), block.nodes[slot])
  (before, now) = (arrivals(was.start, was.arrived), arrivals(was.start, board.arrived))
  prove every target: Target {
    received(source, now, target)
      == if sender(source, target) == slot { signal } else { received(source, before, target) }
  }

  prove every target: Target {
    sender(source, target) != slot
      or received(source, before, target) == :missing
      or received(source, before, target) == signal
  }

  prove every other in 0..slot_count {
    has_bit(node.to_left, other) == (sender(source, :left(other)) == slot)
      and has_bit(node.to_right, other) == (sender(source, :right(other)) == slot)
      and has_bit(node.to_predicate, other) == (sender(source, :predicate(other)) == slot)
  }

  prove every other in 0..slot_count {
    has_bit(board.doomed, other) == is_canceled(source, now, other)
  } by {
    signal_cancels(was.start, block, slot, other)
  }
}

proof fn signal_cancels(start: Start, block: WiredBlock, slot: Slot, consumer: Slot) {
  spec source = block.source
  spec signal = sent_by(start.signals(), slot)
  spec is_predicate = sender(source, :predicate(consumer)) == slot
  spec is_operand =
    sender(source, :left(consumer)) == slot or sender(source, :right(consumer)) == slot
  spec cancels = if source.instructions.get(consumer) is some(instruction) {
    (is_predicate and signal.goes_against(instruction.condition))
      or (is_operand and signal == :empty and instruction.opcode != :merge)
  } else {
    false
  }

  require start.block == source, slot < block.nodes.size

  claim has_bit(canceled_by(block, slot, signal), consumer) == cancels

  signals_suit_their_slots(start)

  // Without these steps, the proof takes a long search, which fails in an importer's project.
  node = block.nodes[slot]
  prove has_bit(node.to_predicate, consumer) == is_predicate
    and has_bit(node.to_left | node.to_right, consumer) == is_operand

  // A store has no targets, so its token is never a predicate.
  prove not is_predicate or signal is not :stored(_, _)
}

proof fn doomed_slot_is_empty(board: Scoreboard, slot: Slot) {
  require board.knows_inputs(), has_bit(board.doomed, slot)
  claim board.expected(slot) == :empty

  signals_are_settled(board.start, slot)
  unfold board.start.reaction(board.start.signals(), slot)
}

proof fn ready_slots_are_ready(board: Scoreboard) {
  require board.knows_inputs()
  claim every slot in 0..slot_count {
    not has_bit(board.ready(), slot) or is_ready(board.start, board.arrived, slot)
  }
}

proof fn causes_are_instructions(window: Window, board: Scoreboard, block: WiredBlock) {
  require window.is_consistent(board, block)
  claim every slot in 0..slot_count {
    not has_bit(board.arrived, slot) or is_below(window.tokens[slot].causes, block.nodes.size)
  }

  prove is_below(board.sent(), block.nodes.size)
}

spec fn awaits_store(block: WiredBlock, arrived: Mask, slot: Slot) -> Bool {
  block.source.instructions.get(slot) is some(instruction)
    and instruction.opcode.kind == :load
    and not stores_have_arrived(block.source, arrived, instruction.order)
}

proof fn earlier_stores_are_awaited(block: WiredBlock, arrived: Mask, slot: Slot) {
  require slot < block.nodes.size
  claim (block.nodes[slot].earlier_stores & ~arrived != 0) == awaits_store(block, arrived, slot)
}

spec fn Scoreboard.has_all_that_can_come(self) -> Bool {
  every slot in 0..slot_count { has_bit(@arrived, slot) or @expected(slot) == :missing }
}

proof fn idle_block_is_stuck(board: Scoreboard, block: WiredBlock) {
  require board.start.block == block.source, board.has_one_stage_each(), board.knows_inputs()
  require board.in_transit == 0, board.cannot_move(block)
  require every slot in 0..slot_count {
    not has_bit(board.arrived, slot) or board.expected(slot) != :missing
  }

  claim board.has_all_that_can_come()

  sent = arrivals(board.start, board.arrived)
  prove every slot in 0..slot_count {
    has_bit(board.arrived, slot) or board.start.reaction(sent, slot) == :missing
  } by {
    if not has_bit(board.arrived, slot) { held_up_slot_sends_nothing(board, block, slot) }
  }

  nothing_more_comes(board.start, sent)
}

proof fn held_up_slot_sends_nothing(board: Scoreboard, block: WiredBlock, slot: Slot) {
  spec sent = arrivals(board.start, board.arrived)

  require board.start.block == block.source, board.has_one_stage_each(), board.knows_inputs()
  require board.in_transit == 0, board.cannot_move(block), not has_bit(board.arrived, slot)

  claim board.start.reaction(sent, slot) == :missing

  if block.source.instructions.get(slot) is some(instruction) {
    // Only canceling could make it send, while it lacks an input or awaits a store.
    prove not is_canceled(block.source, sent, slot)
    if awaits_store(block, board.arrived, slot) {
      prove not stores_are_settled(block.source, sent, instruction.order)
    }
  }
}

spec fn Window.is_due_by(self, board: Scoreboard, cycle: Int) -> Bool {
  every slot in 0..slot_count {
    not has_bit(board.in_transit, slot) or board.cycle < @due[slot] <= cycle
  }
}

// Whether each token in transit is due when it was before, or else has just set off.
spec fn Window.has_new_dues(self, board: Scoreboard, old_window: Window, was: Scoreboard) -> Bool {
  every slot in 0..slot_count {
    not has_bit(board.in_transit, slot)
      or (has_bit(was.in_transit, slot) and @due[slot] == old_window.due[slot])
      or board.cycle < @due[slot] <= board.cycle + max_latency
  }
}

// What holds partway through a cycle, while the slots in `ready` are still to be tried.
spec fn Scoreboard.is_partway_from(self, began: Scoreboard, ready: Mask) -> Bool {
  @start == began.start
    and @cycle == began.cycle
    and is_within(@waiting, began.waiting)
    and is_within(began.arrived, @arrived)
    and is_within(ready, @waiting)
    and is_within(ready, began.ready())
}

// Nothing can be canceled, and no slot could issue even if there were no older block.
spec fn Scoreboard.cannot_move(self, block: WiredBlock) -> Bool {
  @waiting & @doomed == 0 and every slot in 0..slot_count {
    not has_bit(@ready(), slot) or awaits_store(block, @arrived, slot)
  }
}

// If a slot is willing to issue, then a token is still to come, or an untried slot will issue.
spec fn Scoreboard.can_go_on(self, block: WiredBlock, untried: Mask, room: Int) -> Bool {
  @in_transit != 0
    or (every slot in 0..slot_count { not is_willing(block, @ready(), @arrived, slot) })
    or can_issue(block, untried, @arrived, room)
}

spec fn can_issue(block: WiredBlock, ready: Mask, arrived: Mask, room: Int) -> Bool {
  room > 0 and any slot in 0..slot_count { is_willing(block, ready, arrived, slot) }
}

proof fn unwilling_slots_await_stores(board: Scoreboard, block: WiredBlock) {
  require board.waiting & board.doomed == 0, is_below(board.ready(), block.nodes.size)
  require every slot in 0..slot_count { not is_willing(block, board.ready(), board.arrived, slot) }
  claim board.cannot_move(block)

  prove every slot in 0..slot_count {
    not has_bit(board.ready(), slot) or awaits_store(block, board.arrived, slot)
  } by {
    if has_bit(board.ready(), slot) { earlier_stores_are_awaited(block, board.arrived, slot) }
  }
}

// Of the slots below `end`, a waiting one has to start and to land, and one in transit to land.
spec fn Scoreboard.moves_left(self, end: Int) -> Int {
  claim 0 <= result <= 2 * max(end, 0)
  claim result > 0 or every slot in 0..end {
    not has_bit(@waiting, slot) and not has_bit(@in_transit, slot)
  }

  if end <= 0 { return 0 }
  @moves_left(end - 1)
    + if has_bit(@waiting, end - 1) { 2 } else { Int(has_bit(@in_transit, end - 1)) }
}

spec fn Scoreboard.has_moved_on_from(self, was: Scoreboard) -> Bool {
  @cycle > was.cycle and @moves_left(slot_count) < was.moves_left(slot_count)
}

proof fn progress_uses_a_move(board: Scoreboard, was: Scoreboard) {
  require board.start == was.start, board.has_one_stage_each(), was.has_one_stage_each()
  require is_within(board.waiting, was.waiting), is_within(was.arrived, board.arrived)
  require board.waiting != was.waiting or board.in_transit != was.in_transit
  claim board.moves_left(slot_count) < was.moves_left(slot_count)

  no_move_is_undone(board, was, slot_count)
  mask_has_a_slot(board.waiting ^ was.waiting)
  mask_has_a_slot(board.in_transit ^ was.in_transit)
}

proof fn no_move_is_undone(board: Scoreboard, was: Scoreboard, end: Int) {
  require board.start == was.start, board.has_one_stage_each(), was.has_one_stage_each()
  require is_within(board.waiting, was.waiting), is_within(was.arrived, board.arrived)
  require 0 <= end <= slot_count
  claim board.moves_left(end) <= was.moves_left(end)
  claim board.moves_left(end) < was.moves_left(end) or every slot in 0..end {
    has_bit(board.waiting, slot) == has_bit(was.waiting, slot)
      and has_bit(board.in_transit, slot) == has_bit(was.in_transit, slot)
  }

  if end > 0 { no_move_is_undone(board, was, end - 1) }
}
