// Why judging a block by its masks gives the ending that ISA.md does.

part of machine

// What `Window.execute` leaves.
spec fn has_run(block: WiredBlock, board: Scoreboard, window: Window) -> Bool {
  board.start.block == block.source
    and window.shows_signals(board)
    and has_true_stores(window.stores, board.start, board.arrived)
    and every slot in 0..slot_count {
      has_bit(board.arrived, slot)
        or not has_bit(block.outputs, slot)
        or sent_by(board.start.signals(), slot) == :missing
    }
}

// A block waits for its exits, and for just the registers and stores that its header declares.
proof fn outputs_are_the_declared_ones(block: WiredBlock) {
  claim every slot in 0..slot_count {
    has_bit(block.outputs, slot) == is_output(block.source, slot)
  } by {
    unfold is_output(block.source, slot)
    prove has_sound_targets(block.source, slot)
  }
}

proof fn masks_show_unaccounted(block: WiredBlock, board: Scoreboard, window: Window) {
  require has_run(block, board, window)
  claim first(block.outputs & ~board.arrived) == first_unaccounted(board.start)

  outputs_are_the_declared_ones(block)
  prove every slot in 0..slot_count {
    has_bit(block.outputs & ~board.arrived, slot) == is_unaccounted(board.start, slot)
  }
}

proof fn masks_show_faults(block: WiredBlock, board: Scoreboard, window: Window, useful: Mask) {
  require has_run(block, board, window),
    is_accounted_for(block, board),
    has_causes_of(useful, block.outputs, window)
  claim first(useful & board.faulted) == first_fault(board.start)

  outputs_are_the_declared_ones(block)
  prove every slot in 0..slot_count {
    not is_output(block.source, slot)
      or sent_by(board.start.signals(), slot).origins()
        == window.tokens[slot].causes & board.faulted
  }

  prove every slot in 0..slot_count {
    has_bit(useful & board.faulted, slot) == is_fatal(board.start, slot)
  }
}

spec fn has_causes_of(causes: Mask, slots: Mask, window: Window) -> Bool {
  every cause in 0..slot_count {
    has_bit(causes, cause) == any slot in 0..slot_count {
      has_bit(slots, slot) and has_bit(window.tokens[slot].causes, cause)
    }
  }
}

proof fn masks_show_exits(block: WiredBlock, board: Scoreboard, window: Window) {
  spec fired = block.exits & ~board.empty

  require has_run(block, board, window), is_accounted_for(block, board)

  claim first(fired) == first_fired(board.start, 0)
  claim if first(fired) is some(exit) {
    exit < block.nodes.size and first(fired & (fired - 1)) == first_fired(board.start, exit + 1)
  }

  prove every slot in 0..slot_count { has_bit(fired, slot) == has_fired(board.start, slot) }
  if first(fired) is some(exit) {
    prove every slot in 0..slot_count {
      has_bit(fired & (fired - 1), slot) == (slot > exit and has_bit(fired, slot))
    }
  }
}

// Unless an output is missing or has a fault, each has a token that says what to commit.
proof fn outputs_are_usable(block: WiredBlock, start: Start) {
  require start.block == block.source, first_unaccounted(start) is none, first_fault(start) is none
  claim every slot in 0..slot_count {
    not has_bit(block.outputs, slot) or sent_by(start.signals(), slot) is not :missing | :fault(_)
  } by {
    outputs_are_the_declared_ones(block)
    signals_suit_their_slots(start)
    prove not is_unaccounted(start, slot)
    if first(sent_by(start.signals(), slot).origins()) is some(origin) {
      prove not is_fatal(start, origin)
    }
  }
}

pub proof fn only_complete_blocks_commit(block: WiredBlock, start: Start, block_count: Int) {
  require start.block == block.source, abort_of(start, block_count) is none
  claim is_complete(start)

  outputs_are_usable(block, start)
  signals_suit_their_slots(start)
  if first_fired(start, 0) is some(exit) { prove is_only_exit(start, exit) }
}

proof fn registers_get_their_tokens(block: WiredBlock, board: Scoreboard, window: Window) {
  require has_run(block, board, window), is_accounted_for(block, board), is_complete(board.start)
  claim every register in 0..register_count {
    register_after(board.start, register)
      == (value_for(register, block, board, window) else board.start.registers[register])
  }
}

proof fn memory_gets_its_stores(block: WiredBlock, board: Scoreboard, window: Window) {
  spec start = board.start

  require has_run(block, board, window), is_accounted_for(block, board)

  claim window.stores.fits_in(start.memory.size)
  claim every address: Int {
    window.stores.byte_before(order_count, start.memory, address)
      == start.byte_before(start.signals(), order_count, address)
  }

  signals_suit_their_slots(start)
  queue_has_true_bytes(window.stores, start, board.arrived, order_count)
}
