// Why an instruction that issues works out the token that it should send.

part of window

// All of an instruction's inputs have arrived, and none cancels it.
spec fn is_ready(start: Start, arrived: Mask, slot: Slot) -> Bool {
  has_come(start.block, arrived, :left(slot))
    and has_come(start.block, arrived, :right(slot))
    and has_come(start.block, arrived, :predicate(slot))
    and not is_canceled(start.block, start.signals(), slot)
}

spec fn has_come(block: Block, arrived: Mask, target: Target) -> Bool {
  if sender(block, target) is some(slot) { has_bit(arrived, slot) } else { true }
}

spec fn Window.has_inputs(self, board: Scoreboard, block: WiredBlock, slot: Slot) -> Bool {
  node = block.nodes.get(slot) else return false
  board.start.block == block.source
    and not has_bit(board.faulted, slot)
    and not is_canceled(block.source, board.start.signals(), slot)
    and @supplies(board, node.left, :left(slot))
    and @supplies(board, node.right, :right(slot))
    and @supplies(board, node.predicate, :predicate(slot))
    and (node.opcode.kind != :load
      or stores_are_settled(block.source, board.start.signals(), node.order))
}

// Whether an input that's read from this sender's token gets the signal that it should.
spec fn Window.supplies(self, board: Scoreboard, from: Sender, target: Target) -> Bool {
  signal = received(board.start.block, board.start.signals(), target)
  @tokens[from].means(signal, board.faulted)
    and @tokens[from].causes & ~board.sent() == 0
    and has_bit(board.empty, from) == (signal == :empty)
    and signal is not :stored(_, _) | :fault(0)
    and (from != no_sender) == expects(board.start.block, target)
    and (from != no_sender or signal == :value(0))
}

proof fn ready_slot_has_inputs(window: Window, board: Scoreboard, block: WiredBlock, slot: Slot) {
  require window.is_consistent(board, block), has_bit(board.waiting, slot)
  require is_ready(board.start, board.arrived, slot), not awaits_store(block, board.arrived, slot)
  claim window.has_inputs(board, block, slot)

  input_is_supplied(window, board, block, block.nodes[slot].left, :left(slot))
  input_is_supplied(window, board, block, block.nodes[slot].right, :right(slot))
  input_is_supplied(window, board, block, block.nodes[slot].predicate, :predicate(slot))
}

proof fn input_is_supplied(
  window: Window,
  board: Scoreboard,
  block: WiredBlock,
  from: Sender,
  target: Target,
) {
  require window.is_consistent(board, block),
    target != :nowhere,
    has_come(block.source, board.arrived, target)
  require from == (sender(block.source, target) else no_sender)
  claim window.supplies(board, from, target)

  signals_suit_their_slots(board.start)
}

// What an instruction sends, in the terms that `issue` works it out in.
spec fn node_signal(node: Node, start: Start, slot: Slot, left: Word, right: Word) -> Signal {
  address = left +% Int(node.immediate)
  match node.opcode.kind {
    :constant | :move | :merge | :jump | :halt => :value(address)
    :read => :value(start.registers.get(node.immediate) else 0)
    :arithmetic => if alu.compute(node.opcode, left, right +% Int(node.immediate)) is some(value) {
      :value(value)
    } else {
      :fault(bit(slot))
    }
    :load | :store => {
      if address < 0 or address + width_of(node.opcode) > start.memory.size {
        return :fault(bit(slot))
      }

      if node.opcode.kind == :store { return :stored(address, right) }
      :value(
        Int.wrap(start.word_before(start.signals(), node.order, address, width_of(node.opcode)))
      )
    }
  }
}

proof fn inputs_decide_signal(window: Window, board: Scoreboard, block: WiredBlock, slot: Slot) {
  spec node = block.nodes[slot]
  spec left = window.tokens[node.left]
  spec right = window.tokens[node.right]
  spec causes = bit(slot) | left.causes | right.causes | window.tokens[node.predicate].causes

  require window.has_inputs(board, block, slot)

  claim causes & ~(board.sent() | bit(slot)) == 0
  claim causes & (board.faulted | bit(slot)) == (causes & board.faulted) | bit(slot)
  claim node.opcode == :merge
    or board.expected(slot)
      == if causes & board.faulted != 0 {
        Signal.fault(causes & board.faulted)
      } else {
        node_signal(node, board.start, slot, left.value, right.value)
      }

  causes_combine(board, slot, left.causes, right.causes, window.tokens[node.predicate].causes)
  signals_are_settled(board.start, slot)
  unfold board.start.reaction(board.start.signals(), slot)
  immediate_adds_to_zero(board.start, block, slot, left.value, right.value)
}

proof fn immediate_adds_to_zero(
  start: Start,
  block: WiredBlock,
  slot: Slot,
  left: Word,
  right: Word,
) {
  require start.block == block.source, slot < block.nodes.size
  require left == 0 or expects(block.source, :left(slot)),
    right == 0 or expects(block.source, :right(slot))
  claim node_signal(block.nodes[slot], start, slot, left, right)
    == start.computed(start.signals(), slot, left, right)
}

proof fn merge_decides_signal(window: Window, board: Scoreboard, block: WiredBlock, slot: Slot) {
  spec node = block.nodes[slot]
  spec from = if has_bit(board.empty, node.left) { node.right } else { node.left }
  spec left = window.tokens[node.left]
  spec chosen = window.tokens[from]
  spec causes = bit(slot) | left.causes | chosen.causes | window.tokens[node.predicate].causes

  require window.has_inputs(board, block, slot), node.opcode == :merge

  claim node.left != no_sender, node.right != no_sender, board.are_causes(causes, slot)
  claim board.expected(slot)
    == if causes & board.faulted != 0 {
      Signal.fault(causes & board.faulted)
    } else if has_bit(board.empty, from) {
      :empty
    } else {
      :value(chosen.value)
    }

  causes_combine(board, slot, left.causes, chosen.causes, window.tokens[node.predicate].causes)
  prove causes & board.faulted
    == (chosen.causes & board.faulted) | (window.tokens[node.predicate].causes & board.faulted)
  signals_are_settled(board.start, slot)
}

proof fn causes_combine(board: Scoreboard, slot: Slot, left: Mask, right: Mask, predicate: Mask) {
  spec causes = bit(slot) | left | right | predicate
  spec faulted = board.faulted

  require left & ~board.sent() == 0, right & ~board.sent() == 0, predicate & ~board.sent() == 0
  require not has_bit(faulted, slot)

  claim causes & ~(board.sent() | bit(slot)) == 0
  claim causes & faulted == (left & faulted) | (right & faulted) | (predicate & faulted)
  claim causes & (faulted | bit(slot)) == (causes & faulted) | bit(slot)
}

proof fn address_is_true(window: Window, board: Scoreboard, block: WiredBlock, slot: Slot) {
  spec node = block.nodes[slot]
  spec left = window.tokens[node.left]
  spec causes = bit(slot)
    | left.causes
    | window.tokens[node.right].causes
    | window.tokens[node.predicate].causes

  require window.has_inputs(board, block, slot)

  claim node.opcode == :merge
    or causes & board.faulted != 0
    or board.start.address(slot) == left.value +% Int(node.immediate)

  if node.opcode != :merge and causes & board.faulted == 0 {
    prove left.causes & board.faulted == 0
    prove left.value == received(block.source, board.start.signals(), :left(slot)).number()
  }
}

// No token that has been sent depends on a slot that's only now faulting.
proof fn new_fault_spoils_nothing(
  window: Window,
  board: Scoreboard,
  old_window: Window,
  was: Scoreboard,
  block: WiredBlock,
  slot: Slot,
) {
  require old_window.can_send(was, block, slot),
    board == Scoreboard { ..was, faulted: was.faulted | bit(slot) }
  require every other in 0..=slot_count {
    other == slot or window.tokens[other] == old_window.tokens[other]
  }

  require window.tokens[slot].value == board.start.address(slot)
  claim window.can_send(board, block, slot)

  prove every causes: Mask {
    causes & ~was.sent() != 0 or causes & board.faulted == causes & was.faulted
  }
}

proof fn load_gets_signal(
  window: Window,
  board: Scoreboard,
  block: WiredBlock,
  slot: Slot,
  address: Word,
) {
  spec start = board.start
  spec node = block.nodes[slot]
  spec width = width_of(node.opcode)

  require start.block == block.source, slot < block.nodes.size, node.opcode.kind == :load
  require has_true_stores(window.stores, start, board.arrived),
    not awaits_store(block, board.arrived, slot)

  claim if window.load(node, start.memory, address, width) is some(value) {
    value == Int.wrap(start.word_before(start.signals(), node.order, address, width))
  }

  queue_has_true_bytes(window.stores, start, board.arrived, node.order)
  if Span.inside(start.memory, address, width) is some(span) {
    word = window.stores.load(start.memory, node.order, span)
    word_has_bytes(word, start, start.signals(), node.order, address, width)
  }
}

// The queue's bytes are the right ones, as far up as the stores have arrived.
pub proof fn queue_has_true_bytes(stores: StoreQueue, start: Start, arrived: Mask, order: Int) {
  require has_true_stores(stores, start, arrived), 0 <= order <= order_count
  require stores_have_arrived(start.block, arrived, order)
  claim every address: Int {
    stores.byte_before(order, start.memory, address)
      == start.byte_before(start.signals(), order, address)
  }

  if order > 0 { queue_has_true_bytes(stores, start, arrived, order - 1) }
}

proof fn only_stores_are_queued(stores: StoreQueue, start: Start, arrived: Mask, slot: Slot) {
  require has_true_stores(stores, start, arrived)
  claim sent_by(start.signals(), slot) is :stored(_, _)
    or has_true_stores(stores, start, arrived | bit(slot))
}

proof fn store_is_queued(
  stores: StoreQueue,
  was: StoreQueue,
  start: Start,
  arrived: Mask,
  slot: Slot,
  address: Size,
  value: Word,
) {
  spec instruction = start.block.instructions[slot]
  spec store = Store {
    span: Span { address, width: width_of(instruction.opcode) },
    value: u64.wrap(value),
  }

  require is_sound(start.block),
    slot < start.block.instructions.size,
    instruction.opcode.kind == :store
  require has_true_stores(was, start, arrived),
    sent_by(start.signals(), slot) == :stored(address, value)
  require every order in 0..order_count {
    stores.get(order) == if order == instruction.order { store } else { was.get(order) }
  }

  claim has_true_stores(stores, start, arrived | bit(slot))
}
