// Runs one block, a cycle at a time, until its outputs are accounted for or nothing can move.
// It only reads the registers and the memory. Changing them is left to the commit.

import ./alu
import ./calendar { Room }
import ./dataflow {
  Signal, Start, Word, is_canceled, nothing_more_comes, received, sent_by, signals_are_settled,
  signals_suit_their_slots, stores_are_settled, width_of, word_has_bytes,
}
import ./hazards { Hazards, is_willing }
import ./isa { Block, Slot, Target, order_count, register_count, slot_count }
import ./mask { Mask, bit, has, is_below, mask_has_a_slot, one_more_slot, pop_first }
import ./soundness { expects, is_sound, sender, store_slot }
import ./store_queue { Span, Store, StoreQueue, Width }
import ./timing { Cycle, Latency, Timing, max_latency }
import ./wiring { Node, Sender, WiredBlock, no_sender }

part proofs/issue, proofs/window

// Each pass of `execute` starts an instruction or lands a token, so it's proved never to need more.
// Its loop counts them so that importers can see that it ends, without proving any claim.
const max_passes = 2 * slot_count

// Once older blocks are out of its way, a pass waits for no longer than the longest latency.
pub const max_window_cycles = max_passes * max_latency

// A token that set off any later might arrive in a cycle that an Int can't hold.
const last_issue_cycle = Int.max_value() - max_latency

// What an instruction has sent. Its consumers read it from here, so it's never copied.
pub data Token {
  // For a jump this is the next block, and for an access that faulted, its address.
  value: Int = 0,
  // The executed instructions that decided this token. If one faulted, so has the token.
  causes: Mask = 0,
  // The consumers that won't execute because of it.
  cancels: Mask = 0,
}

// How far each of a block's instructions has got.
pub data Scoreboard {
  // The block and the state that it began with, which say what each token should be.
  start: ProofOnly<Start>,
  // It has neither issued nor been canceled.
  waiting: Mask,
  lacks_left: Mask,
  lacks_right: Mask,
  lacks_predicate: Mask,
  // It has been sent a token that cancels it.
  doomed: Mask = 0,
  // Its token is on the way, or has reached its targets.
  in_transit: Mask = 0,
  arrived: Mask = 0,
  // Its token is an empty one.
  empty: Mask = 0,
  // It divided by zero, or was given a bad address.
  faulted: Mask = 0,
  cycle: Cycle,
}

// Room for one block's work. A token is left over from an earlier block until its slot is issued or
// canceled. The extra one, at `no_sender`, is always 0, so a missing operand needs no branch.
pub data Window {
  tokens: [Token; slot_count + 1],
  // For each token in transit, the cycle in which it arrives.
  due: [Cycle; slot_count],
  stores: StoreQueue,
}

pub fn Window.new() -> Window {
  Window { tokens: [Token {}; slot_count + 1], due: [0; slot_count], stores: StoreQueue.new() }
}

// Runs a block whose fetch ends at cycle `from`. `overlaps` says whether others may be in flight.
internal inline fn Window.execute(
  edit self,
  edit hazards: Hazards,
  block: WiredBlock,
  registers: [Int; register_count],
  memory: [u8],
  timing: Timing,
  from: Cycle,
  overlaps: Bool,
) -> Scoreboard {
  spec unhindered = max(from, old hazards.clear_from)
  proved require max(from, hazards.clear_from) + max_window_cycles <= Int.max_value()
  proved require hazards.calendar.width == timing.issue_width, overlaps == (timing.in_flight > 1)
  proved require @is_reusable()
  claim @is_reusable(), hazards.calendar.width == timing.issue_width
  claim result.start == Start { block: block.source, registers, memory }

  // Whatever has arrived is this block's own token, and so are the queued stores.
  claim @shows_signals(result)
  claim has_true_stores(@stores, result.start, result.arrived)

  // It only gives up on an output that can never get a token.
  claim every slot in 0..slot_count {
    has_bit(result.arrived, slot)
      or not has_bit(block.outputs, slot)
      or sent_by(result.start.signals(), slot) == :missing
  }

  claim every slot in 0..slot_count {
    not has_bit(result.arrived, slot) or is_below(@tokens[slot].causes, block.nodes.size)
  }

  claim from <= result.cycle <= unhindered + max_window_cycles
  claim hazards.clear_from <= max(old hazards.clear_from, result.cycle)

  @stores.clear()
  var board = Scoreboard {
    start: proof_only(Start { block: block.source, registers, memory }),
    waiting: block.all,
    lacks_left: block.takes_left,
    lacks_right: block.takes_right,
    lacks_predicate: block.if_true | block.if_false,
    cycle: from,
  }

  for pass in 0..max_passes {
    invariant board.start == Start { block: block.source, registers, memory }
    invariant @is_consistent(board, block) and board.moves_left(slot_count) <= max_passes - pass
    invariant from <= board.cycle <= unhindered + pass * max_latency
    invariant @is_due_by(board, board.cycle + max_latency)
    invariant hazards.calendar.width == timing.issue_width
      and hazards.clear_from <= max(old hazards.clear_from, board.cycle)

    if block.outputs & ~board.arrived == 0 { break }

    prove is_below(board.ready(), block.nodes.size)
    started = if overlaps {
      @run_shared_cycle(edit hazards, edit board, block, registers, memory, timing)
    } else {
      @run_cycle(edit board, block, board.ready(), timing.issue_width, registers, memory, timing)
    }

    if started is none { break }
  }

  proof causes_are_instructions(self, board, block)
  board
}

// Cancels the doomed instructions, starts as many `ready` ones as there's room for, and moves the
// clock on. It returns those that it started, or none if the block is stuck.
inline fn Window.run_cycle(
  edit self,
  edit board: Scoreboard,
  block: WiredBlock,
  ready: Mask,
  room: Room,
  registers: [Int; register_count],
  memory: [u8],
  timing: Timing,
) -> Mask? {
  spec began = old board
  proved require @is_consistent(board, block), @is_due_by(board, board.cycle + max_latency)
  proved require board.start.registers == registers, board.start.memory == memory
  proved require board.cycle <= last_issue_cycle, room <= timing.issue_width
  proved require is_within(ready, board.ready())

  // Whatever the caller holds back, this makes a move unless the block is stuck.
  proved require board.waiting & board.doomed != 0 or board.can_go_on(block, ready, room)
  claim @is_consistent(board, block), @is_due_by(board, board.cycle + max_latency)
  claim board.start == began.start, began.cycle <= board.cycle <= began.cycle + max_latency
  claim if result is some(started) {
    started.count_ones() <= room and board.has_moved_on_from(began)
  } else {
    board.has_all_that_can_come()
  }

  // A cycle acts on how things stood when it began, though the board changes as it goes.
  arrived = board.arrived
  waiting = board.waiting
  proof ready_slots_are_ready(began)
  @cancel_doomed(edit board, block)
  started = @issue_up_to(room, edit board, block, ready, arrived, registers, memory, timing)

  // An idle block is stuck, unless a token is still to come.
  is_idle = board.waiting == waiting
  if is_idle and board.in_transit == 0 {
    proof unwilling_slots_await_stores(board, block)
    proof idle_block_is_stuck(board, block)
    return none
  }

  @advance(edit board, block, is_idle)
  proof progress_uses_a_move(board, began)
  started
}

// Runs a cycle with just what older blocks allow, and records what younger ones have to wait for.
inline fn Window.run_shared_cycle(
  edit self,
  edit hazards: Hazards,
  edit board: Scoreboard,
  block: WiredBlock,
  registers: [Int; register_count],
  memory: [u8],
  timing: Timing,
) -> Mask? {
  spec unhindered = max(old board.cycle, old hazards.clear_from)
  proved require @is_consistent(board, block), @is_due_by(board, board.cycle + max_latency)
  proved require board.start.registers == registers, board.start.memory == memory
  proved require max(board.cycle, hazards.clear_from) <= last_issue_cycle
  proved require hazards.calendar.width == timing.issue_width
  claim @is_consistent(board, block), @is_due_by(board, board.cycle + max_latency)
  claim board.start == old board.start, old board.cycle <= board.cycle <= unhindered + max_latency
  claim if result is none {
    board.has_all_that_can_come()
  } else {
    board.has_moved_on_from(old board)
  }

  claim hazards.calendar.width == timing.issue_width
  claim hazards.clear_from <= max(old hazards.clear_from, board.cycle)

  var ready = board.ready(), room: Room = timing.issue_width
  if board.cycle < hazards.clear_from {
    board.cycle = @end_of_stall(board, block, hazards)
    ready = hazards.able_to_start(block, ready, board.cycle)
    room = hazards.calendar.room(board.cycle)
  }

  cycle = board.cycle
  arrived = board.arrived
  started = try @run_cycle(edit board, block, ready, room, registers, memory, timing)
  hazards.note_moves(started, cycle, block.outputs & board.arrived & ~arrived, board.cycle)
  started
}

// Returns the first cycle in which older blocks let this one start an instruction. If it has one to
// cancel, or a token that arrives by then, that comes first, so this returns the present cycle.
inline fn Window.end_of_stall(
  self,
  board: Scoreboard,
  block: WiredBlock,
  hazards: Hazards,
) -> Cycle {
  proved require is_below(board.ready(), block.nodes.size)
  claim board.cycle <= result <= max(board.cycle, hazards.clear_from)
  claim result == board.cycle
    or every slot in 0..slot_count { not has_bit(board.in_transit, slot) or result < @due[slot] }

  // Waiting for an older block never makes this one look stuck.
  claim board.waiting & board.doomed != 0
    or board.can_go_on(
      block,
      hazards.able_to_start(block, board.ready(), result),
      hazards.calendar.room(result),
    )

  if board.waiting & board.doomed != 0 { return board.cycle }

  slot = hazards.soonest_to_start(block, board.ready(), board.arrived) else return board.cycle
  opening = hazards.calendar.first_with_room(max(board.cycle, hazards.earliest_start(block, slot)))
  lands_first = board.in_transit != 0 and @due[@next_to_arrive(board.in_transit)] <= opening
  if lands_first { board.cycle } else { opening }
}

// Cancels the instructions that are doomed already. Any that this dooms wait for the next cycle.
inline fn Window.cancel_doomed(edit self, edit board: Scoreboard, block: WiredBlock) {
  spec began = old board
  proved require @is_consistent(board, block)
  claim @is_consistent(board, block), board.is_partway_from(began, began.ready())
  claim board.waiting < began.waiting or (board == began and began.waiting & began.doomed == 0)

  arrived = board.arrived
  var rest = board.waiting & board.doomed
  while rest != 0 {
    // Canceling leaves every instruction that was ready still waiting to issue.
    invariant @is_consistent(board, block) and board.is_partway_from(began, began.ready())
    invariant is_within(rest, board.waiting) and is_within(rest, began.doomed)
    invariant board.waiting < began.waiting
      or (board == began and rest == began.waiting & began.doomed)

    slot = pop_first(edit rest)
    proof doomed_slot_is_empty(began, slot)
    @cancel(edit board, block, slot, arrived)
  }
}

// Issues the lowest of the `ready` slots, as many as there's room for, and returns those. `arrived`
// has the tokens that had come when the cycle began.
inline fn Window.issue_up_to(
  edit self,
  room: Room,
  edit board: Scoreboard,
  block: WiredBlock,
  ready: Mask,
  arrived: Mask,
  registers: [Int; register_count],
  memory: [u8],
  timing: Timing,
) -> Mask {
  spec was = old board
  proved require @is_consistent(board, block), board.cycle <= last_issue_cycle
  proved require board.start.registers == registers, board.start.memory == memory
  proved require room <= timing.issue_width
  proved require is_within(ready, board.waiting), is_within(arrived, board.arrived)
  proved require every slot in 0..slot_count {
    not has_bit(ready, slot) or is_ready(board.start, arrived, slot)
  }

  claim @is_consistent(board, block),
    board.is_partway_from(was, 0),
    @has_new_dues(board, old self, was)
  claim result == was.waiting & ~board.waiting, result.count_ones() <= room
  claim board.waiting < was.waiting or (board == was and not can_issue(block, ready, arrived, room))

  waiting = board.waiting
  var untried = ready, spare: Int = room
  while untried != 0 and spare > 0 {
    invariant @is_consistent(board, block) and board.is_partway_from(was, 0)
    invariant is_within(untried, ready) and is_within(untried, board.waiting)
    invariant spare >= 0 and (waiting & ~board.waiting).count_ones() + spare == room
    invariant board.waiting < waiting
      or (board == was
        and can_issue(block, untried, arrived, spare) == can_issue(block, ready, arrived, room))

    slot = pop_first(edit untried)
    proof earlier_stores_are_awaited(block, arrived, slot)
    if block.nodes[slot].earlier_stores & ~arrived != 0 { continue }
    proof one_more_slot(waiting, board.waiting, slot)
    @issue(edit board, block, slot, registers, memory, timing)
    spare -= 1
  }

  waiting & ~board.waiting
}

inline fn Scoreboard.ready(self) -> Mask {
  @waiting & ~(@lacks_left | @lacks_right | @lacks_predicate | @doomed)
}

// An instruction issues only when it has all its inputs, so nothing can doom it afterward.
pub inline fn Scoreboard.executed(self, block: WiredBlock) -> Mask {
  block.all & ~(@waiting | @doomed)
}

inline fn Scoreboard.deliver(edit self, block: WiredBlock, slot: Slot, cancels: Mask) {
  proved require @start.block == block.source, slot < block.nodes.size, @knows_inputs()
  proved require @expected(slot) != :missing, cancels == canceled_by(block, slot, @expected(slot))
  claim @knows_inputs(), @arrived == old @arrived | bit(slot)

  spec was = self
  node = block.nodes[slot]
  @lacks_left &= ~node.to_left
  @lacks_right &= ~node.to_right
  @lacks_predicate &= ~node.to_predicate
  @doomed |= cancels
  @arrived |= bit(slot)
  proof delivery_informs(self, was, block, slot)
}

// Sends an empty token for an instruction that won't execute. This takes a cycle, but no issue
// slot.
inline fn Window.cancel(
  edit self,
  edit board: Scoreboard,
  block: WiredBlock,
  slot: Slot,
  arrived: Mask,
) {
  proved require @is_consistent(board, block), has_bit(board.waiting, slot)
  proved require board.expected(slot) == :empty, is_within(arrived, board.arrived)
  claim @is_consistent(board, block), board.waiting < old board.waiting
  claim board.waiting == old board.waiting & ~bit(slot),
    board.arrived == old board.arrived | bit(slot)

  var causes: Mask = 0, senders = block.nodes[slot].senders & arrived
  while senders != 0 {
    invariant is_within(senders, board.arrived) and board.are_causes(causes, slot)

    token = @tokens[pop_first(edit senders)]
    if has(token.cancels, slot) { causes |= token.causes }
  }

  board.waiting &= ~bit(slot)
  @send_empty(edit board, block, slot, causes)
}

inline fn Window.issue(
  edit self,
  edit board: Scoreboard,
  block: WiredBlock,
  slot: Slot,
  registers: [Int; register_count],
  memory: [u8],
  timing: Timing,
) {
  proved require @is_consistent(board, block), has_bit(board.waiting, slot)
  proved require board.start.registers == registers, board.start.memory == memory
  proved require board.cycle <= last_issue_cycle
  proved require is_ready(board.start, board.arrived, slot)

  // A load issues only after every store with a lower number has sent its token.
  proved require not awaits_store(block, board.arrived, slot)
  claim board.waiting == old board.waiting & ~bit(slot)
  claim board.waiting < old board.waiting
  claim @is_consistent(board, block), board.has_sent_just(old board, slot)
  claim every other in 0..slot_count { other == slot or @due[other] == (old @due)[other] }
  claim if has_bit(board.in_transit, slot) { board.cycle < @due[slot] <= board.cycle + max_latency }

  proof ready_slot_has_inputs(self, board, block, slot)
  proof inputs_decide_signal(self, board, block, slot)
  proof address_is_true(self, board, block, slot)
  proof only_stores_are_queued(@stores, board.start, board.arrived, slot)
  board.waiting &= ~bit(slot)
  node = block.nodes[slot]
  left = @tokens[node.left].value
  right = @tokens[node.right].value
  causes = bit(slot)
    | @tokens[node.left].causes
    | @tokens[node.right].causes
    | @tokens[node.predicate].causes

  // A merge may pass over its faulty operand, so it decides for itself.
  if causes & board.faulted != 0 and node.opcode != :merge {
    return @send_fault(edit board, block, slot, causes)
  }

  // Where an immediate stands for an operand, that operand reads as 0, so adding them gives it.
  address = left +% Int(node.immediate)
  operand = right +% Int(node.immediate)

  spec queued = @stores
  proof if node.opcode.kind == :load { load_gets_signal(self, board, block, slot, address) }

  // This is one match on the opcode, and not on its kind, so that it compiles to a single jump.
  (outcome, cycles): (Int?, Latency) = match node.opcode {
    :merge => return @merge(edit board, block, slot)
    :constant | :move | :jump | :halt => (address, 1)
    :read => (registers[node.immediate], 1)
    :load8 => (@load(node, memory, address, 1), timing.load)
    :load16 => (@load(node, memory, address, 2), timing.load)
    :load32 => (@load(node, memory, address, 4), timing.load)
    :load64 => (@load(node, memory, address, 8), timing.load)
    :store8 => (@store(node, memory, address, 1, right), 1)
    :store16 => (@store(node, memory, address, 2, right), 1)
    :store32 => (@store(node, memory, address, 4, right), 1)
    :store64 => (@store(node, memory, address, 8, right), 1)
    :mul => (alu.compute(:mul, left, operand), timing.multiply)
    :div | :rem => (alu.compute(node.opcode, left, operand), timing.divide)
    else => (alu.compute(node.opcode, left, operand), 1)
  }

  prove board.expected(slot) == match outcome {
    none => Signal.fault(bit(slot))
    some(number) => if node.opcode.kind == :store {
      :stored(address, number)
    } else {
      :value(number)
    }
  }

  proof if outcome is some(number) and node.opcode.kind == :store {
    store_is_queued(@stores, queued, board.start, board.arrived, slot, address, number)
  }

  value = outcome else {
    spec (window, was) = (self, board)
    board.faulted |= bit(slot)
    @tokens[slot].value = address
    proof new_fault_spoils_nothing(self, board, window, was, block, slot)
    return @send_fault(edit board, block, slot, causes)
  }

  @send_value(edit board, block, slot, value, causes, cycles)
}

// Passes on the left token, or the right one if the left is empty.
inline fn Window.merge(edit self, edit board: Scoreboard, block: WiredBlock, slot: Slot) {
  proved require @can_send(board, block, slot), @has_inputs(board, block, slot)
  proved require block.nodes[slot].opcode == :merge, board.cycle <= last_issue_cycle
  claim board.knows_inputs(), @has_true_tokens(board, block)
  claim board.arrived == old board.arrived | bit(slot),
    board.in_transit == old board.in_transit,
    @due == old @due

  proof merge_decides_signal(self, board, block, slot)
  node = block.nodes[slot]
  chosen = if has(board.empty, node.left) { node.right } else { node.left }
  causes =
    bit(slot) | @tokens[node.left].causes | @tokens[chosen].causes | @tokens[node.predicate].causes
  if causes & board.faulted != 0 {
    @send_fault(edit board, block, slot, causes)
  } else if has(board.empty, chosen) {
    @send_empty(edit board, block, slot, causes)
  } else {
    @send_value(edit board, block, slot, @tokens[chosen].value, causes, 1)
  }
}

inline fn Window.load(self, node: Node, memory: [u8], address: Int, width: Width) -> Int? {
  span = try Span.inside(memory, address, width)
  Int.wrap(@stores.load(memory, node.order, span))
}

inline fn Window.store(
  edit self,
  node: Node,
  memory: [u8],
  address: Int,
  width: Width,
  value: Int,
) -> Int? {
  span = try Span.inside(memory, address, width)
  @stores.hold(node.order, span, u64.wrap(value))
  value
}

// A value cancels the consumers whose condition it doesn't meet.
inline fn Window.send_value(
  edit self,
  edit board: Scoreboard,
  block: WiredBlock,
  slot: Slot,
  value: Int,
  causes: Mask,
  cycles: Latency,
) {
  proved require board.cycle <= last_issue_cycle
  proved require @can_send(board, block, slot),
    board.are_causes(causes, slot),
    not has_bit(board.faulted, slot)
  proved require board.expected(slot) == :value(value)
    or (board.expected(slot) is :stored(_, stored) and stored == value and cycles == 1)
  claim board.knows_inputs(), @has_true_tokens(board, block)
  claim if cycles == 1 {
    board.arrived == old board.arrived | bit(slot)
      and board.in_transit == old board.in_transit
      and @due == old @due
  } else {
    board.arrived == old board.arrived
      and board.in_transit == old board.in_transit | bit(slot)
      and @due[slot] == board.cycle + cycles
  }

  claim every other in 0..slot_count { other == slot or @due[other] == (old @due)[other] }

  proof sending_keeps_causes(board, slot)
  node = block.nodes[slot]
  cancels = node.to_predicate & (if value == 0 { block.if_true } else { block.if_false })
  @tokens[slot] = Token { value, causes, cancels }
  if cycles == 1 {
    board.deliver(block, slot, cancels)
  } else {
    @due[slot] = board.cycle + cycles
    board.in_transit |= bit(slot)
  }
}

// An empty token cancels every consumer, apart from a merge that has it as an operand.
inline fn Window.send_empty(
  edit self,
  edit board: Scoreboard,
  block: WiredBlock,
  slot: Slot,
  causes: Mask,
) {
  proved require @can_send(board, block, slot),
    board.are_causes(causes, slot),
    board.expected(slot) == :empty
  claim board.knows_inputs(),
    @has_true_tokens(board, block),
    board.arrived == old board.arrived | bit(slot)

  node = block.nodes[slot]
  cancels = node.to_predicate | ((node.to_left | node.to_right) & ~block.merges)
  @tokens[slot] = Token { ..@tokens[slot], causes, cancels }
  board.empty |= bit(slot)
  board.deliver(block, slot, cancels)
}

// A fault cancels nothing, so it reaches every output that depends on it.
inline fn Window.send_fault(
  edit self,
  edit board: Scoreboard,
  block: WiredBlock,
  slot: Slot,
  causes: Mask,
) {
  proved require @can_send(board, block, slot),
    board.are_causes(causes, slot),
    board.expected(slot) is :fault(_)
  claim board.knows_inputs(),
    @has_true_tokens(board, block),
    board.arrived == old board.arrived | bit(slot)

  proof sending_keeps_causes(board, slot)
  @tokens[slot] = Token { ..@tokens[slot], causes, cancels: 0 }
  board.deliver(block, slot, 0)
}

// Moves on a cycle, or if the block is idle, to the cycle in which its next token arrives.
inline fn Window.advance(self, edit board: Scoreboard, block: WiredBlock, is_idle: Bool) {
  proved require board.cycle <= last_issue_cycle
  proved require @is_consistent(board, block), not is_idle or board.in_transit != 0
  claim @is_consistent(board, block), is_within(board.in_transit, old board.in_transit)
  claim if is_idle {
    any slot in 0..slot_count {
      has_bit(old board.in_transit, slot) and board.cycle == @due[slot]
    }
  } else {
    board.cycle == old board.cycle + 1
  }

  claim if is_idle { board.in_transit < old board.in_transit }
  claim is_within(old board.arrived, board.arrived)
  claim every slot in 0..slot_count {
    not has_bit(board.in_transit, slot) or @due[slot] > board.cycle
  }

  awaited: Slot? = if is_idle { @next_to_arrive(board.in_transit) } else { none }
  board.cycle = if awaited is some(slot) { @due[slot] } else { board.cycle + 1 }
  @land(edit board, block)

  // The awaited token has landed, so a block can't stay idle forever.
  prove if awaited is some(slot) { not has(board.in_transit, slot) }
}

inline fn Window.next_to_arrive(self, in_transit: Mask) -> Slot {
  require in_transit != 0
  claim has(in_transit, result)
  claim every other in 0..slot_count {
    not has_bit(in_transit, other) or @due[result] <= @due[other]
  }

  var rest = in_transit
  var earliest = pop_first(edit rest)
  while rest != 0 {
    invariant has(in_transit, earliest) and rest & ~in_transit == 0
    invariant every other in 0..slot_count {
      not has_bit(in_transit, other) or has_bit(rest, other) or @due[earliest] <= @due[other]
    }

    slot = pop_first(edit rest)
    if @due[slot] < @due[earliest] { earliest = slot }
  }

  earliest
}

// Delivers the tokens whose latency is up.
inline fn Window.land(self, edit board: Scoreboard, block: WiredBlock) {
  proved require @is_consistent(board, block)
  claim @is_consistent(board, block), is_within(board.in_transit, old board.in_transit)
  claim board.in_transit <= old board.in_transit
  claim every slot in 0..slot_count { not has(board.in_transit, slot) or @due[slot] > board.cycle }

  var rest = board.in_transit
  while rest != 0 {
    invariant @is_consistent(board, block)
    invariant is_within(rest, board.in_transit)
      and is_within(board.in_transit, old board.in_transit)
    invariant every other in 0..slot_count {
      not has(board.in_transit, other) or has(rest, other) or @due[other] > board.cycle
    }

    slot = pop_first(edit rest)
    if @due[slot] > board.cycle { continue }
    board.in_transit &= ~bit(slot)
    board.deliver(block, slot, @tokens[slot].cancels)
  }
}

// This is all that a block relies on in the window that it's given.
pub spec fn Window.is_reusable(self) -> Bool { @tokens[no_sender] == Token {} }

// Whether each slot that's marked as arrived has the token that it should, and the marks to match.
pub spec fn Window.shows_signals(self, board: Scoreboard) -> Bool {
  every slot in 0..slot_count {
    signal = sent_by(board.start.signals(), slot)
    has_arrived = has_bit(board.arrived, slot)
    (not has_arrived or @tokens[slot].means(signal, board.faulted))
      and has_bit(board.empty, slot) == (has_arrived and signal == :empty)
      and (not has_bit(board.faulted, slot)
        or (has_arrived and @tokens[slot].value == board.start.address(slot)))
  }
}

pub spec fn Token.means(self, signal: Signal, faulted: Mask) -> Bool {
  signal != :missing
    and @causes & faulted == signal.origins()
    and (signal is not :value(_) or signal == :value(@value))
}

// Whether a queue holds just those of the block's stores that have executed.
pub spec fn has_true_stores(stores: StoreQueue, start: Start, arrived: Mask) -> Bool {
  every order in 0..order_count {
    if store_slot(start.block, order) is some(slot)
        and has_bit(arrived, slot)
        and sent_by(start.signals(), slot) is :stored(address, value) {
      stores.get(order) is some(store)
        and store.span.address == address
        and store.span.width == width_of(start.block.instructions[slot].opcode)
        and store.value == u64.wrap(value)
    } else {
      stores.get(order) is none
    }
  }
}

// Whether every store that's numbered below `order` is marked as arrived.
pub spec fn stores_have_arrived(block: Block, arrived: Mask, order: Int) -> Bool {
  every slot, instruction in block.instructions {
    instruction.opcode.kind != :store or instruction.order >= order or has_bit(arrived, slot)
  }
}
