// Runs one block, a cycle at a time, until its outputs are accounted for or nothing can move.
// It only reads the registers and the memory. Changing them is left to the commit.

import ./alu
import ./isa { Slot, register_count, slot_count }
import ./mask { Mask, bit, has, pop_first }
import ./store_queue { Span, StoreQueue, Width }
import ./timing { Latency, Timing }
import ./wiring { Node, WiredBlock }

// What an instruction has sent. Its consumers read it from here, so it's never copied.
pub data Token {
  // For a jump this is the next block, and for an access that faulted, its address.
  value: Int = 0,
  // The executed instructions that decided this token. If one faulted, so has the token.
  causes: Mask = 0,
  // The consumers that won't execute because of it.
  cancels: Mask = 0,
}

// How far each of a block's instructions has got.
pub data Scoreboard {
  // It has neither issued nor been canceled.
  waiting: Mask,
  lacks_left: Mask,
  lacks_right: Mask,
  lacks_predicate: Mask,
  // It has been sent a token that cancels it.
  doomed: Mask = 0,
  // Its token is on the way, or has reached its targets.
  in_flight: Mask = 0,
  arrived: Mask = 0,
  // Its token is an empty one.
  empty: Mask = 0,
  // It divided by zero, or was given a bad address.
  faulted: Mask = 0,
  cycle: Int = 0,
}

// Room for one block's work. A token is left over from an earlier block until its slot is issued or
// canceled. The extra one, at `no_sender`, is always 0, so a missing operand needs no branch.
pub data Window {
  tokens: [Token; slot_count + 1],
  // For each token in flight, the cycle in which it arrives.
  due: [Int; slot_count],
  stores: StoreQueue,
}

pub fn Window.new() -> Window {
  Window { tokens: [Token {}; slot_count + 1], due: [0; slot_count], stores: StoreQueue.new() }
}

pub inline fn Window.execute(
  edit self,
  block: WiredBlock,
  registers: [Int; register_count],
  memory: [u8],
  timing: Timing,
) -> Scoreboard {
  @stores.clear()
  var board = Scoreboard {
    waiting: block.all,
    lacks_left: block.takes_left,
    lacks_right: block.takes_right,
    lacks_predicate: block.if_true | block.if_false,
  }

  while block.outputs & ~board.arrived != 0 {
    decreases (board.waiting, board.in_flight)

    // A cycle acts on how things stood when it began, though the board changes as it goes.
    arrived = board.arrived
    waiting = board.waiting
    var canceled = waiting & board.doomed, ready = board.ready()
    while canceled != 0 {
      @cancel(edit board, block, pop_first(edit canceled), arrived)
    }

    spec in_flight = board.in_flight
    var room: Int = timing.issue_width
    while ready != 0 and room > 0 {
      invariant ready & ~waiting == 0
      invariant board.waiting < waiting
        or (board.waiting == waiting and board.in_flight == in_flight)

      slot = pop_first(edit ready)
      if block.nodes[slot].earlier_stores & ~arrived != 0 { continue }
      @issue(edit board, block, slot, registers, memory, timing)
      room -= 1
    }

    // An idle block is stuck, unless a token is still to come.
    is_idle = board.waiting == waiting
    if is_idle and board.in_flight == 0 { break }
    @advance(edit board, block, is_idle)
  }

  board
}

inline fn Scoreboard.ready(self) -> Mask {
  @waiting & ~(@lacks_left | @lacks_right | @lacks_predicate | @doomed)
}

// An instruction issues only when it has all its inputs, so nothing can doom it afterward.
pub inline fn Scoreboard.executed(self, block: WiredBlock) -> Mask {
  block.all & ~(@waiting | @doomed)
}

inline fn Scoreboard.deliver(edit self, slot: Slot, node: Node, cancels: Mask) {
  @lacks_left &= ~node.to_left
  @lacks_right &= ~node.to_right
  @lacks_predicate &= ~node.to_predicate
  @doomed |= cancels
  @arrived |= bit(slot)
}

// Sends an empty token for an instruction that won't execute. This takes a cycle, but no issue
// slot.
inline fn Window.cancel(
  edit self,
  edit board: Scoreboard,
  block: WiredBlock,
  slot: Slot,
  arrived: Mask,
) {
  var causes: Mask = 0, senders = block.nodes[slot].senders & arrived
  while senders != 0 {
    token = @tokens[pop_first(edit senders)]
    if has(token.cancels, slot) { causes |= token.causes }
  }

  board.waiting &= ~bit(slot)
  @send_empty(edit board, block, slot, causes)
}

inline fn Window.issue(
  edit self,
  edit board: Scoreboard,
  block: WiredBlock,
  slot: Slot,
  registers: [Int; register_count],
  memory: [u8],
  timing: Timing,
) {
  claim board.waiting == old board.waiting & ~bit(slot)

  board.waiting &= ~bit(slot)
  node = block.nodes[slot]
  left = @tokens[node.left].value
  right = @tokens[node.right].value
  causes = bit(slot)
    | @tokens[node.left].causes
    | @tokens[node.right].causes
    | @tokens[node.predicate].causes

  // A merge may pass over its faulty operand, so it decides for itself.
  if causes & board.faulted != 0 and node.opcode != :merge {
    return @send_fault(edit board, block, slot, causes)
  }

  // Where an immediate stands for an operand, that operand reads as 0, so adding them gives it.
  address = left +% Int(node.immediate)
  operand = right +% Int(node.immediate)

  // This is one match on the opcode, and not on its kind, so that it compiles to a single jump.
  (outcome, cycles): (Int?, Latency) = match node.opcode {
    :merge => return @merge(edit board, block, slot)
    :constant | :move | :jump | :halt => (address, 1)
    :read => (registers[node.immediate], 1)
    :load8 => (@load(node, memory, address, 1), timing.load)
    :load16 => (@load(node, memory, address, 2), timing.load)
    :load32 => (@load(node, memory, address, 4), timing.load)
    :load64 => (@load(node, memory, address, 8), timing.load)
    :store8 => (@store(node, memory, address, 1, right), 1)
    :store16 => (@store(node, memory, address, 2, right), 1)
    :store32 => (@store(node, memory, address, 4, right), 1)
    :store64 => (@store(node, memory, address, 8, right), 1)
    :mul => (alu.compute(:mul, left, operand), timing.multiply)
    :div | :rem => (alu.compute(node.opcode, left, operand), timing.divide)
    else => (alu.compute(node.opcode, left, operand), 1)
  }

  value = outcome else {
    board.faulted |= bit(slot)
    @tokens[slot].value = address
    return @send_fault(edit board, block, slot, causes)
  }

  @send_value(edit board, block, slot, value, causes, cycles)
}

// Passes on the left token, or the right one if the left is empty.
inline fn Window.merge(edit self, edit board: Scoreboard, block: WiredBlock, slot: Slot) {
  node = block.nodes[slot]
  chosen = if has(board.empty, node.left) { node.right } else { node.left }
  causes =
    bit(slot) | @tokens[node.left].causes | @tokens[chosen].causes | @tokens[node.predicate].causes
  if causes & board.faulted != 0 {
    @send_fault(edit board, block, slot, causes)
  } else if has(board.empty, chosen) {
    @send_empty(edit board, block, slot, causes)
  } else {
    @send_value(edit board, block, slot, @tokens[chosen].value, causes, 1)
  }
}

inline fn Window.load(self, node: Node, memory: [u8], address: Int, width: Width) -> Int? {
  span = try Span.inside(memory, address, width)
  Int.wrap(@stores.load(memory, node.order, span))
}

inline fn Window.store(
  edit self,
  node: Node,
  memory: [u8],
  address: Int,
  width: Width,
  value: Int,
) -> Int? {
  span = try Span.inside(memory, address, width)
  @stores.hold(node.order, span, u64.wrap(value))
  value
}

// A value cancels the consumers whose condition it doesn't meet.
inline fn Window.send_value(
  edit self,
  edit board: Scoreboard,
  block: WiredBlock,
  slot: Slot,
  value: Int,
  causes: Mask,
  cycles: Latency,
) {
  node = block.nodes[slot]
  cancels = node.to_predicate & (if value == 0 { block.if_true } else { block.if_false })
  @tokens[slot] = Token { value, causes, cancels }
  if cycles == 1 {
    board.deliver(slot, node, cancels)
  } else {
    @due[slot] = board.cycle + cycles
    board.in_flight |= bit(slot)
  }
}

// An empty token cancels every consumer, apart from a merge that has it as an operand.
inline fn Window.send_empty(
  edit self,
  edit board: Scoreboard,
  block: WiredBlock,
  slot: Slot,
  causes: Mask,
) {
  node = block.nodes[slot]
  cancels = node.to_predicate | ((node.to_left | node.to_right) & ~block.merges)
  @tokens[slot] = Token { ..@tokens[slot], causes, cancels }
  board.empty |= bit(slot)
  board.deliver(slot, node, cancels)
}

// A fault cancels nothing, so it reaches every output that depends on it.
inline fn Window.send_fault(
  edit self,
  edit board: Scoreboard,
  block: WiredBlock,
  slot: Slot,
  causes: Mask,
) {
  @tokens[slot] = Token { ..@tokens[slot], causes, cancels: 0 }
  board.deliver(slot, block.nodes[slot], 0)
}

// Moves on a cycle, or if the block is idle, to the cycle in which its next token arrives.
inline fn Window.advance(self, edit board: Scoreboard, block: WiredBlock, is_idle: Bool) {
  claim if is_idle { board.in_flight < old board.in_flight }

  awaited: Slot? = if is_idle { @next_to_arrive(board.in_flight) } else { none }
  board.cycle = if awaited is some(slot) { @due[slot] } else { board.cycle + 1 }
  @land(edit board, block)

  // The awaited token has landed, so a block can't stay idle forever.
  prove if awaited is some(slot) { not has(board.in_flight, slot) }
}

inline fn Window.next_to_arrive(self, in_flight: Mask) -> Slot {
  require in_flight != 0
  claim has(in_flight, result)

  var rest = in_flight
  var earliest = pop_first(edit rest)
  while rest != 0 {
    invariant has(in_flight, earliest) and rest & ~in_flight == 0

    slot = pop_first(edit rest)
    if @due[slot] < @due[earliest] { earliest = slot }
  }

  earliest
}

// Delivers the tokens whose latency is up.
inline fn Window.land(self, edit board: Scoreboard, block: WiredBlock) {
  claim board.in_flight <= old board.in_flight
  claim every slot in 0..slot_count { not has(board.in_flight, slot) or @due[slot] > board.cycle }

  var rest = board.in_flight
  while rest != 0 {
    invariant every other in 0..slot_count {
      not has(board.in_flight, other) or has(rest, other) or @due[other] > board.cycle
    }

    slot = pop_first(edit rest)
    if @due[slot] > board.cycle { continue }
    board.in_flight &= ~bit(slot)
    board.deliver(slot, block.nodes[slot], @tokens[slot].cancels)
  }
}
