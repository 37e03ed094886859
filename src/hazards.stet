// What older blocks make a younger one wait for: registers, stores and the issue width.
//
// A block never waits for a younger one. So each can be simulated to its end before the next
// begins, against this record of what those before it did, and when.

import ./calendar { Calendar }
import ./isa { Register, Slot, register_count, slot_count }
import ./mask { Mask, bit, has, pop_first }
import ./timing { Cycle, Timing }
import ./wiring { Node, WiredBlock }

pub type Hazards {
  pub readonly calendar: Calendar,
  // The first cycle in which a read of each register may start, and in which a load may.
  reads_from: [Cycle; register_count] = [0; register_count],
  loads_from: Cycle = 0,
  // When each of the youngest block's outputs got its token.
  arrivals: [Cycle; slot_count] = [0; slot_count],
  // From this cycle on, nothing here holds up an instruction.
  pub readonly clear_from: Cycle = 0,
}

pub fn Hazards.new(timing: Timing) -> Hazards {
  Hazards { calendar: Calendar.new(timing.issue_width) }
}

// The first cycle in which an instruction has all that it needs from older blocks.
pub inline fn Hazards.release(self, node: Node) -> Cycle {
  match node.opcode.kind {
    :read => @reads_from[node.immediate]
    :load => @loads_from
    else => 0
  }
}

// Returns those of the `ready` instructions that aren't waiting for an older block's token.
internal fn Hazards.released(self, block: WiredBlock, ready: Mask, cycle: Cycle) -> Mask {
  var released: Mask = 0, rest = ready
  while rest != 0 {
    slot = pop_first(edit rest)
    if @release(block.nodes[slot]) <= cycle { released |= bit(slot) }
  }

  released
}

// Of the `ready` instructions that await no store of their own block, returns one that older blocks
// release soonest.
internal fn Hazards.first_released(self, block: WiredBlock, ready: Mask, arrived: Mask) -> Slot? {
  var soonest: Slot? = none, rest = ready
  while rest != 0 {
    slot = pop_first(edit rest)
    node = block.nodes[slot]
    if node.earlier_stores & ~arrived != 0 { continue }
    if soonest is some(other) and @release(block.nodes[other]) <= @release(node) { continue }
    soonest = slot
  }

  soonest
}

// Records that a new block runs from this cycle, so that none will ask about an earlier one.
pub fn Hazards.note_beginning(edit self, cycle: Cycle) { @calendar.forget_before(cycle) }

// Records that the youngest block started some instructions in one cycle, and that some of its
// outputs then got their tokens, in a `later` one.
internal inline fn Hazards.note_moves(
  edit self,
  started: Mask,
  cycle: Cycle,
  outputs: Mask,
  later: Cycle,
  overlaps: Bool,
) {
  @calendar.book(cycle, started.count_ones(), is_shared: overlaps)
  if not overlaps { return }

  @clear_from = max(@clear_from, later)
  var rest = outputs
  while rest != 0 { @arrivals[pop_first(edit rest)] = later }
}

// Makes later blocks wait for the youngest one's outputs, now that they all have tokens.
internal fn Hazards.note_completion(edit self, block: WiredBlock, empty: Mask) {
  @loads_from = max(@loads_from, @last_arrival(block.stores))
  var rest = block.writes
  while rest != 0 {
    register: Register = rest.trailing_zeros()
    writer = block.writers[register]

    // Behind an empty token, a read also waits for whatever it would have without this block.
    older = if has(empty, writer) { @reads_from[register] } else { 0 }
    @reads_from[register] = max(older, @arrivals[writer])
    rest &= rest - 1
  }
}

// The cycle by which some of the youngest block's outputs all had their tokens.
pub fn Hazards.last_arrival(self, outputs: Mask) -> Cycle {
  var last: Cycle = 0, rest = outputs
  while rest != 0 { last = max(last, @arrivals[pop_first(edit rest)]) }
  last
}
