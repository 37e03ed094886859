// What older blocks make a younger one wait for: registers, stores and the issue width.
//
// A block never waits for a younger one. So each can be simulated to its end before the next
// begins, against this record of what those before it did, and when.

import ./calendar { Calendar }
import ./isa { Register, Slot, register_count, slot_count }
import ./mask { Mask, bit, has, is_below, pop_first, pop_first32 }
import ./timing { Cycle, Timing }
import ./wiring { WiredBlock }

pub type Hazards {
  pub readonly calendar: Calendar,
  // The first cycle in which a read of each register may start, and in which a load may.
  reads_from: [Cycle; register_count] = [0; register_count],
  loads_from: Cycle = 0,
  // When each of the youngest block's outputs got its token.
  arrivals: [Cycle; slot_count] = [0; slot_count],
  // From this cycle on, nothing here holds up an instruction.
  pub readonly clear_from: Cycle = 0,
}
  claim @calendar.end <= @clear_from and @loads_from <= @clear_from
  claim every register in 0..register_count { @reads_from[register] <= @clear_from }
  claim every slot in 0..slot_count { @arrivals[slot] <= @clear_from }

pub fn Hazards.new(timing: Timing) -> Hazards {
  claim result.clear_from == 0 and result.calendar.width == timing.issue_width

  Hazards { calendar: Calendar.new(timing.issue_width) }
}

// The first cycle in which an instruction has all that it needs from older blocks.
internal inline fn Hazards.earliest_start(self, block: WiredBlock, slot: Slot) -> Cycle {
  proved require slot < block.nodes.size
  claim result <= @clear_from

  node = block.nodes[slot]
  match node.opcode.kind {
    :read => @reads_from[node.immediate]
    :load => @loads_from
    else => 0
  }
}

// Returns those of the `ready` instructions that aren't waiting for an older block's token.
internal fn Hazards.able_to_start(self, block: WiredBlock, ready: Mask, cycle: Cycle) -> Mask {
  proved require is_below(ready, block.nodes.size)
  claim every slot in 0..slot_count {
    has_bit(result, slot) == (has_bit(ready, slot) and @earliest_start(block, slot) <= cycle)
  }

  var able: Mask = 0, rest = ready
  while rest != 0 {
    invariant rest & ~ready == 0
    invariant every other in 0..slot_count {
      has_bit(able, other)
        == (has_bit(ready, other)
          and not has_bit(rest, other)
          and @earliest_start(block, other) <= cycle)
    }

    slot = pop_first(edit rest)
    if @earliest_start(block, slot) <= cycle { able |= bit(slot) }
  }

  able
}

// Of the `ready` instructions that await no store of their own block, returns one that older blocks
// let start soonest.
internal fn Hazards.soonest_to_start(self, block: WiredBlock, ready: Mask, arrived: Mask) -> Slot? {
  proved require is_below(ready, block.nodes.size)
  claim @is_soonest(result, block, ready, arrived)

  var soonest: Slot? = none, rest = ready
  while rest != 0 {
    invariant rest & ~ready == 0 and @is_soonest(soonest, block, ready & ~rest, arrived)

    slot = pop_first(edit rest)
    if block.nodes[slot].earlier_stores & ~arrived != 0 { continue }
    if soonest is some(other) and @earliest_start(block, other) <= @earliest_start(block, slot) {
      continue
    }

    soonest = slot
  }

  soonest
}

// Records that a new block runs from this cycle, so that none will ask about an earlier one.
pub fn Hazards.note_beginning(edit self, cycle: Cycle) {
  @clear_from = max(@clear_from, cycle)
  @calendar.forget_before(cycle)
}

// Records that the youngest block started some instructions in one cycle, and that some of its
// outputs then got their tokens, in a `later` one.
internal fn Hazards.note_moves(
  edit self,
  started: Mask,
  cycle: Cycle,
  outputs: Mask,
  later: Cycle,
) {
  proved require cycle < later, started.count_ones() <= @calendar.room(cycle)
  claim @clear_from == max(old @clear_from, later)

  @calendar.book(cycle, started.count_ones())
  @clear_from = max(@clear_from, later)
  var rest = outputs
  while rest != 0 { @arrivals[pop_first(edit rest)] = later }
}

// Makes later blocks wait for the youngest one's outputs, now that they all have tokens.
internal fn Hazards.note_completion(edit self, block: WiredBlock, empty: Mask) {
  @loads_from = max(@loads_from, @last_arrival(block.stores))
  var rest = block.writes
  while rest != 0 {
    invariant rest & ~block.writes == 0

    register = pop_first32(edit rest)
    writer = block.writers[register]

    // Behind an empty token, a read also waits for whatever it would have without this block.
    older = if has(empty, writer) { @reads_from[register] } else { 0 }
    @reads_from[register] = max(older, @arrivals[writer])
  }
}

// The cycle by which some of the youngest block's outputs all had their tokens.
pub fn Hazards.last_arrival(self, outputs: Mask) -> Cycle {
  claim result <= @clear_from

  var last: Cycle = 0, rest = outputs
  while rest != 0 { last = max(last, @arrivals[pop_first(edit rest)]) }
  last
}

pub spec fn Hazards.is_soonest(
  self,
  soonest: Slot?,
  block: WiredBlock,
  ready: Mask,
  arrived: Mask,
) -> Bool {
  if soonest is some(slot) {
    is_willing(block, ready, arrived, slot) and every other in 0..slot_count {
      not is_willing(block, ready, arrived, other)
        or @earliest_start(block, slot) <= @earliest_start(block, other)
    }
  } else {
    every other in 0..slot_count { not is_willing(block, ready, arrived, other) }
  }
}

// Whether a slot is among the `ready` ones, and awaits no store of its own block.
pub spec fn is_willing(block: WiredBlock, ready: Mask, arrived: Mask, slot: Slot) -> Bool {
  has_bit(ready, slot)
    and slot < block.nodes.size
    and block.nodes[slot].earlier_stores & ~arrived == 0
}
