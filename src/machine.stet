// The state that programs see, and the one step that changes it: a whole block, or nothing.

import ./dataflow { Start, sent_by, signals_suit_their_slots }
import ./ending {
  abort_of, after_commit, first_fault, first_fired, first_unaccounted, has_fired, is_complete,
  is_fatal, is_only_exit, is_output, is_unaccounted, register_after, start_of,
}
import ./hazards { Hazards }
import ./isa { Register, Slot, order_count, register_count, slot_count }
import ./mask { Mask, first, has, low_mask_has_few_slots, pop_first, pop_first32 }
import ./soundness { has_sound_targets, sender }
import ./timing { Cycle, Timing }
import ./window { Scoreboard, Window, has_true_stores, max_window_cycles, queue_has_true_bytes }
import ./wiring { WiredBlock }

part proofs/machine

pub data Machine {
  registers: [Int; register_count] = [0; register_count],
  memory: List<u8> = [],
  // This is none once the program has halted.
  next_block: Size? = 0,
}

pub type Fault =
  | division_by_zero(Slot)
  | bad_address(Slot, address: Int)
  | bad_jump(Slot, block: Int)
  | several_exits(Slot, Slot)

// `unaccounted` has the first instruction whose output can never get a token.
pub type Stuck = no_exit_fired | unaccounted(Slot)

// Why a block didn't commit.
pub type Abort = faulted(Fault) | stuck(Stuck)

pub Fault is Shown {
  fn text(self) -> Text {
    match self {
      :division_by_zero(slot) => "instruction {slot} divided by zero"
      :bad_address(slot, address) => "instruction {slot} reached outside memory, at {address}"
      :bad_jump(slot, block) => "instruction {slot} jumped to block {block}, which doesn't exist"
      :several_exits(one, other) => "the exits at instructions {one} and {other} both fired"
    }
  }
}

pub Stuck is Shown {
  fn text(self) -> Text {
    match self {
      :no_exit_fired => "no exit fired"
      :unaccounted(slot) => "the output of instruction {slot} never got a token"
    }
  }
}

// No block takes longer than this to fetch, run and commit, even at the slowest timing.
pub const max_block_cycles = slot_count + max_window_cycles + Int(u16.max_value())

// What became of one block, the cycle at which it finished running, and how many of its
// instructions executed and were useful.
pub data Step { abort: Abort?, finish: Cycle, executed: Int, useful: Int }

// Runs one block of a program that has `block_count`, from cycle `from`, and commits it if it may.
internal inline fn Machine.step(
  edit self,
  edit window: Window,
  edit hazards: Hazards,
  block: WiredBlock,
  block_count: Size,
  timing: Timing,
  from: Cycle,
) -> Step {
  spec start = start_of(block.source, old self)
  proved require window.is_reusable(), hazards.calendar.width == timing.issue_width
  proved require max(from, hazards.clear_from) + max_window_cycles <= Int.max_value()
  claim window.is_reusable(), hazards.calendar.width == timing.issue_width
  claim from <= result.finish <= max(from, old hazards.clear_from) + max_window_cycles
  claim hazards.clear_from <= max(old hazards.clear_from, result.finish)

  // The block ends as ISA.md says, whatever the timing is and whatever the window held before.
  claim result.abort == abort_of(start, block_count)
  claim if result.abort is none { is_complete(start) and self == after_commit(start) }

  // A committed block's stores are left in the queue, for a watch to look at.
  claim if result.abort is none { has_true_stores(window.stores, start, block.stores) }

  claim 0 <= result.executed <= block.nodes.size and 0 <= result.useful <= block.nodes.size

  // A faulting or stuck block changes nothing, and any other has met `commit`'s requirements.
  claim if result.abort is none { Machine.commit called } else { identical(self, old self) }
  claim every register in 0..register_count {
    has_bit32(block.writes, register) or @registers[register] == (old @registers)[register]
  }

  spec size = block.nodes.size
  overlaps = timing.in_flight > 1

  // Each call is inlined, so a block that runs alone pays nothing for overlap. That saves a tenth.
  board = if overlaps {
    hazards.note_beginning(from)
    window.execute(edit hazards, block, @registers, @memory, timing, from, overlaps: true)
  } else {
    window.execute(edit hazards, block, @registers, @memory, timing, from, overlaps: false)
  }

  executed = board.executed(block).count_ones()
  proof low_mask_has_few_slots(board.executed(block), size)
  match judge(block, board, window, block_count) {
    :abort(abort) => Step { abort, finish: board.cycle, executed, useful: 0 }
    :commit(next_block, useful) => {
      proof low_mask_has_few_slots(useful, size)
      proof only_complete_blocks_commit(block, board.start, block_count)
      @commit(block, board, window, next_block)
      if overlaps { hazards.note_completion(block, board.empty) }
      Step { abort: none, finish: board.cycle, executed, useful: useful.count_ones() }
    }
  }
}

type Verdict = commit(next_block: Size?, useful: Mask) | abort(Abort)

// Where several things are wrong, the order here picks one, so that the timing doesn't.
inline fn judge(
  block: WiredBlock,
  board: Scoreboard,
  window: Window,
  block_count: Size,
) -> Verdict {
  proved require has_run(block, board, window)
  claim match result {
    :abort(abort) => abort_of(board.start, block_count) == abort
    :commit(next_block, _) =>
      abort_of(board.start, block_count) is none and next_block == ending.next_block(board.start)
  }

  // `Machine.commit` requires this.
  claim if result is :commit(_, _) {
    is_accounted_for(block, board) and one_exit_fired(block, board)
  }

  claim if result is :commit(_, useful) { has_causes_of(useful, block.outputs, window) }

  // A block isn't refused without cause. This is an independent check of `abort_of`, since
  // `is_complete` only shows that it refuses enough, and not that it refuses no more.
  claim if is_accounted_for(block, board) and one_exit_fired(block, board) and board.faulted == 0 {
    result is :commit(_, _)
      or (result is :abort(:faulted(:bad_jump(_, number))) and not (0 <= number < block_count))
  }

  proof unfold abort_of(board.start, block_count)
  proof signals_suit_their_slots(board.start)
  proof masks_show_unaccounted(block, board, window)
  if first(block.outputs & ~board.arrived) is some(slot) {
    return :abort(:stuck(:unaccounted(slot)))
  }

  useful = causes_of(block.outputs, window)
  proof masks_show_faults(block, board, window, useful)
  if first(useful & board.faulted) is some(slot) {
    return :abort(:faulted(fault_at(slot, block, window)))
  }

  proof outputs_are_usable(block, board.start)
  proof masks_show_exits(block, board, window)
  var fired = block.exits & ~board.empty
  if fired == 0 { return :abort(:stuck(:no_exit_fired)) }
  exit = pop_first(edit fired)
  if first(fired) is some(other) { return :abort(:faulted(:several_exits(exit, other))) }
  if block.nodes[exit].opcode == :halt { return :commit(none, useful) }

  target = window.tokens[exit].value
  prove has_bit(block.outputs, exit)
  prove target == sent_by(board.start.signals(), exit).number()
  if 0 <= target < block_count {
    :commit(target, useful)
  } else {
    :abort(:faulted(:bad_jump(exit, target)))
  }
}

inline fn causes_of(slots: Mask, window: Window) -> Mask {
  claim has_causes_of(result, slots, window)

  var causes: Mask = 0, rest = slots
  while rest != 0 {
    invariant rest & ~slots == 0 and has_causes_of(causes, slots & ~rest, window)

    causes |= window.tokens[pop_first(edit rest)].causes
  }

  causes
}

fn fault_at(slot: Slot, block: WiredBlock, window: Window) -> Fault {
  proved require slot < block.nodes.size

  if block.nodes[slot].opcode.kind == :arithmetic {
    :division_by_zero(slot)
  } else {
    :bad_address(slot, window.tokens[slot].value)
  }
}

inline fn Machine.commit(
  edit self,
  block: WiredBlock,
  board: Scoreboard,
  window: Window,
  next_block: Size?,
) {
  proved require is_accounted_for(block, board), one_exit_fired(block, board)
  proved require has_run(block, board, window), board.start == start_of(block.source, self)
  proved require is_complete(board.start), next_block == ending.next_block(board.start)
  claim self == after_commit(board.start)
  claim every register in 0..register_count {
    @registers[register]
      == (value_for(register, block, board, window) else (old @registers)[register])
  }

  claim every address in 0..@memory.size {
    @memory[address] == window.stores.byte_before(order_count, old @memory, address)
  }

  proof registers_get_their_tokens(block, board, window)
  proof memory_gets_its_stores(block, board, window)
  var rest = block.writes
  while rest != 0 {
    invariant rest & ~block.writes == 0
    invariant every other in 0..register_count {
      @registers[other]
        == if has_bit32(rest, other) {
          (old @registers)[other]
        } else {
          value_for(other, block, board, window) else (old @registers)[other]
        }
    }

    register = pop_first32(edit rest)
    writer = block.writers[register]
    if not has(board.empty, writer) { @registers[register] = window.tokens[writer].value }
  }

  window.stores.commit(edit @memory)
  @next_block = next_block
}

// Every output has been sent its token.
spec fn is_accounted_for(block: WiredBlock, board: Scoreboard) -> Bool {
  every slot in 0..slot_count {
    has_bit(board.arrived, slot) or not has_bit(block.outputs, slot)
  }
}

spec fn one_exit_fired(block: WiredBlock, board: Scoreboard) -> Bool {
  (block.exits & ~board.empty).count_ones() == 1
}

// This is none if the register isn't declared, or was sent an empty token.
spec fn value_for(
  register: Register,
  block: WiredBlock,
  board: Scoreboard,
  window: Window,
) -> Int? {
  writer = block.writers[register]
  is_written =
    has_bit32(block.writes, register) and writer < slot_count and not has_bit(board.empty, writer)
  if is_written { window.tokens[writer].value } else { none }
}
