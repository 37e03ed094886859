// How ISA.md says that a block ends, in terms for claims to use. It goes by what the block's header
// declares, and takes no timing.

import ./dataflow { Start, Word, received, sent_by, width_of }
import ./isa { Block, Register, Slot, order_count, register_count, slot_count }
import ./machine { Abort, Machine }
import ./soundness { sender, store_slot }
import ./watch { Hit, Watch }

pub spec fn start_of(block: Block, machine: Machine) -> Start {
  Start { block, registers: machine.registers, memory: machine.memory }
}

// Every declared output has a value or an empty token, and exactly one exit has fired. This is
// SPEC.md's rule, which is kept apart from `abort_of` so that a slip in either would show.
pub spec fn is_complete(start: Start) -> Bool {
  (block, sent) = (start.block, start.signals())
  (every register in 0..register_count {
    not has_bit(block.writes, register)
      or (sender(block, :register(register)) is some(slot)
        and sent_by(sent, slot) is :value(_) | :empty)
  })
    and (every order in 0..order_count {
      not has_bit(block.stores, order)
        or (store_slot(block, order) is some(slot)
          and sent_by(sent, slot) is :stored(_, _) | :empty)
    })
    and any exit in 0..slot_count { is_only_exit(start, exit) }
}

// This exit has sent a value, and every other an empty token.
pub spec fn is_only_exit(start: Start, exit: Slot) -> Bool {
  is_exit(start.block, exit)
    and sent_by(start.signals(), exit) is :value(_)
    and every other in 0..slot_count { other == exit or not has_fired(start, other) }
}

// Why a block doesn't commit, in a program that has `block_count`. It's none if the block does.
pub spec fn abort_of(start: Start, block_count: Int) -> Abort? {
  opaque

  if first_unaccounted(start) is some(slot) { return :stuck(:unaccounted(slot)) }
  if first_fault(start) is some(slot) {
    is_division = start.block.instructions.get(slot) is some(instruction)
      and instruction.opcode.kind == :arithmetic
    return :faulted(
      if is_division { :division_by_zero(slot) } else { :bad_address(slot, start.address(slot)) }
    )
  }

  exit = first_fired(start, 0) else return :stuck(:no_exit_fired)
  if first_fired(start, exit + 1) is some(other) { return :faulted(:several_exits(exit, other)) }
  number = destination(start, exit) else return none
  if 0 <= number < block_count { none } else { :faulted(:bad_jump(exit, number)) }
}

// The machine once a block has committed.
pub spec fn after_commit(start: Start) -> Machine {
  Machine {
    registers: registers_after(start),
    memory: memory_after(start),
    next_block: next_block(start),
  }
}

// A register changes only if it's declared, and was sent a value.
pub spec fn register_after(start: Start, register: Register) -> Word {
  signal = received(start.block, start.signals(), :register(register))
  if has_bit(start.block.writes, register) and signal is :value(value) {
    value
  } else {
    start.registers[register]
  }
}

spec fn registers_after(start: Start) -> [Int; register_count] {
  opaque

  claim every register in 0..register_count { result[register] == register_after(start, register) }

  var registers = start.registers
  for register in 0..register_count {
    invariant every done in 0..register { registers[done] == register_after(start, done) }

    registers[register] = register_after(start, register)
  }

  registers
}

spec fn memory_after(start: Start) -> [u8] {
  opaque

  claim result.size == start.memory.size
  claim every address in 0..result.size {
    result[address] == start.byte_before(start.signals(), order_count, address)
  }

  range_list(0, start.memory.size)
    .map(address => start.byte_before(start.signals(), order_count, address))
}

// If a block commits, its lowest-numbered store to a watched byte, and that store's lowest such
// byte.
pub spec fn hit_of(start: Start, watch: Watch?) -> Hit? {
  opaque

  claim if result is some(hit) {
    store_slot(start.block, hit.order) == hit.slot and is_hit(start, watch, hit.order, hit.address)
  }

  claim every order in 0..order_count {
    every address: Int {
      not is_hit(start, watch, order, address)
        or (result is some(hit) and (hit.order, hit.address) <= (order, address))
    }
  }

  for order in 0..order_count {
    invariant every earlier in 0..order {
      every address: Int { not is_hit(start, watch, earlier, address) }
    }

    slot = store_slot(start.block, order) else continue
    :stored(first, _) = sent_by(start.signals(), slot) else continue
    for address in first..first + width_of(start.block.instructions[slot].opcode) {
      invariant every lower in first..address { not is_hit(start, watch, order, lower) }

      if is_watched(watch, address) { return Hit { slot, order, address } }
    }
  }

  none
}

// Whether a byte is watched, and the store with this number writes it.
pub spec fn is_hit(start: Start, watch: Watch?, order: Int, address: Int) -> Bool {
  is_watched(watch, address)
    and store_slot(start.block, order) is some(slot)
    and writes_byte(start, slot, address)
}

// Whether a slot has a store that executes, and this is one of its bytes.
pub spec fn writes_byte(start: Start, slot: Slot, address: Int) -> Bool {
  start.block.instructions.get(slot) is some(instruction)
    and sent_by(start.signals(), slot) is :stored(first, _)
    and first <= address < first + width_of(instruction.opcode)
}

pub spec fn is_watched(watch: Watch?, address: Int) -> Bool {
  watch is some(range) and range.from <= address < range.until
}

// The block that the fired exit names.
pub spec fn next_block(start: Start) -> Size? {
  exit = first_fired(start, 0) else return none
  number = destination(start, exit) else return none
  Size.of(number)
}

// It's none for a halt.
spec fn destination(start: Start, exit: Slot) -> Word? {
  instruction = start.block.instructions.get(exit) else return none
  if instruction.opcode == :halt { none } else { sent_by(start.signals(), exit).number() }
}

// An exit, or the instruction that answers for a declared register or store.
pub spec fn is_output(block: Block, slot: Slot) -> Bool {
  opaque

  is_exit(block, slot)
    or (any register in 0..register_count {
      has_bit(block.writes, register) and sender(block, :register(register)) == slot
    })
    or any order in 0..order_count {
      has_bit(block.stores, order) and store_slot(block, order) == slot
    }
}

spec fn is_exit(block: Block, slot: Slot) -> Bool {
  block.instructions.get(slot) is some(instruction) and instruction.opcode is :jump | :halt
}

pub spec fn has_fired(start: Start, slot: Slot) -> Bool {
  is_exit(start.block, slot) and sent_by(start.signals(), slot) != :empty
}

pub spec fn is_unaccounted(start: Start, slot: Slot) -> Bool {
  is_output(start.block, slot) and sent_by(start.signals(), slot) == :missing
}

// Whether a fault began at this slot, and has reached an output.
pub spec fn is_fatal(start: Start, origin: Slot) -> Bool {
  any slot in 0..slot_count {
    is_output(start.block, slot) and has_bit(sent_by(start.signals(), slot).origins(), origin)
  }
}

pub spec fn first_unaccounted(start: Start) -> Slot? {
  first_slot(slot => is_unaccounted(start, slot))
}

pub spec fn first_fault(start: Start) -> Slot? { first_slot(slot => is_fatal(start, slot)) }

pub spec fn first_fired(start: Start, from: Int) -> Slot? {
  first_slot(slot => slot >= from and has_fired(start, slot))
}

spec fn first_slot(passes: fn(Slot) -> Bool) -> Slot? {
  opaque

  claim if result is some(slot) { passes(slot) }
  claim every slot in 0..(result else slot_count) { not passes(slot) }

  for slot in 0..slot_count {
    invariant every earlier in 0..slot { not passes(earlier) }

    if passes(slot) { return slot }
  }

  none
}
