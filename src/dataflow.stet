// The token that ISA.md gives each instruction of a block, in terms for claims to use. There are no
// cycles here, no readiness masks, no store queue and no earlier block.

import ./alu
import ./isa { Block, Condition, Instruction, Opcode, Slot, Target, register_count, slot_count }
import ./mask { Mask, bit }
import ./soundness { sender, store_slot }
import ./store_queue { Width, byte_of }

part proofs/dataflow

// A number that a register can hold. A proof's own numbers have no limit.
pub type Word = Int where Int.min_value() <= it <= Int.max_value()

// What an instruction has sent. A fault has the slots at which it began.
pub type Signal =
  | missing
  | empty
  | value(Int)
  | stored(address: Int, value: Int)
  | fault(origins: Mask)

// A block, and what it finds when it begins.
pub data Start { block: Block, registers: [Int; register_count], memory: List<u8> }

// What each slot sends in the end. It's missing if the slot would wait forever.
pub spec fn Start.signals(self) -> [Signal] {
  opaque

  claim result.size == slot_count

  @after_rounds(slot_count)
}

// At first nothing has been sent. In each round, every slot reacts to the round before.
spec fn Start.after_rounds(self, count: Int) -> [Signal] {
  claim result.size == slot_count

  if count <= 0 { return range_list(0, slot_count).map(_ => Signal.missing) }
  sent = @after_rounds(count - 1)
  range_list(0, slot_count).map(slot => @reaction(sent, slot))
}

// What an instruction sends, given what has been sent so far.
pub spec fn Start.reaction(self, sent: [Signal], slot: Int) -> Signal {
  opaque

  claim @may_send(slot, result)

  instruction = @block.instructions.get(slot) else return :missing
  if is_canceled(@block, sent, slot) { return :empty }

  left = received(@block, sent, :left(slot))
  right = received(@block, sent, :right(slot))
  predicate = received(@block, sent, :predicate(slot))
  if left == :missing or right == :missing or predicate == :missing { return :missing }
  if instruction.opcode.kind == :load and not stores_are_settled(@block, sent, instruction.order) {
    return :missing
  }

  if instruction.opcode == :merge {
    return merged(if left == :empty { right } else { left }, predicate)
  }

  origins = left.origins() | right.origins() | predicate.origins()
  if origins != 0 { :fault(origins) } else { @computed(sent, slot, left.number(), right.number()) }
}

// A store sends no value, nothing else stores, and what's stored is inside the memory.
pub spec fn Start.may_send(self, slot: Int, signal: Signal) -> Bool {
  instruction = @block.instructions.get(slot) else return signal == :missing
  is_store = instruction.opcode.kind == :store
  match signal {
    :missing | :empty => true
    :value(_) => not is_store
    :stored(address, _) => is_store and 0 <= address <= @memory.size - width_of(instruction.opcode)
    :fault(origins) => origins != 0
  }
}

pub spec fn is_canceled(block: Block, sent: [Signal], slot: Slot) -> Bool {
  instruction = block.instructions.get(slot) else return false
  has_empty_operand =
    received(block, sent, :left(slot)) == :empty or received(block, sent, :right(slot)) == :empty
  received(block, sent, :predicate(slot)).goes_against(instruction.condition)
    or (has_empty_operand and instruction.opcode != :merge)
}

// Whether every store that's numbered below `order` has sent its token.
pub spec fn stores_are_settled(block: Block, sent: [Signal], order: Int) -> Bool {
  every slot, instruction in block.instructions {
    instruction.opcode.kind != :store
      or instruction.order >= order
      or sent_by(sent, slot) != :missing
  }
}

spec fn merged(chosen: Signal, predicate: Signal) -> Signal {
  origins = chosen.origins() | predicate.origins()
  if origins != 0 {
    :fault(origins)
  } else if chosen == :empty {
    :empty
  } else {
    :value(chosen.number())
  }
}

// What an instruction sends when its inputs are all values.
pub spec fn Start.computed(self, sent: [Signal], slot: Slot, left: Word, right: Word) -> Signal {
  instruction = @block.instructions.get(slot) else return :missing
  (opcode, immediate) = (instruction.opcode, instruction.immediate)
  match opcode.kind {
    :constant | :move | :merge | :jump | :halt => :value(Int(immediate else left))
    :read => :value(@registers.get(immediate else 0) else 0)
    :arithmetic => if alu.compute(opcode, left, Int(immediate else right)) is some(value) {
      :value(value)
    } else {
      :fault(bit(slot))
    }
    :load | :store => {
      address = address_of(instruction, left)
      if address < 0 or address + width_of(opcode) > @memory.size { return :fault(bit(slot)) }
      if opcode.kind == :store { return :stored(address, right) }
      :value(Int.wrap(@word_before(sent, instruction.order, address, width_of(opcode))))
    }
  }
}

// The address that a load or a store is given in the end.
pub spec fn Start.address(self, slot: Slot) -> Word {
  instruction = @block.instructions.get(slot) else return 0
  address_of(instruction, received(@block, @signals(), :left(slot)).number())
}

pub spec fn address_of(instruction: Instruction, left: Word) -> Word {
  left +% Int(instruction.immediate else 0)
}

pub spec fn width_of(opcode: Opcode) -> Width {
  match opcode {
    :load8 | :store8 => 1
    :load16 | :store16 => 2
    :load32 | :store32 => 4
    else => 8
  }
}

// The little-endian number in some bytes, once the stores numbered below `order` have been made.
pub spec fn Start.word_before(self, sent: [Signal], order: Int, address: Int, width: Width) -> u64 {
  opaque

  word_of(range_list(0, 8)
    .map(at => if at < width { @byte_before(sent, order, address + at) } else { u8(0) }))
}

spec fn word_of(bytes: [u8]) -> u64 {
  require bytes.size == 8

  u64(bytes[0])
    | u64(bytes[1]) << 8
    | u64(bytes[2]) << 16
    | u64(bytes[3]) << 24
    | u64(bytes[4]) << 32
    | u64(bytes[5]) << 40
    | u64(bytes[6]) << 48
    | u64(bytes[7]) << 56
}

// A byte of memory, once the stores numbered below `order` have been made, one after another.
pub spec fn Start.byte_before(self, sent: [Signal], order: Int, address: Int) -> u8 {
  if order <= 0 { return @memory.get(address) else 0 }
  if store_slot(@block, order - 1) is some(slot)
      and sent_by(sent, slot) is :stored(first, value)
      and first <= address < first + width_of(@block.instructions[slot].opcode) {
    byte_of(u64.wrap(value), address - first)
  } else {
    @byte_before(sent, order - 1, address)
  }
}

// An input that an instruction doesn't have reads as 0.
pub spec fn received(block: Block, sent: [Signal], target: Target) -> Signal {
  if sender(block, target) is some(slot) { sent_by(sent, slot) } else { :value(0) }
}

pub spec fn sent_by(sent: [Signal], slot: Int) -> Signal { sent.get(slot) else :missing }

pub spec fn Signal.goes_against(self, condition: Condition) -> Bool {
  match self {
    :empty => true
    :value(value) => if value == 0 { condition == :if_true } else { condition == :if_false }
    :missing | :stored(_, _) | :fault(_) => false
  }
}

pub spec fn Signal.number(self) -> Word {
  if self is :value(value) { value } else { 0 }
}

pub spec fn Signal.origins(self) -> Mask {
  if self is :fault(origins) { origins } else { 0 }
}
