// Turns a block's targets into masks, once, so that sending a token takes a few bit operations.

import ./isa { Block, Instruction, Instructions, Opcode, Order, Slot, register_count, slot_count }
import ./mask { Mask, bit, slots_where }

// The slot that an input's token comes from, or `no_sender` if there's no such input.
pub const no_sender = slot_count
pub type Sender = u8 where it <= no_sender

// An instruction, and how it's connected to the rest of its block.
pub data Node {
  opcode: Opcode,
  order: Order,
  immediate: i32,
  left: Sender = no_sender,
  right: Sender = no_sender,
  predicate: Sender = no_sender,
  // The instructions that send to this one.
  senders: Mask = 0,
  // The instructions that this one sends to.
  to_left: Mask = 0,
  to_right: Mask = 0,
  to_predicate: Mask = 0,
  // For a load, the stores that it has to wait for.
  earlier_stores: Mask,
}

pub data WiredBlock {
  nodes: List<Node>,
  // The declared registers, and the instruction that sends to each.
  writes: u32,
  writers: [Sender; register_count],
  all: Mask,
  takes_left: Mask,
  takes_right: Mask,
  if_true: Mask,
  if_false: Mask,
  merges: Mask,
  exits: Mask,
  // The exits, the stores, and the instructions that send to a register.
  outputs: Mask,
}

// The block must have passed the checker.
pub fn wire(block: Block) -> WiredBlock {
  // The block will wait for every exit and store, and for whatever sends to a register.
  claim result.writes == block.writes
  claim every slot, instruction in block.instructions {
    has_bit(result.exits, slot) == (instruction.opcode is :jump | :halt)
  }

  claim every slot, instruction in block.instructions {
    has_bit(result.outputs, slot)
      == (instruction.opcode is :jump | :halt | :store8 | :store16 | :store32 | :store64
        or instruction.targets[0] is :register(_)
        or instruction.targets[1] is :register(_))
  }

  code = block.instructions
  var nodes = code.map(instruction => unconnected_node(instruction, code))
  var writers: [Sender; register_count] = [no_sender; register_count]
  for slot, instruction in code { connect(edit nodes, edit writers, slot, instruction) }

  WiredBlock {
    nodes,
    writes: block.writes,
    writers,
    all: slots_where(code, _ => true),
    takes_left: slots_where(code, instruction => instruction.takes_left()),
    takes_right: slots_where(code, instruction => instruction.takes_right()),
    if_true: slots_where(code, instruction => instruction.condition == :if_true),
    if_false: slots_where(code, instruction => instruction.condition == :if_false),
    merges: slots_where(code, instruction => instruction.opcode == :merge),
    exits: slots_where(code, instruction => instruction.is_exit()),
    outputs: slots_where(code, instruction => instruction.is_output()),
  }
}

fn unconnected_node(instruction: Instruction, code: Instructions) -> Node {
  earlier_stores = if instruction.opcode.kind == :load {
    slots_where(code, other => other.opcode.kind == :store and other.order < instruction.order)
  } else {
    0
  }

  Node {
    opcode: instruction.opcode,
    order: instruction.order,
    immediate: instruction.immediate else 0,
    earlier_stores,
  }
}

// Records both ends of each of an instruction's targets.
fn connect(
  edit nodes: [Node],
  edit writers: [Sender; register_count],
  slot: Slot,
  instruction: Instruction,
) {
  for target in instruction.targets {
    match target {
      :nowhere => {}
      :register(register) => writers[register] = u8(slot)
      :left(consumer) => {
        nodes[slot].to_left |= bit(consumer)
        nodes[consumer].left = u8(slot)
      }
      :right(consumer) => {
        nodes[slot].to_right |= bit(consumer)
        nodes[consumer].right = u8(slot)
      }
      :predicate(consumer) => {
        nodes[slot].to_predicate |= bit(consumer)
        nodes[consumer].predicate = u8(slot)
      }
    }

    if target is :left(consumer) | :right(consumer) | :predicate(consumer) {
      nodes[consumer].senders |= bit(slot)
    }
  }
}
