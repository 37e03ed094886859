// Turns a block's targets into masks, once, so that sending a token takes a few bit operations.

import ./isa {
  Block, Instruction, Instructions, Opcode, Order, Slot, Target, register_count, slot_count,
}
import ./mask { Mask, bit, slots_where }
import ./soundness { expects, has_sound_targets, is_sound, sender, sends_to }

part proofs/wiring

// The slot that an input's token comes from, or `no_sender` if there's no such input.
pub const no_sender = slot_count
pub type Sender = u8 where it <= no_sender

// An instruction, and how it's connected to the rest of its block.
pub data Node {
  opcode: Opcode,
  order: Order,
  immediate: i32,
  left: Sender = no_sender,
  right: Sender = no_sender,
  predicate: Sender = no_sender,
  // The instructions that send to this one.
  senders: Mask = 0,
  // The instructions that this one sends to.
  to_left: Mask = 0,
  to_right: Mask = 0,
  to_predicate: Mask = 0,
  // For a load, the stores that it has to wait for.
  earlier_stores: Mask,
}

pub type WiredBlock {
  pub readonly source: ProofOnly<Block>,
  pub readonly nodes: List<Node>,
  // The declared registers, and the instruction that sends to each.
  pub readonly writes: u32,
  pub readonly writers: [Sender; register_count],
  pub readonly all: Mask,
  pub readonly takes_left: Mask,
  pub readonly takes_right: Mask,
  pub readonly if_true: Mask,
  pub readonly if_false: Mask,
  pub readonly merges: Mask,
  pub readonly stores: Mask,
  pub readonly exits: Mask,
  // The exits, the stores, and the instructions that send to a register.
  pub readonly outputs: Mask,
}
  // It was made from a sound block, and says just what that does.
  claim is_sound(@source) and @nodes.size == @source.instructions.size and @writes == @source.writes
  claim is_connected(@nodes, @writers, @source, slot_count)
  claim every slot in 0..slot_count { @has_true_masks(slot) }

internal fn wire(block: Block) -> WiredBlock {
  proved require is_sound(block)
  claim result.source == block

  code = block.instructions
  var nodes = code.map(instruction => unconnected_node(instruction, code))
  var writers: [Sender; register_count] = [no_sender; register_count]
  for slot, instruction in code {
    invariant nodes.size == code.size and is_connected(nodes, writers, block, slot)

    prove has_sound_targets(block, slot)
    spec before = nodes
    connect(edit nodes, edit writers, slot, instruction)
    prove every at in 0..code.size {
      nodes[at].knows_senders(block, at, slot + 1)
        and nodes[at].knows_consumers(block, at, slot + 1)
    } by {
      gaining_connects(nodes[at], before[at], block, at, slot)
    }
  }

  WiredBlock {
    source: proof_only(block),
    nodes,
    writes: block.writes,
    writers,
    all: slots_where(code, _ => true),
    takes_left: slots_where(code, instruction => instruction.takes_left()),
    takes_right: slots_where(code, instruction => instruction.takes_right()),
    if_true: slots_where(code, instruction => instruction.condition == :if_true),
    if_false: slots_where(code, instruction => instruction.condition == :if_false),
    merges: slots_where(code, instruction => instruction.opcode == :merge),
    stores: slots_where(code, instruction => instruction.opcode.kind == :store),
    exits: slots_where(code, instruction => instruction.is_exit()),
    outputs: slots_where(code, instruction => instruction.is_output()),
  }
}

fn unconnected_node(instruction: Instruction, code: Instructions) -> Node {
  claim result.stands_for(instruction, code)

  earlier_stores = if instruction.opcode.kind == :load {
    slots_where(code, other => other.opcode.kind == :store and other.order < instruction.order)
  } else {
    0
  }

  Node {
    opcode: instruction.opcode,
    order: instruction.order,
    immediate: instruction.immediate else 0,
    earlier_stores,
  }
}

// Records both ends of each of an instruction's targets.
fn connect(
  edit nodes: [Node],
  edit writers: [Sender; register_count],
  slot: Slot,
  instruction: Instruction,
) {
  proved require slot < nodes.size
    and instruction.targets.all(target => is_among(target, nodes.size))
  claim every at in 0..slot_count {
    at >= nodes.size or nodes[at].has_gained((old nodes)[at], at, slot, instruction.targets)
  }

  claim every register in 0..register_count {
    writers[register]
      == if sends_to(instruction, :register(register)) { slot } else { (old writers)[register] }
  }

  connect_target(edit nodes, edit writers, slot, instruction.targets[0])
  connect_target(edit nodes, edit writers, slot, instruction.targets[1])
}

fn connect_target(
  edit nodes: [Node],
  edit writers: [Sender; register_count],
  slot: Slot,
  target: Target,
) {
  proved require slot < nodes.size and is_among(target, nodes.size)
  claim every at in 0..slot_count {
    at >= nodes.size or nodes[at].has_gained((old nodes)[at], at, slot, [target])
  }

  claim every register in 0..register_count {
    writers[register] == if target == :register(register) { slot } else { (old writers)[register] }
  }

  match target {
    :nowhere => {}
    :register(register) => writers[register] = u8(slot)
    :left(consumer) => {
      nodes[slot].to_left |= bit(consumer)
      nodes[consumer].left = u8(slot)
    }
    :right(consumer) => {
      nodes[slot].to_right |= bit(consumer)
      nodes[consumer].right = u8(slot)
    }
    :predicate(consumer) => {
      nodes[slot].to_predicate |= bit(consumer)
      nodes[consumer].predicate = u8(slot)
    }
  }

  if target is :left(consumer) | :right(consumer) | :predicate(consumer) {
    nodes[consumer].senders |= bit(slot)
  }
}

spec fn WiredBlock.has_true_masks(self, slot: Slot) -> Bool {
  code = @source.instructions
  is_used = slot < code.size
  has_bit(@all, slot) == is_used
    and has_bit(@takes_left, slot) == expects(@source, :left(slot))
    and has_bit(@takes_right, slot) == expects(@source, :right(slot))
    and has_bit(@if_true, slot) == (is_used and code[slot].condition == :if_true)
    and has_bit(@if_false, slot) == (is_used and code[slot].condition == :if_false)
    and has_bit(@merges, slot) == (is_used and code[slot].opcode == :merge)
    and has_bit(@stores, slot) == (is_used and code[slot].opcode.kind == :store)
    and has_bit(@exits, slot) == (is_used and code[slot].is_exit())
    and has_bit(@outputs, slot) == (is_used and code[slot].is_output())
}

// Whether these record the targets of the block's first `count` instructions, and no others.
spec fn is_connected(
  nodes: [Node],
  writers: [Sender; register_count],
  block: Block,
  count: Int,
) -> Bool {
  (every slot, instruction in block.instructions {
    slot < nodes.size
      and nodes[slot].stands_for(instruction, block.instructions)
      and nodes[slot].knows_senders(block, slot, count)
      and nodes[slot].knows_consumers(block, slot, count)
  })
    and every register in 0..register_count {
      writers[register] == sender_among(block, count, :register(register))
    }
}

spec fn Node.stands_for(self, instruction: Instruction, code: [Instruction]) -> Bool {
  @opcode == instruction.opcode
    and @order == instruction.order
    and @immediate == (instruction.immediate else 0)
    and every other in 0..slot_count {
      has_bit(@earlier_stores, other)
        == (instruction.opcode.kind == :load
          and other < code.size
          and code[other].opcode.kind == :store
          and code[other].order < instruction.order)
    }
}

spec fn Node.knows_senders(self, block: Block, slot: Slot, count: Int) -> Bool {
  @left == sender_among(block, count, :left(slot))
    and @right == sender_among(block, count, :right(slot))
    and @predicate == sender_among(block, count, :predicate(slot))
    and every other in 0..slot_count {
      has_bit(@senders, other) == (other == @left or other == @right or other == @predicate)
    }
}

spec fn Node.knows_consumers(self, block: Block, slot: Slot, count: Int) -> Bool {
  every other in 0..slot_count {
    has_bit(@to_left, other) == (sender_among(block, count, :left(other)) == slot)
      and has_bit(@to_right, other) == (sender_among(block, count, :right(other)) == slot)
      and has_bit(@to_predicate, other) == (sender_among(block, count, :predicate(other)) == slot)
  }
}

spec fn sender_among(block: Block, count: Int, target: Target) -> Int {
  if sender(block, target) is some(slot) and slot < count { slot } else { no_sender }
}

// Whether the node in slot `at` has gained just its ends of some targets of the instruction in
// `slot`.
spec fn Node.has_gained(self, was: Node, at: Slot, slot: Slot, targets: [Target]) -> Bool {
  is_left = targets.has(:left(at))
  is_right = targets.has(:right(at))
  is_predicate = targets.has(:predicate(at))
  @opcode == was.opcode
    and @order == was.order
    and @immediate == was.immediate
    and @earlier_stores == was.earlier_stores
    and @left == (if is_left { slot } else { was.left })
    and @right == (if is_right { slot } else { was.right })
    and @predicate == (if is_predicate { slot } else { was.predicate })
    and every other in 0..slot_count {
      has_bit(@senders, other)
          == (has_bit(was.senders, other)
            or (other == slot and (is_left or is_right or is_predicate)))
        and has_bit(@to_left, other)
          == (has_bit(was.to_left, other) or (at == slot and targets.has(:left(other))))
        and has_bit(@to_right, other)
          == (has_bit(was.to_right, other) or (at == slot and targets.has(:right(other))))
        and has_bit(@to_predicate, other)
          == (has_bit(was.to_predicate, other) or (at == slot and targets.has(:predicate(other))))
    }
}

spec fn is_among(target: Target, size: Int) -> Bool {
  if target is :left(consumer) | :right(consumer) | :predicate(consumer) {
    consumer < size
  } else {
    true
  }
}
