// Why connecting one instruction at a time wires the whole block.

part of wiring

proof fn gaining_connects(node: Node, was: Node, block: Block, at: Slot, slot: Slot) {
  require slot < block.instructions.size, has_sound_targets(block, slot)
  require was.knows_senders(block, at, slot), was.knows_consumers(block, at, slot)
  require node.has_gained(was, at, slot, block.instructions[slot].targets)
  claim node.knows_senders(block, at, slot + 1), node.knows_consumers(block, at, slot + 1)
}
