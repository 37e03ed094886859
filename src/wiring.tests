import ./assembler { assemble }
import ./checker { check_block }

const sample = """
  block a writes r9 stores 0 2
    read r1 -> first.left first.right
    first: store8 @0
    read r2 -> fetch.left last.left
    fetch: load8 @1 -> last.right copy.left
    last: store8 @2 if_false
    copy: move -> r9 last.predicate
    halt
  """

fn wired_sample() -> WiredBlock {
  block = assemble(sample)[0]
  check_block(block, 1)
  wire(block)
}

test "a block's masks, worked by hand" {
  block = wired_sample()
  expect block.all == 0b111_1111
  expect block.takes_left == 0b011_1010 and block.takes_right == 0b001_0010
  expect block.if_true == 0 and block.if_false == 0b001_0000
  expect block.exits == 0b100_0000 and block.outputs == 0b111_0010
  expect block.writers[9] == 5
}

test "a node knows its senders and its consumers" {
  nodes = wired_sample().nodes
  expect nodes[3] is Node { left: 2, to_left: 0b10_0000, to_right: 0b1_0000, to_predicate: 0, .. }
  expect nodes[3].right == no_sender
  expect nodes[4] is Node { left: 2, right: 3, predicate: 5, senders: 0b10_1100, .. }
}

test "only a load waits for stores, and only for those with lower numbers" {
  nodes = wired_sample().nodes
  expect nodes.map(node => node.earlier_stores) == [0, 0, 0, 0b10, 0, 0, 0]
}
