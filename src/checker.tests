import /tests/setup { blocks_of }

// Checks a block, given what follows its name.
fn flaw(rest: Str) -> Flaw? {
  check_block(blocks_of("block a {rest}")[0], 1) catch Flaw(found) { return found }
  none
}

test "a sound block passes" {
  expect flaw("| halt") is none
  expect flaw("writes r31 | read r31 -> r31 | jump a") is none
  expect flaw("stores 31 | read r0 -> s.left s.right | s: store8 @31 | halt") is none
  expect flaw("| read r0 -> j.left j.predicate | j: jump if_true") is none
  expect flaw("| m: move -> m.left | halt") is none
}

test "a block needs an exit" {
  expect flaw("") == :no_exit
  expect flaw("| constant #1") == :no_exit
}

test "an instruction's fields have to suit its opcode" {
  expect flaw("| halt | constant") == :missing_immediate(1)
  expect flaw("| read") == :missing_immediate(0)
  expect flaw(each("| read #32", "| read #65 -> r1", "| read #-1")) == :no_such_register(0)
  expect flaw(each("| jump #1", "| jump #-1")) == :no_such_block(0)
  for line in [
    "halt #1", "move #0", "merge #1", "add @1", "halt -> r1", "jump -> r1", "store8 -> r1",
  ] {
    expect flaw("| {line}") == :unused_field(0)
  }
}

test "a token has to go somewhere that expects one" {
  expect flaw("| read r0 -> r1 | halt") == :no_such_target(0, :register(1))
  expect flaw("| read r0 -> h.left | h: halt") == :no_such_target(0, :left(1))
  expect flaw("| read r0 -> h.predicate | h: halt") == :no_such_target(0, :predicate(1))
  expect flaw("| read r0 -> s.left s.right | s: add #1") == :no_such_target(0, :right(1))

  past_the_end = Instruction { opcode: :constant, immediate: 1, targets: [:nowhere, :left(9)] }
  expect check_block(Block { instructions: [past_the_end] }, 1) fails :no_such_target(0, :left(9))
}

test "every input and output has exactly one sender" {
  expect flaw("writes r1 | read r0 -> r1 | read r2 -> r1 | halt") == :two_senders(:register(1))
  expect flaw("| read r0 -> m.left m.left | m: move | halt") == :two_senders(:left(1))
  expect flaw("writes r7 | halt") == :no_sender(:register(7))
  expect flaw("| halt if_true") == :no_sender(:predicate(0))
  expect flaw("| jump") == :no_sender(:left(0))
  expect flaw("| read r0 -> s.left | s: add | halt") == :no_sender(:right(1))
}

test "loads and stores are numbered apart, and the stores are the declared ones" {
  expect flaw("| read r0 -> a.left b.left | a: load8 @3 | b: load8 @3 | halt") == :repeated_order(3)
  expect flaw("| read r0 -> s.left s.right | s: store8 @2 | halt") == :undeclared_store(2)
  expect flaw("stores 4 | read r0 -> a.left | a: load8 @4 | halt") == :missing_store(4)
}

test "a flaw names its place" {
  expect "{Flaw.no_sender(:right(3))}" == "nothing sends to the right operand of instruction 3"
  expect "{Flaw.two_senders(:register(1))}" == "the output r1 is sent two tokens"
}
