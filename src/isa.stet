// The instruction set, as plain data that a compiler can build.

// These limits come from the format. Each lets a set of its things fit in one mask.
pub const slot_count = 64
pub const register_count = 32
pub const order_count = 32

// An instruction's position in its block.
pub type Slot = Int where 0 <= it < slot_count
pub type Register = Int where 0 <= it < register_count

// The number of a load or a store, which says where it comes among those of its block.
pub type Order = Int where 0 <= it < order_count

// Opcodes of one kind take the same operands and fields.
pub type Kind = constant | read | move | merge | arithmetic | load | store | jump | halt

// An opcode's position here is its number in the binary format, so add new ones at the end.
pub table Opcode | kind: Kind {
  constant       | :constant
  read           | :read
  move           | :move
  merge          | :merge
  add            | :arithmetic
  sub            | :arithmetic
  mul            | :arithmetic
  div            | :arithmetic
  rem            | :arithmetic
  bit_and        | :arithmetic
  bit_or         | :arithmetic
  bit_xor        | :arithmetic
  shl            | :arithmetic
  shr            | :arithmetic
  sar            | :arithmetic
  eq             | :arithmetic
  ne             | :arithmetic
  lt             | :arithmetic
  le             | :arithmetic
  gt             | :arithmetic
  ge             | :arithmetic
  ltu            | :arithmetic
  load8          | :load
  load16         | :load
  load32         | :load
  load64         | :load
  store8         | :store
  store16        | :store
  store32        | :store
  store64        | :store
  jump           | :jump
  halt           | :halt
}

// An instruction with a condition waits for a predicate, in which any value but 0 means true.
pub type Condition = always | if_true | if_false

// Where an instruction sends its token: to a register output, or to another instruction's input.
pub type Target = nowhere | register(Register) | predicate(Slot) | left(Slot) | right(Slot)

pub data Instruction {
  opcode: Opcode,
  condition: Condition = :always,
  // A constant's value, a read's register, or the offset of a load or a store. In arithmetic it
  // stands for the right operand, and in a jump for the left.
  immediate: i32? = none,
  order: Order = 0,
  targets: [Target; 2] = [:nowhere, :nowhere],
}

internal fn Instruction.takes_left(self) -> Bool {
  match @opcode.kind {
    :constant | :read | :halt => false
    :move | :merge | :arithmetic | :load | :store => true
    :jump => @immediate is none
  }
}

internal fn Instruction.takes_right(self) -> Bool {
  match @opcode.kind {
    :constant | :read | :move | :load | :jump | :halt => false
    :merge | :store => true
    :arithmetic => @immediate is none
  }
}

internal fn Instruction.takes_predicate(self) -> Bool { @condition != :always }

internal fn Instruction.is_exit(self) -> Bool { @opcode.kind is :jump | :halt }

// Whether a block has to wait for this instruction's token before it commits.
internal fn Instruction.is_output(self) -> Bool {
  @is_exit() or @opcode.kind == :store or @targets.any(target => target is :register(_))
}

pub type Instructions = List<Instruction> where it.size <= slot_count

// Bit n of `writes` declares register n as an output, and bit n of `stores` declares store n.
pub data Block { writes: u32 = 0, stores: u32 = 0, instructions: Instructions }
