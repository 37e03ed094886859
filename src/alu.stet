// Arithmetic on 64-bit two's complement numbers, which wraps as a processor's does.

import ./isa { Opcode }

// Returns none for a division by zero.
pub inline fn compute(opcode: Opcode, left: Int, right: Int) -> Int? {
  require opcode.kind == :arithmetic
  claim (result is none) == (opcode is :div | :rem and right == 0)

  match opcode {
    :add => left +% right
    :sub => left -% right
    :mul => left *% right
    :div => if right == 0 { none } else if right == -1 { 0 -% left } else { left / right }
    :rem => if right == 0 { none } else if right == -1 { 0 } else { left % right }
    :bit_and => left & right
    :bit_or => left | right
    :bit_xor => left ^ right
    :shl => left <<% (right & 63)
    :shr => Int.wrap(u64.wrap(left) >> (right & 63))
    :sar => left >> (right & 63)
    :eq => Int(left == right)
    :ne => Int(left != right)
    :lt => Int(left < right)
    :le => Int(left <= right)
    :gt => Int(left > right)
    :ge => Int(left >= right)
    :ltu => Int(u64.wrap(left) < u64.wrap(right))
    else => never
  }
}
