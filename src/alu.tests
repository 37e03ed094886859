const lowest = Int.min_value()
const highest = Int.max_value()

test compute {
  :add, highest, 1       => lowest
  :sub, lowest, 1        => highest
  :mul, -6, 7            => -42
  :mul, 1 << 32, 1 << 32 => 0
  :div, -7, 2            => -3
  :div, 7, -1            => -7
  :div, lowest, -1       => lowest
  :div, 0, 0             => none
  :rem, -7, 2            => -1
  :rem, lowest, -1       => 0
  :rem, 7, 0             => none
  :bit_and, 12, -6       => 8
  :bit_or, 12, 10        => 14
  :bit_xor, 12, -1       => -13
  :shl, 3, 63            => lowest
  :shl, 3, 65            => 6
  :shr, -1, 1            => highest
  :shr, -1, -1           => 1
  :sar, -8, 2            => -2
  :ltu, 1, -1            => 1
  :ltu, -1, 1            => 0
  :ltu, 1, 1             => 0
}

// How -1, 0 and 1 compare with 0.
fn around_zero(opcode: Opcode) -> List<Int> {
  [-1, 0, 1].filter_map(left => compute(opcode, left, 0))
}

test around_zero {
  :eq => [0, 1, 0]
  :ne => [1, 0, 1]
  :lt => [1, 0, 0]
  :le => [1, 1, 0]
  :gt => [0, 0, 1]
  :ge => [0, 1, 1]
}

test "only a division by zero has no result" (left: Int, right: Int) {
  for opcode in Opcode.all.filter(opcode => opcode.kind == :arithmetic) {
    expect (compute(opcode, left, right) is none) == (opcode is :div | :rem and right == 0)
  }
}
