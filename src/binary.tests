const sample = Block {
  writes: 0x8000_0002,
  stores: 1 << 5,
  instructions: [
    Instruction { opcode: :read, immediate: 3, targets: [:left(1), :right(63)] },
    Instruction { opcode: :store16, condition: :if_false, immediate: -2, order: 5 },
    Instruction { opcode: :add, condition: :if_true, targets: [:register(31), :predicate(1)] },
    Instruction { opcode: :halt },
  ],
}

test "the format, worked by hand" {
  image = encode([sample])
  expect image[..12] == ['B', 'K', 1, 4, 0x02, 0, 0, 0x80, 0x20, 0, 0, 0]
  expect image[12..20] == [1, 0b00_1_00000, 0x81, 0xff, 3, 0, 0, 0]
  expect image[20..28] == [27, 0b10_1_00101, 0, 0, 0xfe, 0xff, 0xff, 0xff]
  expect image[28..36] == [4, 0b01_0_00000, 0x3f, 0x41, 0, 0, 0, 0]
  expect image[36..] == [31, 0, 0, 0, 0, 0, 0, 0]
  expect decode(image) == [sample]
}

test "decoding undoes encoding" (blocks: List<Block>) { expect decode(encode(blocks)) == blocks }

test "a block that's cut short anywhere is refused" {
  image = encode([sample, sample])
  for size in 1..44 { expect decode(image[..size]) fails :truncated(0) }
  for size in 45..88 { expect decode(image[..size]) fails :truncated(44) }
}

fn with_byte(at: Size, byte: u8) -> List<u8> {
  var image = encode([sample])
  image[at] = byte
  image
}

test "a failure says where the damage is" {
  expect decode(with_byte(0, 'X')) fails :bad_header(0)
  expect decode(with_byte(2, 2)) fails :bad_header(0)
  expect decode(with_byte(3, 65)) fails :bad_header(0)
  expect decode(with_byte(12, 32)) fails :bad_instruction(12)
  expect decode(with_byte(21, 0b11_1_00000)) fails :bad_instruction(20)
  expect decode(with_byte(30, 0x1f)) fails :bad_instruction(28)
  expect decode(with_byte(43, 1)) fails :bad_instruction(36)
}

test "no bit of an image is ignored" {
  for at, byte in encode([sample]) {
    for bit in 0..8 {
      image = with_byte(at, byte ^ (u8(1) << bit))
      blocks = decode(image) catch _ { continue }
      expect encode(blocks) == image
    }
  }
}

// A round trip can't see two opcodes trade numbers, but an image that's already saved would.
test "each opcode has the number that ISA.md gives it" {
  names = """
    constant read    move    merge   add     sub     mul     div
    rem      bit_and bit_or  bit_xor shl     shr     sar     eq
    ne       lt      le      gt      ge      ltu     load8   load16
    load32   load64  store8  store16 store32 store64 jump    halt
    """

  for number, name in names.words().list() {
    expect decode(with_byte(12, u8(number)))[0].instructions[0].opcode.name == name
  }
}
