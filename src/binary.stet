// The binary format, which ISA.md lays out. An image is its blocks, one after another.

must not panic

import ./isa { Block, Condition, Instruction, Opcode, Target, slot_count }

part proofs/binary

// "BK", and then the format's version.
const magic: [u8; 3] = ['B', 'K', 1]
const header_size = 12
const instruction_size = 8

// Each case has the offset of the block or the instruction that's at fault.
pub type Damaged = truncated(Size) | bad_header(Size) | bad_instruction(Size)

pub Damaged is Shown {
  fn text(self) -> Text {
    match self {
      :truncated(offset) => "the block at byte {offset} is incomplete"
      :bad_header(offset) => "the block at byte {offset} has a bad mark, version or size"
      :bad_instruction(offset) => "there's no such instruction as the one at byte {offset}"
    }
  }
}

pub fn encode(blocks: [Block]) -> List<u8> {
  claim is_image_of(result, blocks)

  var image = List<u8>()
  for number, block in blocks {
    invariant image.size == offset_of(blocks, number) and begins_with(image, blocks, number)

    append_block(edit image, block)
  }

  image
}

fn append_block(edit image: List<u8>, block: Block) {
  claim image.size == old image.size + size_of(block) and (old image).is_prefix_of(image)
  claim has_block_at(image, old image.size, block)

  image.extend(magic)
  image.push(u8(block.instructions.size))
  image.put_le32(block.writes)
  image.put_le32(block.stores)
  for instruction in block.instructions { image.extend(encode_instruction(instruction)) }
}

pub fn decode(image: [u8]) -> List<Block> fails Damaged {
  claim terminates

  // It returns the blocks that the image holds, and refuses only bytes that are the image of none.
  claim if succeeds { is_image_of(image, result) }
  claim every written: List<Block> {
    if is_image_of(image, written) { succeeds and result == written }
  }

  var blocks = List<Block>()
  var offset: Size = 0
  while offset < image.size {
    invariant offset == offset_of(blocks, blocks.size) and offset <= image.size
    invariant every written: List<Block> {
      if is_image_of(image, written) {
        blocks.is_prefix_of(written) and offset == offset_of(written, blocks.size)
      }
    }

    header = image.slice(offset, offset + header_size) else fail :truncated(offset)
    count = Int(header[3])
    if not header.starts_with(magic) or count > slot_count { fail :bad_header(offset) }
    start = offset + header_size
    end = start + count * instruction_size
    if end > image.size { fail :truncated(offset) }

    var instructions = List<Instruction>()
    for slot in 0..count {
      invariant instructions.size == slot
      invariant every done in 0..slot { instruction_at(image, offset, done) == instructions[done] }

      at = start + slot * instruction_size
      instructions.push(
        decode_instruction(image[at..at + instruction_size]) else fail :bad_instruction(at)
      )
    }

    blocks.push(Block { writes: header.load_le32(4), stores: header.load_le32(8), instructions })
    offset = end
  }

  blocks
}

fn encode_instruction(instruction: Instruction) -> [u8; instruction_size] {
  claim decode_instruction(result) == instruction

  has_immediate = instruction.immediate is not none
  flags = Int(instruction.condition) * 64 + Int(has_immediate) * 32 + instruction.order
  var bytes = [u8(0); instruction_size]
  bytes[0] = u8(Int(instruction.opcode))
  bytes[1] = u8(flags)
  bytes[2] = encode_target(instruction.targets[0])
  bytes[3] = encode_target(instruction.targets[1])
  bytes.store_le32(4, u32.wrap(instruction.immediate else 0))
  bytes
}

fn decode_instruction(bytes: [u8]) -> Instruction? {
  require bytes.size == instruction_size

  flags = Int(bytes[1])
  has_immediate = flags / 32 % 2 == 1
  immediate = i32.wrap(bytes.load_le32(4))

  // If this were accepted, a writer that forgot the flag would silently lose its offset.
  if not has_immediate and immediate != 0 { return none }

  Instruction {
    opcode: try Opcode.all.get(bytes[0]),
    condition: try Condition.all.get(flags / 64),
    immediate: if has_immediate { immediate } else { none },
    order: flags % 32,
    targets: [try decode_target(bytes[2]), try decode_target(bytes[3])],
  }
}

fn encode_target(target: Target) -> u8 {
  claim decode_target(result) == target

  match target {
    :nowhere => 0
    :register(register) => u8(0x20 + register)
    :predicate(slot) => u8(0x40 + slot)
    :left(slot) => u8(0x80 + slot)
    :right(slot) => u8(0xc0 + slot)
  }
}

fn decode_target(byte: u8) -> Target? {
  match byte {
    0 => :nowhere
    0x01..=0x1f => none
    0x20..=0x3f => :register(byte - 0x20)
    0x40..=0x7f => :predicate(byte - 0x40)
    0x80..=0xbf => :left(byte - 0x80)
    0xc0..=0xff => :right(byte - 0xc0)
  }
}

// The bytes are these blocks, one after another, and nothing else.
pub spec fn is_image_of(image: [u8], blocks: [Block]) -> Bool {
  image.size == offset_of(blocks, blocks.size) and begins_with(image, blocks, blocks.size)
}

spec fn begins_with(image: [u8], blocks: [Block], count: Int) -> Bool {
  every number, block in blocks {
    number >= count or has_block_at(image, offset_of(blocks, number), block)
  }
}

spec fn offset_of(blocks: [Block], number: Int) -> Int {
  claim result >= 0

  previous = blocks.get(number - 1) else return 0
  offset_of(blocks, number - 1) + size_of(previous)
}

spec fn size_of(block: Block) -> Int { header_size + block.instructions.size * instruction_size }

spec fn has_block_at(image: [u8], offset: Int, block: Block) -> Bool {
  has_header_at(image, offset, block)
    and offset + size_of(block) <= image.size
    and every slot, instruction in block.instructions {
      instruction_at(image, offset, slot) == instruction
    }
}

spec fn has_header_at(image: [u8], offset: Int, block: Block) -> Bool {
  0 <= offset <= image.size - header_size
    and appears_at(image, magic, offset)
    and image[offset + 3] == block.instructions.size
    and little_endian(image[offset + 4..offset + 8]) == block.writes
    and little_endian(image[offset + 8..offset + 12]) == block.stores
}

// An instruction of the block whose header is at `offset`.
spec fn instruction_at(image: [u8], offset: Int, slot: Int) -> Instruction? {
  at = offset + header_size + slot * instruction_size
  if not (0 <= at <= image.size - instruction_size) { return none }
  decode_instruction(image[at..at + instruction_size])
}
