// Why some blocks have only one image, so that `decode` ignores no bit.

part of binary

// `is_image_of` takes `decode_instruction` on trust, so this rules out one that ignores a bit.
pub proof fn instructions_have_one_form(bytes: [u8; instruction_size]) {
  claim if decode_instruction(bytes) is some(instruction) {
    encode_instruction(instruction) == bytes
  }
}

pub proof fn blocks_have_one_image(one: [u8], other: [u8], blocks: [Block]) {
  require is_image_of(one, blocks), is_image_of(other, blocks)
  claim one == other

  agree_up_to(one, other, blocks, blocks.size)
}

proof fn agree_up_to(one: [u8], other: [u8], blocks: [Block], count: Int) {
  require is_image_of(one, blocks), is_image_of(other, blocks), 0 <= count <= blocks.size
  decreases count
  claim every at in 0..offset_of(blocks, count) { one.get(at) == other.get(at) }

  if count > 0 {
    agree_up_to(one, other, blocks, count - 1)
    block_has_one_form(one, other, offset_of(blocks, count - 1), blocks[count - 1])
  }
}

proof fn block_has_one_form(one: [u8], other: [u8], offset: Int, block: Block) {
  require has_block_at(one, offset, block), has_block_at(other, offset, block)
  claim every at in offset..offset + size_of(block) { one[at] == other[at] }

  prove every at in offset + header_size..offset + size_of(block) { one[at] == other[at] } by {
    slot = (at - offset - header_size) / instruction_size
    start = offset + header_size + slot * instruction_size
    instructions_have_one_form(one[start..start + instruction_size])
    instructions_have_one_form(other[start..start + instruction_size])
  }
}
