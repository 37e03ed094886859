test "a span has to be wholly inside the memory" {
  memory = [u8(0); 16]
  expect Span.inside(memory, 8, 8) is not none and Span.inside(memory, 15, 1) is not none
  expect Span.inside(memory, each(-1, 9, 16, Int.max_value(), Int.min_value()), 8) is none
  expect Span.inside([], 0, 1) is none
}

test "a load sees the bytes of earlier stores, and not of later ones" {
  memory: [u8; 8] = [1, 2, 3, 4, 5, 6, 7, 8]
  var queue = StoreQueue.new()
  queue.hold(5, Span { address: 2, width: 1 }, 0xeeff)
  queue.hold(1, Span { address: 0, width: 4 }, 0xddcc_bbaa)
  span = Span { address: 2, width: 4 }
  expect queue.load(memory, 0, span) == 0x0605_0403
  expect queue.load(memory, 3, span) == 0x0605_ddcc
  expect queue.load(memory, 31, span) == 0x0605_ddff

  queue.clear()
  expect queue.load(memory, 31, span) == 0x0605_0403
}

// With so few addresses, most accesses overlap.
type Nearby = Int where 0 <= it <= 10
data Access { address: Nearby, width: Width, stored: u64? }
type Accesses = List<Access> where it.size <= order_count

test "it behaves like memory that's changed a byte at a time" (accesses: Accesses) {
  var memory = List.filled_by(18, at => u8(100 + at)), queue = StoreQueue.new()
  for order, access in reverse accesses {
    span = Span { address: access.address, width: access.width }
    if access.stored is some(value) { queue.hold(order, span, value) }
  }

  var model = copy memory
  for order, access in accesses {
    loaded = queue.load(memory, order, Span { address: access.address, width: access.width })
    for at, byte in loaded.le_bytes() {
      expect byte == if at < access.width { model[access.address + at] } else { 0 }
    }

    if access.stored is some(value) {
      for at in 0..access.width { model[access.address + at] = value.le_bytes()[at] }
    }
  }

  queue.commit(edit memory)
  expect memory == model
}
