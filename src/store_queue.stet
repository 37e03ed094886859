// Holds a block's stores until it commits, and shows them to the loads that are numbered after
// them.

import ./isa { Order, order_count }
import ./mask { pop_first32 }

part proofs/store_queue

// How many bytes a load or a store moves.
pub type Width = Int where it is 1 | 2 | 4 | 8

// Some bytes of memory, which needn't be aligned. They hold a number with its lowest byte first.
pub data Span { address: Size, width: Width }

pub data Store { span: Span, value: u64 }

const unused = Store { span: Span { address: 0, width: 1 }, value: 0 }

// Bit n of `held` says that stores[n] is in use.
pub type StoreQueue { held: u32, stores: [Store; order_count] }

// Returns none unless every byte is inside the memory.
pub inline fn Span.inside(memory: [u8], address: Int, width: Width) -> Span? {
  if 0 <= address <= memory.size - width { Span { address, width } } else { none }
}

pub fn StoreQueue.new() -> StoreQueue { StoreQueue { held: 0, stores: [unused; order_count] } }

pub inline fn StoreQueue.clear(edit self) {
  claim every order in 0..order_count { @get(order) is none }

  @held = 0
}

pub inline fn StoreQueue.hold(edit self, order: Order, span: Span, value: u64) {
  claim every other in 0..order_count {
    @get(other) == if other == order { Store { span, value } } else { (old self).get(other) }
  }

  @stores[order] = Store { span, value }
  @held |= u32(1) << order
}

// Returns the bytes that the store with this number writes, if one is held.
pub inline fn StoreQueue.span_of(self, order: Order) -> Span? {
  if @held & (u32(1) << order) != 0 { @stores[order].span } else { none }
}

// Returns what the span would hold if just the stores numbered below `order` had been made.
pub inline fn StoreQueue.load(self, memory: [u8], order: Order, span: Span) -> u64 {
  require span.address + span.width <= memory.size
  claim every at in 0..8 {
    byte_of(result, at)
      == if at < span.width { @byte_before(order, memory, span.address + at) } else { 0 }
  }

  spec var done = 0
  var value = read_span(memory, span)
  var earlier = @held & ((u32(1) << order) - 1)
  while earlier != 0 {
    invariant 0 <= done <= order and is_part(earlier, @held, done, order)
    invariant every at in 0..8 {
      byte_of(value, at)
        == if at < span.width { @byte_before(done, memory, span.address + at) } else { 0 }
    }

    next = pop_first32(edit earlier)
    proof gap_changes_nothing(self, memory, done, next)
    value = overlay(value, span, @stores[next])
    spec done = next + 1
  }

  proof gap_changes_nothing(self, memory, done, order)
  value
}

// Makes the stores, in the order of their numbers.
internal inline fn StoreQueue.commit(self, edit memory: [u8]) {
  proved require @fits_in(memory.size)
  claim every address in 0..memory.size {
    memory[address] == @byte_before(order_count, old memory, address)
  }

  spec var done = 0
  var rest = @held
  while rest != 0 {
    invariant 0 <= done <= order_count and is_part(rest, @held, done, order_count)
    invariant every address in 0..memory.size {
      memory[address] == @byte_before(done, old memory, address)
    }

    next = pop_first32(edit rest)
    proof gap_changes_nothing(self, old memory, done, next)
    write_span(edit memory, @stores[next].span, @stores[next].value)
    spec done = next + 1
  }

  proof gap_changes_nothing(self, old memory, done, order_count)
}

// Replaces those bytes of a value, which was read from `span`, that the store covers.
inline fn overlay(value: u64, span: Span, store: Store) -> u64 {
  claim every at in 0..8 {
    byte_of(result, at)
      == if at < span.width and store.span.covers(span.address + at) {
        byte_of(store.value, span.address + at - store.span.address)
      } else {
        byte_of(value, at)
      }
  }

  distance = store.span.address - span.address
  if distance <= -8 or distance >= 8 { return value }
  covered = shift_bytes(low_bytes(store.span.width), distance) & low_bytes(span.width)
  (value & ~covered) | (shift_bytes(store.value, distance) & covered)
}

inline fn low_bytes(width: Width) -> u64 {
  claim every at in 0..8 {
    byte_of(result, at) == if at < width { 0xff } else { 0 }
  }

  u64.max_value() >> (64 - 8 * width)
}

// Moves a word's bytes up, or down if the distance is negative.
inline fn shift_bytes(word: u64, distance: Int) -> u64 {
  require -8 < distance < 8
  claim every at in 0..8 { byte_of(result, at) == byte_of(word, at - distance) }

  if distance >= 0 { word <<% (8 * distance) } else { word >> (-8 * distance) }
}

inline fn read_span(memory: [u8], span: Span) -> u64 {
  require span.address + span.width <= memory.size
  claim every at in 0..8 {
    byte_of(result, at) == if at < span.width { memory[span.address + at] } else { 0 }
  }

  match span.width {
    8 => memory.load_le64(span.address)
    4 => memory.load_le32(span.address)
    2 => memory.load_le16(span.address)
    else => memory[span.address]
  }
}

inline fn write_span(edit memory: [u8], span: Span, value: u64) {
  require span.address + span.width <= memory.size
  claim every address in 0..memory.size {
    memory[address]
      == if span.covers(address) {
        byte_of(value, address - span.address)
      } else {
        (old memory)[address]
      }
  }

  match span.width {
    8 => memory.store_le64(span.address, value)
    4 => memory.store_le32(span.address, u32.wrap(value))
    2 => memory.store_le16(span.address, u16.wrap(value))
    else => memory[span.address] = u8.wrap(value)
  }
}

// The store that's held under a number.
pub spec fn StoreQueue.get(self, order: Order) -> Store? {
  if has_bit32(@held, order) { @stores[order] } else { none }
}

pub spec fn StoreQueue.fits_in(self, memory_size: Int) -> Bool {
  every order in 0..order_count {
    not has_bit32(@held, order)
      or @stores[order].span.address + @stores[order].span.width <= memory_size
  }
}

// What a byte of memory would be if the stores numbered below `order` were made, one after another.
pub spec fn StoreQueue.byte_before(self, order: Int, memory: [u8], address: Int) -> u8 {
  if not (0 < order <= order_count) { return memory.get(address) else 0 }
  store = @stores[order - 1]
  if has_bit32(@held, order - 1) and store.span.covers(address) {
    byte_of(store.value, address - store.span.address)
  } else {
    @byte_before(order - 1, memory, address)
  }
}

pub spec fn byte_of(word: u64, at: Int) -> u8 {
  if 0 <= at < 8 { u8.wrap(word >> (8 * at)) } else { 0 }
}

spec fn Span.covers(self, address: Int) -> Bool { @address <= address < @address + @width }

// Whether `part` has just those numbers of `whole` that are in from..to.
spec fn is_part(part: u32, whole: u32, from: Int, to: Int) -> Bool {
  every order in 0..order_count {
    has_bit32(part, order) == (has_bit32(whole, order) and from <= order < to)
  }
}
