// Holds a block's stores until it commits, and shows them to the loads that are numbered after
// them.

import ./isa { Order, order_count }

// How many bytes a load or a store moves.
pub type Width = Int where it is 1 | 2 | 4 | 8

// Some bytes of memory, which needn't be aligned. They hold a number with its lowest byte first.
pub data Span { address: Size, width: Width }

type Store { span: Span, value: u64 }

const unused = Store { span: Span { address: 0, width: 1 }, value: 0 }

// Bit n of `held` says that stores[n] is in use.
pub type StoreQueue { held: u32, stores: [Store; order_count] }

// Returns none unless every byte is inside the memory.
pub inline fn Span.inside(memory: [u8], address: Int, width: Width) -> Span? {
  if 0 <= address <= memory.size - width { Span { address, width } } else { none }
}

pub fn StoreQueue.new() -> StoreQueue { StoreQueue { held: 0, stores: [unused; order_count] } }

pub inline fn StoreQueue.clear(edit self) { @held = 0 }

pub inline fn StoreQueue.hold(edit self, order: Order, span: Span, value: u64) {
  @stores[order] = Store { span, value }
  @held |= u32(1) << order
}

// Returns what the span would hold if just the stores numbered below `order` had been made.
pub inline fn StoreQueue.load(self, memory: [u8], order: Order, span: Span) -> u64 {
  var value = read_span(memory, span)
  var earlier = @held & ((u32(1) << order) - 1)
  while earlier != 0 {
    value = overlay(value, span, @stores[earlier.trailing_zeros()])
    earlier &= earlier - 1
  }

  value
}

// Makes the stores, in the order of their numbers.
pub inline fn StoreQueue.commit(self, edit memory: [u8]) {
  var rest = @held
  while rest != 0 {
    store = @stores[rest.trailing_zeros()]
    write_span(edit memory, store.span, store.value)
    rest &= rest - 1
  }
}

// Replaces those bytes of a value, which was read from `span`, that the store covers.
inline fn overlay(value: u64, span: Span, store: Store) -> u64 {
  distance = store.span.address - span.address
  if distance <= -8 or distance >= 8 { return value }
  covered = shift_bytes(low_bytes(store.span.width), distance) & low_bytes(span.width)
  (value & ~covered) | (shift_bytes(store.value, distance) & covered)
}

inline fn low_bytes(width: Width) -> u64 { u64.max_value() >> (64 - 8 * width) }

// Moves a word's bytes up, or down if the distance is negative.
inline fn shift_bytes(word: u64, distance: Int) -> u64 {
  require -8 < distance < 8

  if distance >= 0 { word <<% (8 * distance) } else { word >> (-8 * distance) }
}

inline fn read_span(memory: [u8], span: Span) -> u64 {
  require span.address + span.width <= memory.size

  match span.width {
    8 => memory.load_le64(span.address)
    4 => memory.load_le32(span.address)
    2 => memory.load_le16(span.address)
    else => memory[span.address]
  }
}

inline fn write_span(edit memory: [u8], span: Span, value: u64) {
  require span.address + span.width <= memory.size

  match span.width {
    8 => memory.store_le64(span.address, value)
    4 => memory.store_le32(span.address, u32.wrap(value))
    2 => memory.store_le16(span.address, u16.wrap(value))
    else => memory[span.address] = u8.wrap(value)
  }
}
