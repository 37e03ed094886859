// Finds the store, if there is one, with which a block wrote a watched byte.

import ./dataflow { Start }
import ./ending { hit_of, is_hit, is_watched }
import ./isa { Order, Slot, order_count, slot_count }
import ./mask { Mask, pop_first }
import ./store_queue { Span, StoreQueue }
import ./window { has_true_stores }
import ./wiring { WiredBlock }

part proofs/watch

// The addresses from `from` up to, but not including, `until`. Any two numbers are allowed.
pub data Watch { from: Int, until: Int }

// A store that wrote watched bytes, and the address of the lowest.
pub data Hit { slot: Slot, order: Order, address: Int }

// Of a block's queued stores that have a watched byte, returns the one with the lowest number.
internal fn first_hit(watch: Watch, block: WiredBlock, stores: StoreQueue) -> Hit? {
  claim never panics
  claim terminates
  claim is_first_hit(watch, result, block, stores, block.stores)

  var first: Hit? = none, rest = block.stores
  while rest != 0 {
    invariant rest & ~block.stores == 0
    invariant is_first_hit(watch, first, block, stores, block.stores & ~rest)

    slot = pop_first(edit rest)
    order = block.nodes[slot].order
    span = stores.span_of(order) else continue
    address = lowest_watched(watch, span) else continue
    if first is some(other) and other.order < order { continue }
    first = Hit { slot, order, address }
  }

  first
}

inline fn lowest_watched(watch: Watch, span: Span) -> Int? {
  lowest = max(watch.from, span.address)
  if lowest < min(watch.until, span.address + span.width) { lowest } else { none }
}
