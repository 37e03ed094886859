// Finds the store, if there is one, with which a block wrote a watched byte.

import ./isa { Order, Slot }
import ./mask { pop_first }
import ./store_queue { Span, StoreQueue }
import ./wiring { WiredBlock }

// The addresses from `from` up to, but not including, `until`. Any two numbers are allowed.
pub data Watch { from: Int, until: Int }

// A store that wrote watched bytes, and the address of the lowest.
pub data Hit { slot: Slot, order: Order, address: Int }

// Of a block's queued stores that have a watched byte, returns the one with the lowest number.
internal fn Watch.first_hit(self, block: WiredBlock, stores: StoreQueue) -> Hit? {
  var first: Hit? = none, rest = block.stores
  while rest != 0 {
    slot = pop_first(edit rest)
    order = block.nodes[slot].order
    span = stores.span_of(order) else continue
    address = @lowest_in(span) else continue
    if first is some(other) and other.order < order { continue }
    first = Hit { slot, order, address }
  }

  first
}

inline fn Watch.lowest_in(self, span: Span) -> Int? {
  lowest = max(@from, span.address)
  if lowest < min(@until, span.address + span.width) { lowest } else { none }
}
