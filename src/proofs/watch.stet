// Why searching the store queue finds the store that ISA.md names, and misses no watched byte.

part of watch

// Whether this is the hit with the lowest number, among those of the stores in some slots.
pub spec fn is_first_hit(
  watch: Watch,
  first: Hit?,
  block: WiredBlock,
  stores: StoreQueue,
  slots: Mask,
) -> Bool {
  hit = first else return every slot in 0..slot_count {
    not has_bit(slots, slot) or hit_at(watch, slot, block, stores) is none
  }

  has_bit(slots, hit.slot)
    and hit_at(watch, hit.slot, block, stores) == hit
    and not any slot in 0..slot_count {
      has_bit(slots, slot)
        and hit_at(watch, slot, block, stores) is some(other)
        and other.order < hit.order
    }
}

spec fn hit_at(watch: Watch, slot: Slot, block: WiredBlock, stores: StoreQueue) -> Hit? {
  node = block.nodes.get(slot) else return none
  span = stores.span_of(node.order) else return none
  address = lowest_watched(watch, span) else return none
  Hit { slot, order: node.order, address }
}

pub proof fn queue_shows_hit(watch: Watch, block: WiredBlock, stores: StoreQueue, start: Start) {
  require start.block == block.source, has_true_stores(stores, start, block.stores)
  claim first_hit(watch, block, stores) == hit_of(start, watch)

  if first_hit(watch, block, stores) is some(hit) {
    prove is_hit(start, watch, hit.order, hit.address)
  }

  if hit_of(start, watch) is some(hit) {
    prove has_bit(block.stores, hit.slot) and hit_at(watch, hit.slot, block, stores) is not none
  }
}

pub proof fn only_hits_change_watched_bytes(start: Start, watch: Watch?, order: Int) {
  require 0 <= order <= order_count
  claim hit_of(start, watch) is not none or every address: Int {
    not is_watched(watch, address)
      or start.byte_before(start.signals(), order, address) == (start.memory.get(address) else 0)
  }

  if order > 0 { only_hits_change_watched_bytes(start, watch, order - 1) }
}
