// Why the queue may pass over the numbers that no store has.

part of store_queue

proof fn gap_changes_nothing(queue: StoreQueue, memory: [u8], from: Int, to: Int) {
  require 0 <= from <= to <= order_count
  require every order in from..to { not has_bit32(queue.held, order) }
  claim every address: Int {
    queue.byte_before(to, memory, address) == queue.byte_before(from, memory, address)
  }

  if from < to { gap_changes_nothing(queue, memory, from, to - 1) }
}
