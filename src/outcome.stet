// How ISA.md says that blocks join into a run, in terms for claims to use. It takes no timing.

import ./ending { abort_of, after_commit, hit_of, is_complete, is_watched, start_of, writes_byte }
import ./isa { Block, Slot }
import ./machine { Machine }
import ./report { Stop }
import ./watch { Watch }

// The machine once `count` blocks have committed. It's none unless each of them is complete.
pub spec fn after_blocks(blocks: [Block], machine: Machine, count: Int) -> Machine? {
  if count <= 0 { return machine }
  before = after_blocks(blocks, machine, count - 1) else return none
  number = before.next_block else return none
  block = blocks.get(number) else return none
  start = start_of(block, before)
  if is_complete(start) { after_commit(start) } else { none }
}

// Whether the watched bytes are as they began, after each of the first `count` blocks.
pub spec fn keeps_watched_bytes(
  blocks: [Block],
  machine: Machine,
  count: Int,
  watch: Watch?,
) -> Bool {
  if count <= 0 { return true }
  after = after_blocks(blocks, machine, count) else return false
  keeps_watched_bytes(blocks, machine, count - 1, watch) and every address: Int {
    not is_watched(watch, address) or after.memory.get(address) == machine.memory.get(address)
  }
}

// Whether the last of `count` blocks has this number, and its store in `slot` wrote this address.
pub spec fn last_block_wrote(
  blocks: [Block],
  machine: Machine,
  count: Int,
  number: Size,
  slot: Slot,
  address: Int,
) -> Bool {
  after_blocks(blocks, machine, count - 1) is some(before)
    and before.next_block == number
    and blocks.get(number) is some(block)
    and writes_byte(start_of(block, before), slot, address)
}

pub spec data Outcome { stop: Stop, committed: Int, machine: Machine }

// How a run ends, if it has committed some blocks already and may commit `limit` in all.
pub spec fn outcome(
  blocks: [Block],
  machine: Machine,
  committed: Int,
  limit: Int,
  watch: Watch?,
) -> Outcome {
  decreases max(limit - committed, 0)

  number = machine.next_block else return Outcome { stop: :halted, committed, machine }
  block = blocks.get(number) else return Outcome { stop: :bad_start, committed, machine }
  if committed >= limit { return Outcome { stop: :block_limit, committed, machine } }

  start = start_of(block, machine)
  match abort_of(start, blocks.size) {
    none => if hit_of(start, watch) is some(hit) {
      stop = Stop.watched(number, hit.slot, hit.address)
      Outcome { stop, committed: committed + 1, machine: after_commit(start) }
    } else {
      outcome(blocks, after_commit(start), committed + 1, limit, watch)
    }
    some(:faulted(fault)) => Outcome { stop: :faulted(fault), committed, machine }
    some(:stuck(stuck)) => Outcome { stop: :stuck(stuck), committed, machine }
  }
}
