// What holds between any two blocks of a run.

part of program

// A run that began at `first` has reached `machine` by committing `count` blocks. They changed no
// watched byte, and with the watch or without it, the run will end as one from here does.
spec fn has_reached(
  blocks: [Block],
  first: Machine,
  machine: Machine,
  count: Int,
  limit: Int,
  watch: Watch?,
) -> Bool {
  after_blocks(blocks, first, count) == machine
    and keeps_watched_bytes(blocks, first, count, watch)
    and outcome(blocks, first, 0, limit, watch) == outcome(blocks, machine, count, limit, watch)
    and outcome(blocks, first, 0, limit, none) == outcome(blocks, machine, count, limit, none)
}
