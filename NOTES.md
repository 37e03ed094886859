# Notes

## Open questions
SPEC.md is a brief, so the instruction set, the binary format and the timing are this project's own. These choices matter most.
- **Does a fault that no output depends on fail its block?** Here it doesn't, so a compiler can hoist a load or a division above the condition that protects it. The instruction just counts as wasted.
- **Which fault should a block report, if it has several?** Here it's the one at the lowest slot. So if a store faults, a later load reads the old bytes, and a fault that only those cause can be reported in place of the store's. The other way is to report the first in the order of the loads and stores. The block changes nothing either way.
- **May two instructions send to the same input or register?** Here they may not, since the result would depend on which came first. The two arms of a condition meet in a `merge`.
- **Should the checker refuse instructions that wait for each other?** Here it doesn't, since an empty token can break the circle. If none does, the block is stuck when it runs.
- **What is a wasted instruction?** Here it's one that was fetched, and that either didn't execute or decided no output of a committed block.
- **Should one call of `run` be able to go on without limit?** Here it can't, since its count of cycles could overflow after weeks of slow blocks, and break rule 6. The other way is to widen `Report`'s counts, which would change their types for callers.

## Rules that always hold
1. My block commits only when every output that it declares has a value or an empty token, and exactly one exit has fired.
2. A block that faults or gets stuck changes none of my registers or memory.
3. My loads and stores behave in their numbered order, wherever they stand in the block and whenever their operands arrive.
4. A block changes only what it declares, and an output that gets an empty token stays as it was.
5. The timing that I choose never changes what my program computes, or why it stops.
6. No bytes that I load, and no block that I run, can crash or hang my program.

## Other rules
ISA.md gives the processor's rules. Beyond those:
- Running a machine that has halted does nothing, and reports `halted`. Set `next_block` to start it again.
- A `max_blocks` of 0 or less runs nothing. A program that halts in its last allowed block reports `halted`.
- A `max_blocks` above `max_blocks_per_run`, which is a little over a trillion, counts as that. The run reports `block_limit` there, and another carries on.
- A report counts only its own call of `run`.
- An empty image is a program with no blocks, and starting it reports `bad_start`.
