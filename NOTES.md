# Notes

## Open questions
None.

## Rules that always hold
1. My block commits only when every output that it declares has a value or an empty token, and exactly one exit has fired.
2. A block that faults or gets stuck changes none of my registers or memory.
3. My loads and stores behave in their numbered order, wherever they stand in the block and whenever their operands arrive.
4. A block changes only what it declares, and an output that gets an empty token stays as it was.
5. The timing that I choose, with its overlap and its guesses, never changes my registers, my memory, my next block, how many blocks commit or why the run stops.
6. No bytes that I load, and no block that I run, can crash or hang my program.
7. No more than `in_flight` blocks are ever in flight, and no more than `issue_width` instructions start in a cycle, across all blocks.
8. With `in_flight` at 1, under any predictor, a run's counts are the sums of its blocks' own, and `mispredicted` and `discarded` are 0.
9. No watched byte ever changes without the run stopping at that block and naming a store that wrote a watched byte.
10. If no store touches a watched byte, my results and counts are just as they are without a watch.
11. The calls that I use to write and read an image give me back just the blocks that I wrote, and refuse any bytes that aren't whole blocks.
12. Every syntax error quotes something that I wrote on the line that it names, and never nothing.

## Other rules
ISA.md gives the processor's rules. Beyond those:
- Running a machine that has halted does nothing, and reports `halted`. Set `next_block` to start it again.
- A `max_blocks` of 0 or less runs nothing. A program that halts in its last allowed block reports `halted`, unless that block wrote a watched byte.
- A `max_blocks` above `max_blocks_per_run`, which is a little over a trillion, counts as that. The run reports `block_limit` there, and another carries on.
- A report counts only its own call of `run`, and a watch lasts only for that call.
- An empty image is a program with no blocks, and starting it reports `bad_start`.
- A lone `:` before an instruction is reported only if the text has no other syntax error.
