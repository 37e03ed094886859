# Notes

## Open questions
None.

## Rules that always hold
1. My block commits only when every output that it declares has a value or an empty token, and exactly one exit has fired.
2. My registers and memory change only where a block that commits has declared an output and sent it a value. So a block that faults or gets stuck changes nothing, and nor does an empty token.
3. My loads and stores behave in their numbered order, wherever they stand in the block and whenever their operands arrive.
4. How I time or watch a run doesn't disturb it. No timing, with its overlap and its guesses, changes my registers, my memory, my next block, how many blocks commit or why the run stops. Nor does a watch that no store touches, which changes no count either. With `in_flight` at 1 nothing is mispredicted or discarded, under any predictor, so a run's counts are the sums of its blocks' own.
5. No bytes that I load, and no block that I run, can crash or hang my program.
6. No more than `in_flight` blocks are ever in flight, and no more than `issue_width` instructions start in a cycle, across all blocks.
7. No watched byte ever changes without the run stopping at that block and naming a store that wrote a watched byte.
8. The calls that I use to write and read an image give me back just the blocks that I wrote, and refuse any bytes that aren't whole blocks.
9. Every syntax error quotes something that I wrote on the line that it names, and never nothing.

## Other rules
ISA.md gives the processor's rules. Beyond those:
- Running a machine that has halted does nothing, and reports `halted`. Set `next_block` to start it again.
- A `max_blocks` of 0 or less runs nothing, and reports `block_limit` if there's a block to run. A program that halts in its last allowed block reports `halted`, unless that block wrote a watched byte.
- A `max_blocks` above `max_blocks_per_run`, which is a little over a trillion, counts as that. The run reports `block_limit` there, and another carries on.
- A report counts only its own call of `run`, and a watch lasts only for that call.
- Starting at a block that doesn't exist reports `bad_start`, whatever `max_blocks` is. An empty image is a program with no blocks, so every start of it is bad.
- A lone `:` before an instruction is reported only if the text has no other syntax error.
