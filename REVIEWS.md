# Reviews

## 2027-01-08, after the watch was added
**No bug found.**

### What I tried
All of it went through callers that aren't committed.
- **A new model,** in Python, that follows ISA.md a cycle at a time. I compared it on 7,500 random programs of up to 10 blocks, each assembled from text with awkward names, encoded, loaded and run twice on one machine. They had every `in_flight` and predictor, widths from 1 to 64, full blocks, overlapping stores and watches, and every kind of fault and stuck block. The registers, memory, next block, reason and all seven counts always matched.
- **Odd text:** none, a byte order mark, a lone CR, names such as `block` and `0`, numbers just past 32 and 64 bits, and 64 and 65 instructions.
- **Images:** one of two blocks, cut at every byte, with each bit flipped, and joined to another.
- **Limits:** watches and `max_blocks` at the lowest and highest numbers, and 100,000 blocks at the slowest timing. 50,000 blocks in 61 MB of text assembled in 1 s. With 1 GB of memory and a watch, 400,000 blocks ran in 0.4 to 2.1 s, about four times as long as 100,000.
- **Importing:** slow/importer.sh passes, and a caller of `assemble`, `encode` and `decode` can `claim never panics`.

### For the owner to decide
These follow ISA.md, but could catch a user out.
1. **A watched store in a block that then fails isn't reported.** This is NOTES.md's open question. With 8 bytes of memory, all watched, `block a stores 0 1 | constant #1 -> s.left s.right | s: store8 | constant #99 -> t.left t.right | t: store8 @1 | halt` reports only `faulted: instruction 3 reached outside memory, at 99`. Memory is unchanged, so no write is missed.
2. **The store that's named may not be the one whose value is in memory.** Watching 1 to 2, `block a stores 0 1 | constant #1 -> s.left s.right | s: store8 | constant #1 -> t.left | constant #9 -> t.right | t: store8 @1 | jump a` names instruction 1, which wrote 1, and the byte holds instruction 4's 9. The ticket asks for this.
3. **A damaged image can load and run without warning,** since there's no checksum. Of 448 single flipped bits in a 56-byte image, 67 loaded.
4. **Two images that are joined load as one, but the second's jumps then land in the first.** Join `block a writes r1 | constant #1 -> r1 | jump b | block b writes r2 | constant #2 -> r2 | halt` to `block c | jump d | block d writes r2 | constant #9 -> r2 | halt`, and start at `c`. It halts with r2 = 2, and not 9.

### What's called proved
I planted slips in scratch copies.
- README.md said that no block starts more than `issue_width` instructions in a cycle. That's proved of each round of starts, but not that the clock moves on between rounds. With the clock held still, all 224 claims were still proved, and 64 instructions ran in 2 cycles at a width of 1. That slip fails 33 tests, and README.md now says that this part is only tested.
- The one-line `encode` and `decode` in blockproc.stet have no claims of their own, so an `encode` there that dropped blocks was still proved. They only pass their argument on, so I left README.md's sentence.
- A panic in a message and an endless loop in the assembler were both reported.

## 2027-01-08, a second look
**No bug found.**

### What I tried
I looked where the review above didn't, through callers that aren't committed.
- **Programs with known answers,** from a small compiler that turns each `if` into predicates and shuffles the slots: CRC-32, a sort, a sieve, a gcd and a bytecode interpreter. Each ran 100 times, under random timings, and some were resumed after every block or every watched store. All were right. So were 5,000 random programs with nested conditions, against an interpreter of their source, down to the block and address of each of 49,000 stops at a watch.
- **Refusals:** 150,000 copies of the demo's texts with words or lines changed, against an assembler and a checker in Python. They accepted the same texts, and wrote the same bytes. Each `Invalid` named the first bad block and a flaw that it has, and each `SyntaxError` quoted a word of its line.
- **Other builds:** 11,612 runs, with every arithmetic opcode at the edges of 32, 53 and 64 bits, had the same results and counts in native, development, Wasm and JavaScript builds of an importer.
- **Sharing and carrying on:** 64 runs of one `Program` from tasks and from several cores, a `Program` built as a constant, and a fault that's tried again after memory has grown.
- **Time, changing one argument:** the worst timing that I found simulates 1,000,000 full blocks in 6 s, and time grows in step with the blocks. 2,000,000 single steps through a program of 1,000,000 blocks took 1 s. 200,000 stops at a watch took as long with 50 MB of memory as with 200 KB.
- **README.md's named gaps:** a 65th instruction and an `in_flight` of 9 panic at the caller's own line, as do a `next_block` of -1 and a target of r32. A caller of `run` is refused under `must not panic`, and proved under `must only panic explicitly`. The demo, the benchmark and `stet release` work.

### For the owner to decide
The four points above still stand. These are new.
1. **A better timing can take more cycles, so `perfect` isn't a lower bound.** This follows from "the lowest ready slots go first", but no page warns of it, and it could mislead someone who compares timings. With `issue_width` 1 and `in_flight` 2, `block a writes r1 | read r1 -> m.left | m: mul #1 -> r1 | jump b | block b writes r1 r2 | read r1 -> d.left | m: mul #1 -> r2 | d: div #1 -> r1 | constant #1 -> m.left | halt` takes 19 cycles under `wait` and 20 under `perfect`, which I confirmed by hand. With `issue_width` 2 and `in_flight` 4, `perfect` lost to `last` on 23 of the 5,000 programs, at worst by 395 cycles to 343, and the tests' overlap model agrees on all 23. Shorter latencies, wider widths and more blocks in flight can each cost cycles too.
2. **Two small things in the assembler.** A bare `@`, or a target of `.left`, is refused on the right line but with an empty word in the message. And `halt @0` is accepted, while `halt @1` is refused, since a block can't tell `@0` from no number.
