# The processor

A machine has 32 registers of 64 bits, a memory of bytes whose size you choose, and the number of its next block. A program is a list of blocks, numbered from 0, and isn't in that memory.

A block has up to 64 instructions, and declares the registers that it writes and the stores that it makes. An instruction doesn't name its operands. It names up to two *targets* for its result: a declared register, or the left operand, right operand or predicate of an instruction in the same block. For more consumers, send the result through a `move`. An instruction's position is its *slot*.

## Instructions
| Opcode | Operands | Immediate | What it does |
|-|-|-|-|
| `constant` | | The value | Sends the value |
| `read` | | The register | Sends the register, as the blocks before this one left it |
| `move` | left | | Sends its operand |
| `merge` | left, right | | Waits for both, and sends the left token, or the right one if the left is empty |
| `add` `sub` `mul` | left, right | May replace right | These wrap |
| `div` `rem` | left, right | May replace right | Signed, rounding toward 0. A divisor of 0 faults, and the lowest number divided by -1 wraps |
| `bit_and` `bit_or` `bit_xor` | left, right | May replace right | Bit by bit |
| `shl` `shr` `sar` | left, right | May replace right | Shift by the right operand's low 6 bits. `sar` keeps the sign |
| `eq` `ne` `lt` `le` `gt` `ge` `ltu` | left, right | May replace right | Send 1 or 0. Only `ltu` is unsigned |
| `load8` `load16` `load32` `load64` | left | An optional offset | Sends the bytes at left + offset, extended with zeros |
| `store8` `store16` `store32` `store64` | left, right | An optional offset | Stores the right operand's low bytes at left + offset |
| `jump` | left | May replace left | An exit, to the block with that number |
| `halt` | | | An exit that ends the program |

An immediate has 32 bits and a sign. Memory is little-endian and needs no alignment, and an access faults if any of its bytes is outside. Stores and exits have no targets.

## Tokens
Each instruction sends one token: a value, an empty token or a fault.

Any instruction may have a condition, `if_true` or `if_false`, and then takes a predicate, in which every value but 0 is true. An instruction is *canceled* as soon as its predicate goes against it or any input is empty, except that a `merge` accepts empty operands. A canceled instruction doesn't execute, and sends an empty token. So its register keeps its value, its store isn't made, or its exit doesn't fire.

Otherwise an instruction executes once it has all its inputs. If one of them is a fault, it does nothing but pass that on, though a `merge` ignores its right token unless its left is empty. A fault only matters if it reaches a register output, a store or an exit.

## Loads and stores
Each has its own number, from 0 to 31, and they behave as if they ran in that order. A load waits until every store with a lower number has executed or been canceled, and sees their bytes. A store that sends a fault has no bytes. Memory itself changes only when the block commits.

## How a block ends
A block waits for a token for every declared register, every store and every exit, and for nothing else. Then the first row that fits decides.

| When | The block |
|-|-|
| One of those can never get its token | is stuck: `unaccounted` |
| One of those tokens is a fault | faults: `division_by_zero` or `bad_address`, for the lowest slot at which such a fault began |
| No exit fired | is stuck: `no_exit_fired` |
| More than one exit fired | faults: `several_exits` |
| The exit jumps to a block that doesn't exist | faults: `bad_jump` |
| Otherwise | commits its registers, its stores and its next block |

A block that doesn't commit changes nothing, and ends the run.

## What the checker refuses
- An input or a declared register that has no sender, or has two.
- A target that isn't an input of the block or a declared register.
- Two loads or stores with one number, an undeclared store, or a declared one that's missing.
- A missing immediate, or an immediate, number or target that its opcode can't use.
- A read of a register, or a direct jump to a block, that doesn't exist.
- A block with no exit.

## Cycles and waste
Each block is fetched, run and committed, as a `Timing` says. None of this changes what a program computes.

| Field | Default | Meaning |
|-|-|-|
| `fetch_width` | 16 | Instructions fetched in a cycle. The whole block is fetched before any runs |
| `issue_width` | 4 | Instructions that start in a cycle. The lowest ready slots go first |
| `multiply`, `divide`, `load` | 3, 12, 2 | Cycles until the result can be used. Any number may be under way at once |
| `commit` | 1 | Cycles to commit, which a failed block doesn't pay |
| `in_flight` | 1 | Blocks that may be in flight at once. At 1, they don't overlap |
| `predictor` | `last` | What's fetched before an exit is known: `last`, `perfect` or `wait` |

A width is from 1 to 64, a latency from 1 to 65,535, `commit` from 0 to 65,535, and `in_flight` from 1 to 8.

Every other instruction takes one cycle, and so does one that sends a fault. Canceling takes a cycle too, but none of the issue width. A block starts nothing more once all its outputs and exits have tokens. A stuck block is charged up to the last cycle in which anything moved.

An instruction is *useful* if it executed, its block committed, and its token decided an output, either directly or through other instructions. That includes a comparison that canceled a store. Every other fetched instruction is *wasted*. Where two tokens could cancel an instruction, the first to arrive gets the credit, or both if they tie, so waste can vary with the timing.

A better timing can cost cycles, so `perfect` isn't a lower bound. Since the lowest ready slots go first, an instruction that's ready earlier may take the turn of one that the block needs sooner. [README.md](README.md#comparing-timings) works through a program that takes 19 cycles under `wait` and 20 under `perfect`.

## Overlapping blocks
Each run starts at cycle 0, with nothing in flight and no history. Whatever arrives or comes free at a cycle can be used in that cycle.

**Fetching.** Blocks are fetched one at a time, each taking whole cycles. A block is *in flight* from the start of its fetch until its commit ends or it's discarded. The next fetch begins once the last has ended and fewer than `in_flight` blocks are in flight.

**Guessing.** A block's exit is *known* once tokens have arrived for all its exits. If a fetch could begin before the youngest block's exit is known, the predictor decides.

| Predictor | What it does |
|-|-|
| `wait` | Waits until the exit is known |
| `perfect` | Fetches the right block |
| `last` | Guesses the block that really followed this one on its previous turn in this run, committed yet or not. With no such turn, it guesses this block's number plus 1. A guess of a block that doesn't exist fetches nothing, and is wrong |

**Wrong guesses.** A wrong guess adds 1 to `mispredicted`. Fetching and guessing go on behind it, with the history that the wrong guess used, and add no more to `mispredicted`. Those blocks execute nothing and teach nothing. So a wrong path that returns to the mispredicted block repeats the guess. It doesn't end at a block that can only halt, or at `max_blocks`, so a run may fetch more blocks than that. When the exit is known, each block on the wrong path whose fetch began in an earlier cycle is discarded, even if it's partly fetched, and the right block's fetch begins at once. All their instructions count in `discarded`, `fetched` and `wasted`.

**Executing.** Blocks share the issue width: the oldest block first, and then the lowest slot. A `read` waits for that register's token from the nearest older block in flight that declares it. If that's empty, it also waits for the next nearest, and so on. A load also waits for a token from every store of every older block, whatever its address. Neither wait delays canceling, or makes a block stuck.

**Committing.** Blocks commit in order. A commit begins when its block is complete and the previous commit has ended. `cycles` is the end of the last commit, or where a failed block ends, if that's later.

**Stopping.** Nothing is guessed, fetched or counted behind the block that ends the run by halting, failing, writing a watched byte or reaching `max_blocks`.

## Watching memory
A run may have a *watch*: the addresses from `from` up to, but not including, `until`. Any two numbers are allowed. If `until` isn't above `from`, nothing is watched, and nor are addresses outside memory.

When a block commits a store that has a watched byte, that block is the run's last, and the reason is `watched`, even if the block also halts or reaches `max_blocks`. The block commits whole, so the next block is where its exit leads. `watched` gives the block's number, the store's slot, and the lowest watched address that this store wrote. If several of the block's stores qualify, it names the one with the lowest number, whatever their slots.

Storing the value that's already there counts, and so does a store that a later one overwrites. Loads, canceled stores and discarded blocks don't. Nor do the stores of a block that faults or gets stuck, since it writes nothing, so the run reports that failure. Watching costs no cycles.

## The binary format
An image is its blocks, one after another. Numbers are little-endian. A block has a header of 12 bytes, and then 8 bytes for each instruction. There's no checksum.

Two images that are joined make one, and every jump then counts from the first block of the whole. So the second image's jumps no longer lead to the blocks that they did.

| Header's bytes | Contents |
|-|-|
| 0 to 2 | `B`, `K` and the version, 1 |
| 3 | The number of instructions |
| 4 to 7 | Bit n declares register n |
| 8 to 11 | Bit n declares store n |

| Instruction's bytes | Contents |
|-|-|
| 0 | The opcode, counting through the table above from `constant` as 0 to `halt` as 31 |
| 1 | `ccinnnnn`. `cc` is 0 for no condition, 1 for `if_true` or 2 for `if_false`. `i` says that there's an immediate, and `nnnnn` is a load's or a store's number |
| 2 and 3 | A target in each: `00000000` for none, `001rrrrr` for a register, or for slot s, `01ssssss` for its predicate, `10ssssss` for its left and `11ssssss` for its right |
| 4 to 7 | The immediate, or 0 if there's none |

## The text form
    block NAME writes r1 r2 stores 0 3
      LABEL: OPCODE if_true @3 #-8 -> r1 OTHER.left   ; A comment

A line ends with LF or CR LF. Spaces or tabs separate the words, and all are optional except `block NAME` and the opcode. `@3` is a load's or a store's number, and `#-8` is an immediate, in decimal. On any instruction, `@0` means the same as no number. A `read` may name its register, as in `read r1`, and a `jump` its block, as in `jump NAME`. A target is a register, or a label in the same block followed by `.left`, `.right` or `.predicate`.

A name or a label is any word without a `;`, except that a block's name can't be `if_true`, `if_false` or `->`, or begin with `#` or `@`, since those mean something else after `jump`. So a label may contain `:` or `.`, but a lone `:` before an instruction is refused. Declaring a register or a store twice is the same as declaring it once.

A syntax error gives a line's number, and quotes the word or the part of a word that's at fault. If that part is empty, as in `@` or `.left`, it quotes the whole word.
