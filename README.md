# blockproc

A Stet package that checks and runs programs for an invented block-at-a-time processor. A block of up to 64 instructions succeeds or fails as one step. Its instructions pass values straight to each other, and untaken conditions send empty tokens, so a few bit masks can tell when it's complete. Up to 8 blocks can overlap, with their exits guessed. A run gives you the results, the cycles and the wasted instructions.

[ISA.md](ISA.md) has the instructions, the timing, and the binary and text formats.

## Using it
Add the package to your project with `stet add PATH_TO_THIS_FOLDER lab/blockproc`. Then:

```stet
import lab/blockproc { Machine, Program, Timing }

// Makes r1 positive. If it already is, r1 gets an empty token and keeps its value.
const source = """
  block absolute writes r1
              read r1      -> negative.left negate.right
    negative: lt #0        -> negate.predicate
              constant #0  -> negate.left
    negate:   sub if_true  -> r1
              halt
  """

fn main() {
  image = blockproc.encode(blockproc.assemble(source))
  program = Program.load(image)

  var machine = Machine { memory: List.filled(4096, u8(0)) }
  machine.registers[1] = -42
  report = program.run(edit machine, max_blocks: 1000, timing: Timing { issue_width: 2 })

  // This prints "halted: r1 = 42, 5 cycles, 0 wasted".
  Console.print("{report.stop}: r1 = {machine.registers[1]}, {report.cycles} cycles, {report.wasted} wasted")
}
```

| Call | What it does |
|-|-|
| `assemble(text)` | Makes `Block`s from text, or fails with a `SyntaxError`. |
| `encode(blocks)`, `decode(image)` | Write and read the binary format. `decode` may fail with `Damaged`. |
| `Program.new(blocks)` | Checks the blocks, or fails with `Invalid`, which names the block and its flaw. |
| `Program.load(image)` | Decodes and checks. |
| `program.run(edit machine, max_blocks, timing, watch)` | Runs from `machine.next_block`, and returns a `Report`. The timing and the watch are optional. |

Always look at `report.stop`, which is `halted`, `block_limit`, `bad_start`, `faulted(…)`, `stuck(…)` or `watched(…)`. The machine is left as the last committed block left it, so another `run` carries on, and a `max_blocks` of 1 takes a single step. The report also counts `committed` blocks, `cycles`, and `fetched`, `executed` and `wasted` instructions.

Blocks run one at a time unless you ask for more, as in `Timing { in_flight: 4, predictor: :last }`. The other predictors are `:perfect` and `:wait`. The report then counts `mispredicted` exits, and the instructions that were `discarded` behind them. Each `run` starts with nothing in flight and no history, so take your counts from one long run, and not from single steps. `:perfect` isn't a lower bound on cycles, so read [Comparing timings](#comparing-timings) before you measure the others against it.

A compiler can skip the text, and build `Block` and `Instruction` values. Putting 65 instructions in a `Block` panics, so use `Instructions.of(list)` to test whether they fit. Making a `Timing` outside ISA.md's ranges panics too, so test a number from outside with `PerCycle.of(width)`, `Latency.of(cycles)` or `InFlight.of(blocks)`.

demo/main.stet compares a branching loop with a predicated one, alone and under each predictor, and shows a fault. bench/main.stet times the package. slow/importer.sh adds it to a new project and runs this page's examples, so run that after changing a claim.

    stet build demo/main.stet -o tmp/demo && tmp/demo
    stet build bench/main.stet -o tmp/bench && tmp/bench

On one core, the benchmark simulated about 70 to 190 million instructions a second with one block in flight, and 25 to 50 million with eight. It loaded 50,000 full blocks in 0.4 s and 440 MB.

## Comparing timings
**A better timing can cost cycles, so `perfect` isn't a lower bound.** It never guesses wrong, but `wait` or `last` may still finish sooner, and so may a longer latency. That's because the lowest ready slots go first, whatever the block is waiting for. A timing that makes one instruction ready earlier can let it take the turn of another that matters more.

With `issue_width` 1 and `in_flight` 2, this program takes 19 cycles under `wait`, and 20 under `perfect` and under `last`:

    block a writes r1
         read r1      -> m.left
      m: mul #1       -> r1
         jump b
    block b writes r1 r2
         read r1      -> d.left
      m: mul #1       -> r2
      d: div #1       -> r1
         constant #1  -> m.left
         halt

Block `a`'s r1 arrives at cycle 5, and block `b` then starts its `read`. Under `wait`, `b` has only just been fetched, so its slow `div` goes next, at cycle 6. Under `perfect`, `b` was fetched early, and started its `constant` at cycle 4. So its `mul` is ready at cycle 6 too, and has the lower slot, which holds the `div` back until cycle 7.

## Finding the store that wrote a byte
Give a run a `Watch`, and it stops after the first block that commits a store to any address from `from` up to, but not including, `until`.

```stet
import lab/blockproc { Machine, Program, Watch }

// This should fill addresses 0 to 3, but its `le` takes it one too far.
const source = """
  block fill writes r1 stores 0
           read r1      -> put.left next.left
           constant #7  -> put.right
    put:   store8
    next:  add #1       -> r1 more.left
    more:  le #4        -> again.predicate done.predicate
    again: jump fill if_true
    done:  halt if_false
  """

fn main() {
  program = Program.new(blockproc.assemble(source))
  var machine = Machine { memory: List.filled(8, u8(0)) }
  report = program.run(edit machine, max_blocks: 1000, watch: Watch { from: 4, until: 8 })

  // This prints "watched: instruction 2 of block 0 wrote address 4", and then "it now holds 7".
  Console.print("{report.stop}")
  if report.stop is :watched(_block, _slot, address) {
    Console.print("it now holds {machine.memory[address]}")
  }
}
```

The block's stores are then in memory and its outputs in the registers, and another `run` carries on where its exit leads. If the block halted, as this one did, `machine.next_block` is none. A block that faults or gets stuck writes nothing, so it reports its failure and not `watched`. ISA.md has the exact rules.

## What's proved
`Program.run` is proved to give the registers, the memory, the next block, the number of commits and the reason for stopping that ISA.md's rules do, for every program, machine, timing and watch. In particular:
- A block commits only when every register and store that its header declares has a value or an empty token, and exactly one exit has fired. A fault that reaches one of those or an exit stops it.
- A commit changes just the declared registers that were sent values, and the bytes of the stores that executed. The next block is the one that the fired exit names.
- However a run stops, the machine holds just what the blocks before that point committed. A faulting or stuck block changes nothing.
- A load issues only once every store with a lower number has sent its token, and sees the bytes of just those that executed. A commit makes the stores in numbered order.
- A block's results depend only on the registers and memory that it finds, and on nothing else that an earlier block left behind.
- The timing, with its overlap and its guesses, changes neither the results nor why a run stops. An output is reported as unaccounted only if it could never get a token, so waiting for an older block never makes a block stuck.
- A watched byte can change only in a run's last block, and the run then reports `watched`. That names the block's lowest-numbered store to a watched byte, and the lowest watched address that this store wrote.
- If no committed store has a watched byte, the results and the reason for stopping are just as they are without a watch. That the counts of cycles, instructions and guesses are too is only tested.
- `Program.new` accepts just the blocks that ISA.md allows, and those are the blocks that run. The same goes for `Program.load`, of the blocks that `decode` reads.
- `blockproc.decode` reads back any blocks that `blockproc.encode` writes. It accepts just the images that are whole blocks, one after another, and ignores none of their bits: `encode` writes what it read as the same bytes.
- Every `SyntaxError` from `blockproc.assemble` quotes all or part of a word on the line that it names, and never nothing.
- A run commits at most `max_blocks` blocks, and executes and wastes no more instructions than it fetched.
- `mispredicted` and `discarded` are 0 unless blocks overlap and the predictor is `last`. `mispredicted` is at most the number of blocks that ran, less the last. `discarded` is at most `wasted`, and at most `fetched` less `executed`.
- No more than `in_flight` blocks are in flight at once, and no more than `issue_width` instructions start in a cycle. With `in_flight` at 1, a block's fetch begins just as the last commit ends. These three are only partly proved: they hold provided that the simulator moves its clock on, and records every block and instruction at the right cycle, which is only tested.
- Nothing in the package can panic or loop forever, whatever text, bytes, blocks, machine, timing or watch it's given.

## Where the proofs stop
- The proofs compare the processor with a second statement of ISA.md's rules, which has no cycles. src/soundness.stet says which blocks may run, src/dataflow.stet which token each instruction sends, and src/ending.stet how a block ends and which store a watch names. src/outcome.stet joins blocks into a run. That these say what ISA.md's words do is for a reader to judge, and for the model below to test.
- Those rules share some code with the processor, so a slip there would be in both: the arithmetic in src/alu.stet, the limits and the opcodes' kinds in src/isa.stet, `max_blocks_per_run`, which stops any run after about a trillion blocks, and the order of a stored number's bytes, which is `byte_of` in src/store_queue.stet. Of the arithmetic, it's only proved that nothing but a division by zero faults.
- Running out of memory isn't covered, and nor is your own code, as when it puts 65 instructions in a `Block`.
- `stet add` proves the package again, which takes a minute or two. A function of yours that calls it can then `claim never panics`. But Stet doesn't yet accept a call of `run` in a file that says `must not panic`, so use `must only panic explicitly` there.

No rule rests on a check at run time. A build still has some guards, which are proved never to fail.

## What's only tested
- Each arithmetic opcode's answers, and the exact counts of cycles and of fetched, executed and wasted instructions. These match a slow, plain model, as the results do: on each opcode's edge cases, on random programs that stop in every way, and on images with flipped bits. The proofs would allow every one of those counts to be 0.
- With overlap, those counts and the two about guesses: when a block is fetched, what's guessed, what a read or a load waits for, and who gets the width. They match cases worked by hand, and a second model that moves all the blocks in flight a cycle at a time. With `in_flight` at 1, under each predictor, they match the first model, which has no overlap.
- With a watch, all those counts. They match both models, and a run with no watch that ends at the same block.
- Which flaw the checker names when it refuses a block, and the text of each message.
- What the assembler makes of a text, which texts it refuses, and which line, word and mistake it picks. Random programs are written out with awkward names, and read back.
- That an instruction's bytes, the opcodes' numbers and the default timing are the ones that ISA.md gives.
