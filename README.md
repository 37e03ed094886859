# blockproc

This Stet package checks and runs programs for an invented processor. It's for compiler researchers who want a target where a whole stretch of code succeeds or fails as one step. A program is made of blocks of up to 64 instructions, which pass values straight to each other. You give it a program and a machine, and it gives you the results, the cycles and the wasted instructions.

[ISA.md](ISA.md) describes the instructions, the timing, and the text and binary formats.

## Running a program
Make a project, and add this package to it. Adding it can take a minute or two.

    stet new hello tool empty
    cd hello
    stet add PATH_TO_THIS_FOLDER lab/blockproc

Put this in src/main.stet, and run it with `stet run`.

```stet
import lab/blockproc { Machine, Program, Timing }

// Makes r1 positive. If it already is, r1 gets an empty token and keeps its value.
const source = """
  block absolute writes r1
              read r1      -> negative.left negate.right
    negative: lt #0        -> negate.predicate
              constant #0  -> negate.left
    negate:   sub if_true  -> r1
              halt
  """

fn main() {
  image = blockproc.encode(blockproc.assemble(source))
  program = Program.load(image)

  var machine = Machine { memory: List.filled(4096, u8(0)) }
  machine.registers[1] = -42
  report = program.run(edit machine, max_blocks: 1000, timing: Timing { issue_width: 2 })

  // This prints "halted: r1 = 42, 5 cycles, 0 wasted".
  Console.print("{report.stop}: r1 = {machine.registers[1]}, {report.cycles} cycles, {report.wasted} wasted")
}
```

`assemble` makes blocks from text, `encode` writes them as an image, and `decode` reads them back. `Program.load` decodes an image and checks its blocks. A compiler can skip the text and the image, and pass its own `Block` values to `Program.new`. Bad text fails with a `SyntaxError`, bad bytes with `Damaged`, and a block that may not run with `Invalid`. Each of those says where and why.

Always look at `report.stop`, which is `halted`, `block_limit`, `bad_start`, `faulted(…)`, `stuck(…)` or `watched(…)`. The machine is left as the last committed block left it, so another `run` carries on, and a `max_blocks` of 1 takes a single step. The report also counts `committed` blocks, `cycles`, and `fetched`, `executed` and `wasted` instructions.

Blocks run one at a time unless you let them overlap, as in `Timing { in_flight: 4, predictor: :last }`. The other predictors are `:perfect` and `:wait`. The report then counts `mispredicted` exits, and the instructions that were `discarded` behind them. Each `run` starts with nothing in flight and no history, so take your counts from one long run.

Your own code panics if it puts 65 instructions in a `Block`, or makes a `Timing` outside ISA.md's ranges. You can test a value first with `Instructions.of`, `PerCycle.of`, `Latency.of` or `InFlight.of`.

## Comparing timings
**A better timing can cost cycles, so `perfect` isn't a lower bound.** It never guesses wrong, but `wait` or `last` may still finish sooner, and so may a longer latency. That's because the lowest ready slots go first, whatever the block is waiting for. A timing that makes one instruction ready earlier can let it take the turn of another that matters more.

With `issue_width` 1 and `in_flight` 2, this program takes 19 cycles under `wait`, and 20 under `perfect` and under `last`:

    block a writes r1
         read r1      -> m.left
      m: mul #1       -> r1
         jump b
    block b writes r1 r2
         read r1      -> d.left
      m: mul #1       -> r2
      d: div #1       -> r1
         constant #1  -> m.left
         halt

Block `a`'s r1 arrives at cycle 5, and block `b` then starts its `read`. Under `wait`, `b` has only just been fetched, so its slow `div` goes next, at cycle 6. Under `perfect`, `b` was fetched early, and started its `constant` at cycle 4. So its `mul` is ready at cycle 6 too, and has the lower slot, which holds the `div` back until cycle 7.

## Finding the store that wrote a byte
Give a run a `Watch`, and it stops after the first block that commits a store to any address from `from` up to, but not including, `until`.

```stet
import lab/blockproc { Machine, Program, Watch }

// This should fill addresses 0 to 3, but its `le` takes it one too far.
const source = """
  block fill writes r1 stores 0
           read r1      -> put.left next.left
           constant #7  -> put.right
    put:   store8
    next:  add #1       -> r1 more.left
    more:  le #4        -> again.predicate done.predicate
    again: jump fill if_true
    done:  halt if_false
  """

fn main() {
  program = Program.new(blockproc.assemble(source))
  var machine = Machine { memory: List.filled(8, u8(0)) }
  report = program.run(edit machine, max_blocks: 1000, watch: Watch { from: 4, until: 8 })

  // This prints "watched: instruction 2 of block 0 wrote address 4", and then "it now holds 7".
  Console.print("{report.stop}")
  if report.stop is :watched(_block, _slot, address) {
    Console.print("it now holds {machine.memory[address]}")
  }
}
```

The block's stores are then in memory and its outputs in the registers, and another `run` carries on where its exit leads. If the block halted, as this one did, `machine.next_block` is none. A block that faults or gets stuck writes nothing, so it reports its failure and not `watched`. ISA.md has the exact rules.

## What's proved
These hold for every program, machine, timing and watch.

1. **A block succeeds or fails as a whole.** It commits only when every output that it declares has a value or an empty token, and exactly one exit has fired. A block that faults or gets stuck changes nothing.
2. **A run follows ISA.md's rules.** Its registers, memory, next block, number of commits and reason for stopping are the ones that those rules give. So loads and stores behave in their numbered order, and the timing never changes the results.
3. **A watch misses no write.** A watched byte can change only in a run's last block, and the run then names a store that wrote a watched byte. A watch that doesn't stop a run changes none of its results.
4. **Nothing in the package can panic or loop forever,** unless it runs out of memory.

There are some smaller promises too. `Program.new` and `Program.load` accept just the blocks that ISA.md allows. `decode` reads back whatever `encode` writes, and accepts no other bytes. A syntax error always quotes something from the line that it names. A run commits at most `max_blocks` blocks, and executes and wastes no more instructions than it fetched. Only `last` ever guesses wrong, and only when blocks overlap.

The proofs compare the processor with a second statement of ISA.md's rules, in src/soundness.stet, dataflow.stet, ending.stet and outcome.stet. That it says what ISA.md's words do is only tested. It also shares some code with the processor, so a slip there would be in both: the arithmetic, the limits, the opcodes' kinds and the order of a stored number's bytes.

A function of yours that calls the package can `claim never panics`. Stet doesn't yet accept a call of `run` in a file that says `must not panic`, so use `must only panic explicitly` there.

## What's only tested
- The exact counts of cycles, instructions and guesses are tested against cases worked by hand, and against two slow models on random programs. So is the rule that a watch which doesn't stop a run changes no count.
- The limits of `in_flight` blocks at once and `issue_width` instructions in a cycle are tested in the same way. The simulator's own records are proved to keep them, but not to have everything at the right cycle.
- Each arithmetic opcode's answers are tested against a model, on the numbers where a slip is likeliest.
- Tests check what the assembler makes of a text, which mistake or flaw a refusal names, and the words of each message. They also check an instruction's bytes and the default timing against ISA.md.

## Working on the package
`stet prove` checks the proofs, and `stet test` runs the tests. After you change a claim or this page, also run slow/importer.sh, which adds the package to a new project and runs the examples above.

The demo compares a branching loop with a predicated one, and the benchmark times the package.

    stet build demo/main.stet -o tmp/demo && tmp/demo
    stet build bench/main.stet -o tmp/bench && tmp/bench

On one core, the benchmark has simulated about 70 to 190 million instructions a second with one block in flight, and 25 to 50 million with eight. It loaded 50,000 full blocks in 0.4 s and 440 MB.
