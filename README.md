# blockproc

A Stet package that checks and runs programs for an invented block-at-a-time processor. A block of up to 64 instructions succeeds or fails as one step. Its instructions pass values straight to each other, and untaken conditions send empty tokens, so a few bit masks can tell when it's complete. A run gives you the results, the cycles and the wasted instructions.

[ISA.md](ISA.md) has the instructions, the timing, and the binary and text formats.

## Using it
Add the package to your project with `stet add PATH_TO_THIS_FOLDER lab/blockproc`. Then:

```stet
import lab/blockproc { Machine, Program, Timing }

// Makes r1 positive. If it already is, r1 gets an empty token and keeps its value.
const source = """
  block absolute writes r1
              read r1      -> negative.left negate.right
    negative: lt #0        -> negate.predicate
              constant #0  -> negate.left
    negate:   sub if_true  -> r1
              halt
  """

fn main() {
  image = blockproc.encode(blockproc.assemble(source))
  program = Program.load(image)

  var machine = Machine { memory: List.filled(4096, u8(0)) }
  machine.registers[1] = -42
  report = program.run(edit machine, max_blocks: 1000, timing: Timing { issue_width: 2 })

  // This prints "halted: r1 = 42, 5 cycles, 0 wasted".
  Console.print("{report.stop}: r1 = {machine.registers[1]}, {report.cycles} cycles, {report.wasted} wasted")
}
```

| Call | What it does |
|-|-|
| `assemble(text)` | Makes `Block`s from text, or fails with a `SyntaxError`. |
| `encode(blocks)`, `decode(image)` | Write and read the binary format. `decode` may fail with `Damaged`. |
| `Program.new(blocks)` | Checks the blocks, or fails with `Invalid`, which names the block and its flaw. |
| `Program.load(image)` | Decodes and checks. |
| `program.run(edit machine, max_blocks, timing)` | Runs from `machine.next_block`, and returns a `Report`. The timing is optional. |

Always look at `report.stop`, which is `halted`, `block_limit`, `bad_start`, `faulted(…)` or `stuck(…)`. The machine is left as the last committed block left it, so another `run` carries on, and a `max_blocks` of 1 takes a single step. The report also counts `committed` blocks, `cycles`, and `fetched`, `executed` and `wasted` instructions.

A compiler can skip the text, and build `Block` and `Instruction` values. Putting 65 instructions in a `Block` panics, so use `Instructions.of(list)` to test whether they fit.

demo/main.stet compares a branching loop with a predicated one, and shows a fault. bench/main.stet times the package.

    stet build demo/main.stet -o tmp/demo && tmp/demo
    stet build bench/main.stet -o tmp/bench && tmp/bench

On one core, the benchmark simulated about 60 to 180 million instructions a second, and loaded 50,000 full blocks in 0.4 s and 440 MB.

## What's proved
- A block commits only when the readiness masks show a token for every store, every exit and everything that sends to a register, and show that exactly one exit fired. That the masks follow the tokens is only tested.
- A faulting or stuck block leaves the registers, the memory and the next block as they were.
- A block changes no register that it doesn't declare, and a commit skips each register whose sender is marked empty. Matching registers to their senders is only tested.
- Of the stores that a block has queued, a load sees just those with lower numbers, byte for byte, and a commit makes them all in numbered order and changes no other byte. That the right stores are queued, and that a load waits for them, is only tested.
- Every run ends, and commits at most `max_blocks` blocks.
- No bytes can crash or hang `decode`, and every instruction reads back as it was written.

## What's only tested
- Results, faults, cycles and waste match a slow, plain model, on random programs that stop in every way, and on images with flipped bits.
- The timing doesn't change the results, or why a run stops.
- The checker's refusals, the assembler, and the round trip of whole images.
- Checking and running never panic. The processor keeps some run-time checks on facts that the checker establishes.
