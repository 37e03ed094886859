// Times the processor on small and full blocks, alone, overlapped and watched, and times loading a
// large image.

import blockproc { Machine, Program, Timing, Watch }

const small_block = """
  block again writes r1
    read r1 -> odd.left fork.left
    odd: bit_and #1 -> times.predicate half.predicate
    fork: move -> times.left half.left
    times: mul #3 if_true -> plus.left
    plus: add #1 -> next.left
    half: shr #1 if_false -> next.right
    next: merge -> r1
    jump again
  """

// Seven chains of arithmetic, which with the jump fill all 64 slots.
fn arithmetic_block() -> Text {
  var source = "block again writes r1 r2 r3 r4 r5 r6 r7\njump again\n"
  steps = ["add #7", "bit_xor #99", "mul #5", "sub #3", "shl #1", "bit_or #1", "sar #1", "add #1"]
  for chain in 1..=7 {
    source.add("read r{chain} -> c{chain}_0.left\n")
    for at, step in steps {
      target = if at == steps.size - 1 { "r{chain}" } else { "c{chain}_{at + 1}.left" }
      source.add("c{chain}_{at}: {step} -> {target}\n")
    }
  }

  source
}

// All 32 loads and stores, where each load overlaps the stores before it.
fn memory_block() -> Text {
  var header = "block again stores", body = "jump again\n"
  for pair in 0..16 {
    header.add(" {2 * pair + 1}")
    body.add("read r1 -> get{pair}.left put{pair}.left\n")
    body.add("get{pair}: load64 @{2 * pair} #{3 * pair} -> put{pair}.right\n")
    body.add("put{pair}: store64 @{2 * pair + 1} #{3 * pair + 5}\n")
  }

  "{header}\n{body}"
}

fn time_run(name: Str, source: Str, blocks: Int, timing: Timing, watch: Watch? = none) {
  program = Program.new(blockproc.assemble(source))
  var machine = Machine { memory: List.filled(1 << 24, u8(1)) }
  machine.registers[1] = 27
  start = Clock.monotonic()
  report = program.run(edit machine, blocks, timing, watch)
  seconds = (Clock.monotonic() - start).float_seconds()
  rate = F64(report.fetched) / seconds / 1e6
  Console.print(
    "{name}, {timing.in_flight} in flight: {rate.to_fixed(0)} million instructions a second, "
      + "{report.cycles} cycles, {report.stop}"
  )
}

// A debugger pays for setting up a run at every block.
fn time_steps(blocks: Int) {
  program = Program.new(blockproc.assemble(small_block))
  var machine = Machine {}, cycles = 0
  machine.registers[1] = 27
  start = Clock.monotonic()
  for _ in 0..blocks { cycles += program.run(edit machine, 1).cycles }
  Console.print("{blocks} single steps: {Clock.monotonic() - start}, {cycles} cycles")
}

fn time_load(blocks: Size) {
  image = blockproc.encode(blockproc.assemble(arithmetic_block())).repeat(blocks)
  start = Clock.monotonic()
  program = Program.load(image)
  elapsed = Clock.monotonic() - start
  var machine = Machine {}
  Console.print(
    "loading {image.size} bytes: {elapsed}, and then {program.run(edit machine, 1).stop}"
  )
}

fn main() {
  for in_flight in [1, 8] {
    timing = Timing { in_flight }
    time_run("small", small_block, 10_000_000, timing)
    time_run("arithmetic", arithmetic_block(), 2_000_000, timing)
    time_run("memory", memory_block(), 1_000_000, timing)
    time_run("watched memory", memory_block(), 1_000_000, timing, Watch { from: 0, until: 8 })
  }

  time_steps(2_000_000)
  time_load(50_000)
}
