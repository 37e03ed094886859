// When a block commits, and what it changes, as the package's users see it.

import blockproc { Invalid, Machine, Report, Stop, Timing, Watch }
import ./setup { machine_with, program_of, run }

// None of these is 0, so that a store of 0 would show.
const memory: [u8; 8] = [1, 2, 3, 4, 5, 6, 7, 8]

const countdown = """
  block again writes r1
    read r1 -> less.left
    less: sub #1 -> r1 more.left
    more: gt #0 -> back.predicate done.predicate
    back: jump again if_true
    done: halt if_false
  """

test "a loop's results, cycles and waste, worked by hand" {
  var machine = machine_with(r1: 3, memory: memory)

  // Each pass takes a cycle to fetch, four to run and one to commit, and wastes one exit.
  expect run(countdown, edit machine, max_blocks: 3)
    == Report { stop: :halted, committed: 3, cycles: 18, fetched: 15, executed: 12, wasted: 3 }
  expect machine == machine_with(r1: 0, memory: memory, next_block: none)
}

test "fetching and committing take the time that they're given" {
  var machine = machine_with(r1: 1, memory: memory)
  timing = Timing { fetch_width: 2, commit: 10 }
  expect run(countdown, edit machine, timing, max_blocks: 1).cycles == 3 + 4 + 10
}

test "a run stops at its limit, and the next carries on" {
  program = program_of(countdown)
  var machine = machine_with(r1: 5, memory: memory)
  expect program.run(edit machine, each(0, -1)) == Report { stop: :block_limit }
  expect program.run(edit machine, 2) is Report { stop: :block_limit, committed: 2, .. }
  expect machine == machine_with(r1: 3, memory: memory)
  expect program.run(edit machine, Int.max_value()) is Report { stop: :halted, committed: 3, .. }
  expect program.run(edit machine, 9) == Report { stop: :halted }
}

test "a run can't start outside the program" {
  var machine = Machine { next_block: 1 }
  expect run(each(countdown, ""), edit machine, max_blocks: 1) == Report { stop: :bad_start }
}

test "a bad start is reported even if no block may run" {
  (next_block, stop): (Size, Stop) = each((1, :bad_start), (0, :block_limit))
  var machine = machine_with(next_block: next_block)
  watch = Watch { from: 0, until: 8 }
  expect run("block a | halt", edit machine, watch: watch, max_blocks: each(0, -1))
    == Report { stop }
  expect machine == machine_with(next_block: next_block)
}

test "a program with a flawed block is refused" {
  expect program_of("block a | halt | block b") fails Invalid { block: 1, flaw: :no_exit }
}

test "reads see the registers as they were when the block began" {
  var machine = machine_with(r1: 7, memory: memory)
  _ = run("block swap writes r1 r2 | read r1 -> r2 | read r2 -> r1 | halt", edit machine)
  expect machine.registers[1..3] == [0, 7]
}

test "an output that gets an empty token stays as it was" {
  program = program_of("""
    block a writes r1 stores 0
      read r0 -> nine.predicate save.left
      nine: constant #9 if_true -> r1 save.right
      save: store8 @0
      halt
    """)

  var machine = machine_with(r1: 7, memory: memory)
  expect program.run(edit machine, 1) is Report { stop: :halted, executed: 2, wasted: 2, .. }
  expect machine == machine_with(r1: 7, memory: memory, next_block: none)
}

test "a fault that no output depends on is only waste" {
  program = program_of("""
    block divide_if_safe writes r2
      constant #60 -> quotient.left
      read r1 -> quotient.right safe.predicate
      quotient: div -> safe.left
      safe: move if_true -> answer.left
      constant #-1 -> answer.right
      answer: merge -> r2
      halt
    """)

  var machine = machine_with(r1: 5, memory: memory)
  expect program.run(edit machine, 1) is Report { stop: :halted, executed: 7, wasted: 1, .. }
  expect machine.registers[2] == 12

  machine = machine_with(r1: 0, memory: memory)
  expect program.run(edit machine, 1) is Report { stop: :halted, executed: 6, wasted: 3, .. }
  expect machine.registers[2] == -1
}

test "two empty tokens share the credit for canceling only if they tie" {
  source = """
    block a writes r1 | read r2 -> x.predicate | read r2 -> y.predicate
    x: constant #1 if_true -> s.left | y: constant #2 if_true -> s.right | s: add -> r1 | halt
    """
  (issue_width, wasted) = each((4, 3), (1, 4))
  var machine = machine_with(r1: 9)
  expect run(source, edit machine, Timing { issue_width })
    == Report { stop: :halted, committed: 1, cycles: 5, fetched: 6, executed: 3, wasted }
  expect machine == machine_with(r1: 9, next_block: none)
}

// Runs a block that starts with the given lines. The block also writes a register and stores a
// byte, and neither may happen.
fn abort_of(trouble: Str) -> Stop {
  program = program_of("""
    block a writes r1 r2 stores 0
      {trouble}
      constant #0 -> save.left save.right
      save: store8 @0
      constant #9 -> r1
    """)

  var machine = machine_with(r1: 7, memory: memory)
  report = program.run(edit machine, 1)
  expect machine == machine_with(r1: 7, memory: memory)
  expect report.committed == 0 and report.wasted == report.fetched
  report.stop
}

test "a faulting block changes nothing" {
  expect abort_of("read r1 -> d.left | d: div #0 -> r2 | halt") == :faulted(:division_by_zero(1))
  expect abort_of("read r1 -> l.left | l: load16 @1 -> r2 | halt") == :faulted(:bad_address(1, 7))
  expect abort_of("read r1 -> j.left r2 | j: jump") == :faulted(:bad_jump(1, 7))
  expect abort_of("read r1 -> r2 | halt | jump a") == :faulted(:several_exits(1, 2))
}

test "a second exit is caught however late it fires" {
  late = "halt | read r1 -> r2 d.left | d: div #1 -> h.predicate | h: halt if_true"
  expect abort_of(late) == :faulted(:several_exits(0, 3))
}

test "a stuck block changes nothing" {
  expect abort_of("read r1 -> r2 h.predicate | h: halt if_false") == :stuck(:no_exit_fired)
  expect abort_of("halt | m: move -> m.left r2") == :stuck(:unaccounted(1))
}

test "earlier blocks stay committed, and a failed one can be tried again" {
  program = program_of("""
    block first writes r2
      constant #60 -> r2
      jump second
    block second writes r2
      read r2 -> quotient.left
      read r1 -> quotient.right
      quotient: div -> r2
      halt
    """)

  var machine = machine_with(r1: 0, memory: memory)
  expect "{program.run(edit machine, 9).stop}" == "faulted: instruction 2 divided by zero"
  expect machine.next_block == 1 and machine.registers[2] == 60

  machine.registers[1] = 4
  expect program.run(edit machine, 9).stop == :halted
  expect machine.registers[2] == 15
}
