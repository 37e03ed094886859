// Blocks that overlap, worked by hand.

import blockproc { Predictor, Report, Timing }
import ./setup { machine_with, run }

const countdown = """
  block a writes r1 | read r1 -> n.left | n: sub #1 -> r1 c.left
  c: ne #0 -> j.predicate h.predicate | j: jump a if_true | h: halt if_false
  """

fn count_down(timing: Timing) -> Report {
  var machine = machine_with(r1: 4)
  report = run(countdown, edit machine, timing)
  expect report.stop == :halted and machine.registers[1] == 0
  report
}

test "a block that's alone in flight needs no guess" {
  expect count_down(Timing { predictor: each(Predictor.all) })
    == Report { stop: :halted, committed: 4, cycles: 24, fetched: 20, executed: 16, wasted: 4 }
}

test "each predictor on a steady loop" {
  alone = count_down(Timing {})
  expect count_down(Timing { in_flight: 4, predictor: :wait }) == Report { ..alone, cycles: 21 }
  expect count_down(Timing { in_flight: 4, predictor: :perfect }) == Report { ..alone, cycles: 12 }
  expect count_down(Timing { in_flight: 4, predictor: :last })
    == Report { ..alone, cycles: 15, mispredicted: 1 }
}

test "fewer blocks in flight, or less width to share, slow the loop" {
  expect count_down(Timing { in_flight: 2, predictor: :perfect }).cycles == 14
  expect count_down(Timing { in_flight: 4, issue_width: 1, predictor: :perfect }).cycles == 18
}

test "a run that carries on has no history" {
  var machine = machine_with(r1: 4)
  first = run(countdown, edit machine, Timing { in_flight: 4 }, max_blocks: 2)
  expect machine.registers[1] == 2
  expect first == Report {
    stop: :block_limit,
    committed: 2,
    cycles: 11,
    fetched: 10,
    executed: 8,
    wasted: 2,
    mispredicted: 1,
  }

  second = run(countdown, edit machine, Timing { in_flight: 4 }, max_blocks: 2)
  expect machine.registers[1] == 0 and second == Report { ..first, stop: :halted }
}

const slow_jump = """
  block a | constant #3 -> d.left | d: div #1 -> j.left | j: jump
  block b writes r1 stores 0 | constant #7 -> r1 s.right | constant #0 -> s.left | s: store8 | jump c
  block c writes r2 | constant #99 -> l.left | l: load8 -> r2 | halt
  block d | halt
  """

fn jump_slowly(timing: Timing, max_blocks: Int = 1000) -> Report {
  var machine = machine_with(memory: [0])
  report = run(slow_jump, edit machine, timing, max_blocks: max_blocks)
  expect machine == machine_with(memory: [0], next_block: none)
  report
}

// That program runs blocks a and d, and guesses wrong once if they overlap.
const one_wrong_guess = Report { stop: :halted, committed: 2, executed: 4, mispredicted: 1 }

test "a wrong path is fetched as far as there's room, and changes nothing" {
  expect jump_slowly(Timing { in_flight: 1 })
    == Report { stop: :halted, committed: 2, cycles: 19, fetched: 4, executed: 4 }
  expect jump_slowly(Timing { in_flight: 2 })
    == Report { ..one_wrong_guess, cycles: 18, fetched: 8, wasted: 4, discarded: 4 }
  expect jump_slowly(Timing { in_flight: 3 })
    == Report { ..one_wrong_guess, cycles: 18, fetched: 11, wasted: 7, discarded: 7 }
  expect jump_slowly(Timing { in_flight: 8 })
    == Report { ..one_wrong_guess, cycles: 18, fetched: 12, wasted: 8, discarded: 8 }
}

test "a wrong path doesn't count toward max_blocks" {
  expect jump_slowly(Timing { in_flight: 8 }, max_blocks: 2)
    == Report { ..one_wrong_guess, cycles: 18, fetched: 12, wasted: 8, discarded: 8 }
}

test "a block is discarded whole if its fetch began before the exit was known" {
  // Block c's fetch could begin at cycle 7. The exit is known at 7, and then at 8.
  expect jump_slowly(Timing { in_flight: 8, fetch_width: 1, divide: 2 })
    == Report { ..one_wrong_guess, cycles: 10, fetched: 8, wasted: 4, discarded: 4 }
  expect jump_slowly(Timing { in_flight: 8, fetch_width: 1, divide: 3 })
    == Report { ..one_wrong_guess, cycles: 11, fetched: 11, wasted: 7, discarded: 7 }
}

test "a wrong path that comes back to the same block makes the same guess" {
  // Block b is discarded behind the first turn, and three more turns behind the second.
  source = countdown.replace("halt if_false", "jump b if_false") + "| block b | halt"
  var machine = machine_with(r1: 2)
  expect run(source, edit machine, Timing { in_flight: 4 }) == Report {
    stop: :halted,
    committed: 3,
    cycles: 13,
    fetched: 27,
    executed: 9,
    wasted: 18,
    mispredicted: 2,
    discarded: 16,
  }
}

const maybe_overwritten = """
  block a writes r1 | constant #84 -> d.left | d: div #2 -> r1 | jump b
  block b writes r1 | read r2 -> k.predicate | k: constant #5 if_true -> r1 | jump c
  block c writes r3 | read r1 -> m.left | m: mul #2 -> r3 | halt
  """

test "a read behind an empty token waits for the block before that" {
  var machine = machine_with()
  report = run(maybe_overwritten, edit machine, Timing { in_flight: 4 })
  expect machine.registers[1..4] == [42, 0, 84]
  expect report
    == Report { stop: :halted, committed: 3, cycles: 19, fetched: 9, executed: 8, wasted: 1 }
}

test "a read behind a value waits for nothing older" {
  var machine = machine_with(r2: 1)
  report = run(maybe_overwritten, edit machine, Timing { in_flight: 4 })
  expect machine.registers[1..4] == [5, 1, 10]
  expect report == Report { stop: :halted, committed: 3, cycles: 17, fetched: 9, executed: 9 }
}

test "reads of the lowest and the highest register wait as any other does" {
  (register, r1, cycles) = each((0, 12, 17), (31, 84, 19))
  source = """
    block a writes r0 r31 | constant #84 -> d.left | d: div #2 -> r0 r31 | jump b
    block b writes r0 r31 | read r2 -> k.predicate | k: constant #5 if_true -> r31
    constant #6 -> r0 | jump c
    block c writes r1 | read r{register} -> m.left | m: mul #2 -> r1 | halt
    """
  var machine = machine_with()
  expect run(source, edit machine, Timing { in_flight: 4 })
    == Report { stop: :halted, committed: 3, cycles, fetched: 10, executed: 9, wasted: 1 }
  expect machine.registers[..2] == [6, r1] and machine.registers[31] == 42
}

const slow_store = """
  block a stores 0 | constant #84 -> d.left | d: div #2 -> s.right | read r1 -> s.left
  s: store8 | jump b
  block b writes r2 | constant #0 -> l.left | l: load8 -> r2 | halt
  """

test "a load waits for an older block's store, whatever its address" {
  (address, memory): (Int, [u8; 2]) = each((0, [42, 0]), (1, [0, 42]))
  var machine = machine_with(r1: address, memory: [0, 0])
  report = run(slow_store, edit machine, Timing { in_flight: 2 })
  expect machine.memory == memory and machine.registers[2] == memory[0]
  expect report == Report { stop: :halted, committed: 2, cycles: 18, fetched: 8, executed: 8 }
}

test "nothing is counted behind a block that faults" {
  var machine = machine_with(r1: 2, memory: [0, 0])
  report = run(slow_store, edit machine, Timing { in_flight: 2 })
  expect machine == machine_with(r1: 2, memory: [0, 0])
  expect report == Report {
    stop: :faulted(:bad_address(3, 2)),
    committed: 0,
    cycles: 15,
    fetched: 5,
    executed: 5,
    wasted: 5,
  }
}

// This block's r1 arrives at cycle 14, and its commit ends at 15.
const slow_write = "block a writes r1 | constant #84 -> d.left | d: div #2 -> r1 | jump b |"

test "an older block still commits when a younger one faults first" {
  source = slow_write + "block b writes r2 | constant #1 -> d.left | d: div #0 -> r2 | halt"
  var machine = machine_with()
  report = run(source, edit machine, Timing { in_flight: 2 })
  expect machine == machine_with(r1: 42, next_block: 1)
  expect report == Report {
    stop: :faulted(:division_by_zero(1)),
    committed: 1,
    cycles: 15,
    fetched: 6,
    executed: 6,
    wasted: 3,
  }
}

test "a read that's waiting for an older block is canceled without delay" {
  source = slow_write + """
    block b writes r2 | constant #0 -> r.predicate | r: read r1 if_true -> m.left
    m: move -> n.left | n: move -> r2 | halt
    """
  var machine = machine_with()
  expect run(source, edit machine, Timing { in_flight: 2 })
    == Report { stop: :halted, committed: 2, cycles: 16, fetched: 8, executed: 5, wasted: 3 }
}

test "a complete block doesn't start a read that was waiting" {
  var machine = machine_with()
  report = run(slow_write + "block b | read r1 | halt", edit machine, Timing { in_flight: 2 })
  expect report
    == Report { stop: :halted, committed: 2, cycles: 16, fetched: 5, executed: 4, wasted: 1 }
}

test "a block isn't stuck until what it waits for in older blocks has come" {
  source = slow_write + """
    block b writes r2 | read r1 -> m.left | m: mul #2 -> c.left | c: add -> c.right r2 | halt
    """
  var machine = machine_with()
  report = run(source, edit machine, Timing { in_flight: 2 })
  expect report == Report {
    stop: :stuck(:unaccounted(2)),
    committed: 1,
    cycles: 18,
    fetched: 7,
    executed: 6,
    wasted: 4,
  }
}

test "nothing is guessed if the exit is known in the cycle that a fetch could begin" {
  // Block b's exit is known at cycle 3, just as block a's commit ends.
  source = "block a | jump b | block b | jump d | block c | halt | block d | halt"
  var one = machine_with(), other = machine_with()
  expect run(source, edit one, Timing { in_flight: 2 })
    == Report { stop: :halted, committed: 3, cycles: 6, fetched: 3, executed: 3 }
  expect run(source, edit other, Timing { in_flight: 3 }) == Report {
    stop: :halted,
    committed: 3,
    cycles: 6,
    fetched: 4,
    executed: 3,
    wasted: 1,
    mispredicted: 1,
    discarded: 1,
  }
}

test "a turn that needed no guess still goes into the history" {
  var machine = machine_with()
  report =
    run(slow_write + "block b | jump b", edit machine, Timing { in_flight: 2 }, max_blocks: 4)
  expect report == Report { stop: :block_limit, committed: 4, cycles: 19, fetched: 6, executed: 6 }
}

test "commits may take no time" {
  source = "block a | jump b | block b | jump c | block c | halt"
  (in_flight, cycles) = each((1, 6), (2, 4), (4, 4))
  var machine = machine_with()
  expect run(source, edit machine, Timing { commit: 0, in_flight })
    == Report { stop: :halted, committed: 3, cycles, fetched: 3, executed: 3 }
}

// README.md works through this under "Comparing timings".
test "`perfect` can take more cycles than `wait`" {
  source = """
    block a writes r1 | read r1 -> m.left | m: mul #1 -> r1 | jump b
    block b writes r1 r2 | read r1 -> d.left | m: mul #1 -> r2 | d: div #1 -> r1
    constant #1 -> m.left | halt
    """
  (predictor, cycles): (Predictor, Int) = each((:wait, 19), (:perfect, 20), (:last, 20))
  var machine = machine_with()
  report = run(source, edit machine, Timing { issue_width: 1, in_flight: 2, predictor })
  expect report.stop == :halted and machine.registers[1..3] == [0, 1] and report.cycles == cycles
}
