// Blocks that overlap, worked by hand.

import blockproc { Predictor, Report, Timing }
import ./setup { machine_with, run }

pub fn counts(report: Report) -> List<Int> {
  [
    report.committed,
    report.cycles,
    report.fetched,
    report.executed,
    report.wasted,
    report.mispredicted,
    report.discarded,
  ]
}

const countdown = """
  block a writes r1 | read r1 -> n.left | n: sub #1 -> r1 c.left
  c: ne #0 -> j.predicate h.predicate | j: jump a if_true | h: halt if_false
  """

fn count_down(timing: Timing) -> Report {
  var machine = machine_with(r1: 4)
  report = run(countdown, edit machine, timing)
  expect report.stop == :halted and machine.registers[1] == 0
  report
}

test "a block that's alone in flight needs no guess" {
  expect counts(count_down(Timing { predictor: each(Predictor.all) })) == [4, 24, 20, 16, 4, 0, 0]
}

test "each predictor on a steady loop" {
  expect counts(count_down(Timing { in_flight: 4, predictor: :wait })) == [4, 21, 20, 16, 4, 0, 0]
  expect counts(count_down(Timing { in_flight: 4, predictor: :perfect }))
    == [4, 12, 20, 16, 4, 0, 0]
  expect counts(count_down(Timing { in_flight: 4, predictor: :last })) == [4, 15, 20, 16, 4, 1, 0]
}

test "fewer blocks in flight, or less width to share, slow the loop" {
  expect count_down(Timing { in_flight: 2, predictor: :perfect }).cycles == 14
  expect count_down(Timing { in_flight: 4, issue_width: 1, predictor: :perfect }).cycles == 18
}

test "a run that carries on has no history" {
  var machine = machine_with(r1: 4)
  first = run(countdown, edit machine, Timing { in_flight: 4 }, max_blocks: 2)
  expect first.stop == :block_limit and machine.registers[1] == 2
  expect counts(first) == [2, 11, 10, 8, 2, 1, 0]

  second = run(countdown, edit machine, Timing { in_flight: 4 }, max_blocks: 2)
  expect second.stop == :halted and machine.registers[1] == 0 and counts(second) == counts(first)
}

const slow_jump = """
  block a | constant #3 -> d.left | d: div #1 -> j.left | j: jump
  block b writes r1 stores 0 | constant #7 -> r1 s.right | constant #0 -> s.left | s: store8 | jump c
  block c writes r2 | constant #99 -> l.left | l: load8 -> r2 | halt
  block d | halt
  """

fn jump_slowly(timing: Timing, max_blocks: Int = 1000) -> List<Int> {
  var machine = machine_with(memory: [0])
  report = run(slow_jump, edit machine, timing, max_blocks: max_blocks)
  expect report.stop == :halted and machine == machine_with(memory: [0], next_block: none)
  counts(report)
}

test "a wrong path is fetched as far as there's room, and changes nothing" {
  expect jump_slowly(Timing { in_flight: 1 }) == [2, 19, 4, 4, 0, 0, 0]
  expect jump_slowly(Timing { in_flight: 2 }) == [2, 18, 8, 4, 4, 1, 4]
  expect jump_slowly(Timing { in_flight: 3 }) == [2, 18, 11, 4, 7, 1, 7]
  expect jump_slowly(Timing { in_flight: 8 }) == [2, 18, 12, 4, 8, 1, 8]
}

test "a wrong path doesn't count toward max_blocks" {
  expect jump_slowly(Timing { in_flight: 8 }, max_blocks: 2) == [2, 18, 12, 4, 8, 1, 8]
}

test "a block is discarded whole if its fetch began before the exit was known" {
  // Block c's fetch could begin at cycle 7. The exit is known at 7, and then at 8.
  expect jump_slowly(Timing { in_flight: 8, fetch_width: 1, divide: 2 }) == [2, 10, 8, 4, 4, 1, 4]
  expect jump_slowly(Timing { in_flight: 8, fetch_width: 1, divide: 3 }) == [2, 11, 11, 4, 7, 1, 7]
}

test "a wrong path that comes back to the same block makes the same guess" {
  // Block b is discarded behind the first turn, and three more turns behind the second.
  source = countdown.replace("halt if_false", "jump b if_false") + "| block b | halt"
  var machine = machine_with(r1: 2)
  expect counts(run(source, edit machine, Timing { in_flight: 4 })) == [3, 13, 27, 9, 18, 2, 16]
}

const maybe_overwritten = """
  block a writes r1 | constant #84 -> d.left | d: div #2 -> r1 | jump b
  block b writes r1 | read r2 -> k.predicate | k: constant #5 if_true -> r1 | jump c
  block c writes r3 | read r1 -> m.left | m: mul #2 -> r3 | halt
  """

test "a read behind an empty token waits for the block before that" {
  var machine = machine_with()
  report = run(maybe_overwritten, edit machine, Timing { in_flight: 4 })
  expect report.stop == :halted and machine.registers[1..4] == [42, 0, 84]
  expect counts(report) == [3, 19, 9, 8, 1, 0, 0]
}

test "a read behind a value waits for nothing older" {
  var machine = machine_with(r2: 1)
  report = run(maybe_overwritten, edit machine, Timing { in_flight: 4 })
  expect report.stop == :halted and machine.registers[1..4] == [5, 1, 10]
  expect counts(report) == [3, 17, 9, 9, 0, 0, 0]
}

const slow_store = """
  block a stores 0 | constant #84 -> d.left | d: div #2 -> s.right | read r1 -> s.left
  s: store8 | jump b
  block b writes r2 | constant #0 -> l.left | l: load8 -> r2 | halt
  """

test "a load waits for an older block's store, whatever its address" {
  (address, memory): (Int, [u8; 2]) = each((0, [42, 0]), (1, [0, 42]))
  var machine = machine_with(r1: address, memory: [0, 0])
  report = run(slow_store, edit machine, Timing { in_flight: 2 })
  expect report.stop == :halted and machine.memory == memory and machine.registers[2] == memory[0]
  expect counts(report) == [2, 18, 8, 8, 0, 0, 0]
}

test "nothing is counted behind a block that faults" {
  var machine = machine_with(r1: 2, memory: [0, 0])
  report = run(slow_store, edit machine, Timing { in_flight: 2 })
  expect report.stop == :faulted(:bad_address(3, 2))
    and machine == machine_with(r1: 2, memory: [0, 0])
  expect counts(report) == [0, 15, 5, 5, 5, 0, 0]
}

// This block's r1 arrives at cycle 14, and its commit ends at 15.
const slow_write = "block a writes r1 | constant #84 -> d.left | d: div #2 -> r1 | jump b |"

test "an older block still commits when a younger one faults first" {
  source = slow_write + "block b writes r2 | constant #1 -> d.left | d: div #0 -> r2 | halt"
  var machine = machine_with()
  report = run(source, edit machine, Timing { in_flight: 2 })
  expect report.stop == :faulted(:division_by_zero(1))
  expect machine == machine_with(r1: 42, next_block: 1)
  expect counts(report) == [1, 15, 6, 6, 3, 0, 0]
}

test "a read that's waiting for an older block is canceled without delay" {
  source = slow_write + """
    block b writes r2 | constant #0 -> r.predicate | r: read r1 if_true -> m.left
    m: move -> n.left | n: move -> r2 | halt
    """
  var machine = machine_with()
  expect counts(run(source, edit machine, Timing { in_flight: 2 })) == [2, 16, 8, 5, 3, 0, 0]
}

test "a complete block doesn't start a read that was waiting" {
  var machine = machine_with()
  report = run(slow_write + "block b | read r1 | halt", edit machine, Timing { in_flight: 2 })
  expect counts(report) == [2, 16, 5, 4, 1, 0, 0]
}

test "a block isn't stuck until what it waits for in older blocks has come" {
  source = slow_write + """
    block b writes r2 | read r1 -> m.left | m: mul #2 -> c.left | c: add -> c.right r2 | halt
    """
  var machine = machine_with()
  report = run(source, edit machine, Timing { in_flight: 2 })
  expect report.stop == :stuck(:unaccounted(2)) and counts(report) == [1, 18, 7, 6, 4, 0, 0]
}

test "nothing is guessed if the exit is known in the cycle that a fetch could begin" {
  // Block b's exit is known at cycle 3, just as block a's commit ends.
  source = "block a | jump b | block b | jump d | block c | halt | block d | halt"
  var one = machine_with(), other = machine_with()
  expect counts(run(source, edit one, Timing { in_flight: 2 })) == [3, 6, 3, 3, 0, 0, 0]
  expect counts(run(source, edit other, Timing { in_flight: 3 })) == [3, 6, 4, 3, 1, 1, 1]
}

test "a turn that needed no guess still goes into the history" {
  var machine = machine_with()
  report =
    run(slow_write + "block b | jump b", edit machine, Timing { in_flight: 2 }, max_blocks: 4)
  expect counts(report) == [4, 19, 6, 6, 0, 0, 0]
}

// README.md works through this under "Comparing timings".
test "`perfect` can take more cycles than `wait`" {
  source = """
    block a writes r1 | read r1 -> m.left | m: mul #1 -> r1 | jump b
    block b writes r1 r2 | read r1 -> d.left | m: mul #1 -> r2 | d: div #1 -> r1
    constant #1 -> m.left | halt
    """
  (predictor, cycles): (Predictor, Int) = each((:wait, 19), (:perfect, 20), (:last, 20))
  var machine = machine_with()
  report = run(source, edit machine, Timing { issue_width: 1, in_flight: 2, predictor })
  expect report.stop == :halted and machine.registers[1..3] == [0, 1] and report.cycles == cycles
}
