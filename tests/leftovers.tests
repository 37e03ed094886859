// A run's blocks share one window, and nothing that one leaves there may reach the next.

import blockproc { Machine, Program, Report }
import random
import ./generator { random_block, random_machine, random_timing }
import ./setup { run_narrow_and_wide }

test "an earlier block's store is neither forwarded nor made again" {
  (report, machine) = run_narrow_and_wide("""
    block first stores 1
      constant #0 -> save.left
      constant #7 -> save.right
      save: store8 @1
      jump second
    block second writes r1 stores 0
      constant #0 -> save.left fetch.left
      constant #9 -> save.right
      save: store8 @0
      fetch: load8 @2 -> r1
      halt
    """)

  expect report.stop == :halted and machine.registers[1] == 9 and machine.memory == [9, 2, 3, 4]
}

test "a canceled store doesn't revive an earlier block's store of the same number" {
  (report, machine) = run_narrow_and_wide("""
    block first stores 1
      constant #0 -> save.left save.right
      save: store8 @1
      jump second
    block second stores 0 1
      constant #0 -> save.left skip.predicate
      constant #9 -> save.right
      save: store8 @0
      constant #0 -> skip.left skip.right
      skip: store8 @1 if_true
      halt
    """)

  expect report.stop == :halted and machine.memory == [9, 2, 3, 4]
}

test "an earlier block's token doesn't stand in for one that never comes" {
  (report, machine) = run_narrow_and_wide("""
    block first writes r1
      constant #7 -> r1
      jump second
    block second writes r2
      circle: move -> circle.left r2
      halt
    """)

  expect report is Report { stop: :stuck(:unaccounted(0)), committed: 1, .. }
  expect machine.registers[1..3] == [7, 0] and machine.next_block == 1
}

test "a token that's still in transit, or a fault that nothing needed, ends with its block" {
  (report, machine) = run_narrow_and_wide("""
    block first
      constant #60 -> unused.left
      unused: div #{each(0, 5)}
      constant #1 -> leave.predicate
      leave: jump second if_true
    block second writes r1
      constant #8 -> half.left
      half: div #2 -> r1
      halt
    """)

  expect report.stop == :halted and machine.registers[1] == 4
}

test "a block that fails leaves just what the blocks before it committed" {
  (report, machine) = run_narrow_and_wide("""
    block first writes r1 stores 0
      constant #3 -> r1 save.left
      constant #7 -> save.right
      save: store8 @0
      jump second
    block second writes r1 stores 0
      constant #0 -> r1 save.left
      constant #9 -> save.right leave.predicate
      save: store8 @0
      leave: {each("halt if_false", "halt if_true | halt")}
    """)

  var expected = Machine { memory: [1, 2, 3, 7], next_block: 1 }
  expected.registers[1] = 3
  expect report.committed == 1 and machine == expected
}

// Each call of `run` has a new window, so single steps can't see any leftovers.
test "one run does what a run for each block does" (seed: Int) {
  var rng = random.new(seed)
  program = Program.new(List.filled_by(3, _ => random_block(edit rng, 3)))
  timing = random_timing(edit rng)
  var at_once = random_machine(edit rng)
  var stepped = copy at_once, total = Report { stop: :block_limit }
  while total.stop == :block_limit and total.committed < 6 {
    step = program.run(edit stepped, 1, timing)
    total = Report {
      stop: step.stop,
      committed: total.committed + step.committed,
      cycles: total.cycles + step.cycles,
      fetched: total.fetched + step.fetched,
      executed: total.executed + step.executed,
      wasted: total.wasted + step.wasted,
    }
  }

  expect program.run(edit at_once, 6, timing) == total and at_once == stepped
}
