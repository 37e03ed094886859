// Loads and stores follow their numbers, and not their slots or when their operands arrive.

import blockproc { Machine }
import ./setup { run_narrow_and_wide }

test "a load waits for a slow store with a lower number" {
  (report, machine) = run_narrow_and_wide("""
    block a writes r1 stores 0
      fetch: load32 @1 -> r1
      read r0 -> fetch.left save.left
      constant #99 -> slow.left
      slow: div #11 -> save.right
      save: store8 @0 #2
      halt
    """)

  expect report.stop == :halted and machine.registers[1] == 0x04_09_02_01
}

test "a slow load doesn't see a store with a higher number" {
  (report, machine) = run_narrow_and_wide("""
    block a writes r1 stores 1
      read r0 -> save.left save.right
      save: store32 @1
      read r0 -> slow.left
      slow: div #1 -> fetch.left
      fetch: load16 @0 #1 -> r1
      halt
    """)

  expect report.stop == :halted
    and machine.registers[1] == 0x03_02
    and machine.memory == [0, 0, 0, 0]
}

test "where stores overlap, the highest number wins" {
  (report, machine) = run_narrow_and_wide("""
    block a stores 4 31
      read r0 -> last.left last.right
      last: store16 @31 #1
      read r0 -> first.left slow.left
      slow: sub #1 -> first.right
      first: store32 @4
      halt
    """)

  expect report.stop == :halted and machine.memory == [255, 0, 0, 255]
}

test "a store that's partly outside memory stops the others too" {
  (report, machine) = run_narrow_and_wide("""
    block a stores 0 1
      read r0 -> good.left good.right
      good: store8 @0
      read r0 -> bad.left bad.right
      bad: store16 @1 #3
      halt
    """)

  expect report.stop == :faulted(:bad_address(3, 3)) and machine.memory == [1, 2, 3, 4]
}

fn store_of_a_later_load(condition: Str) -> Text {
  """
    block a writes r1 stores 0
      save: store8 @0 #3 {condition}
      fetch: load8 @1 -> save.right r1
      read r0 -> save.left fetch.left
      constant #1 -> save.predicate
      halt
    """
}

test "a store that needs a later load is stuck" {
  (report, machine) = run_narrow_and_wide(store_of_a_later_load("if_true"))
  expect report.stop == :stuck(:unaccounted(0)) and machine == Machine { memory: [1, 2, 3, 4] }
}

test "a store's empty token frees the loads that were waiting for it" {
  (report, machine) = run_narrow_and_wide(store_of_a_later_load("if_false"))
  expect report.stop == :halted and machine.registers[1] == 1 and machine.memory == [1, 2, 3, 4]
}

// The store's fault leaves the old byte in place, and that sends the load in slot 0 outside memory.
test "a load passes over a store that faulted, and the lowest slot is blamed" {
  (report, machine) = run_narrow_and_wide("""
    block a writes r1 stores 0
      follow: load8 @2 -> r1
      fetch: load8 @1 #3 -> follow.left
      save: store16 @0 #3
      read r0 -> fetch.left save.left
      constant #0 -> save.right
      halt
    """)

  expect report.stop == :faulted(:bad_address(0, 4))
  expect machine == Machine { memory: [1, 2, 3, 4] }
}
