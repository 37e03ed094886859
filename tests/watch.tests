// Runs with a watch, worked by hand.

import blockproc { Predictor, Report, Stop, Timing, Watch }
import ./setup { machine_with, run }

const everything = Watch { from: Int.min_value(), until: Int.max_value() }

const fill = """
  block a writes r1 stores 0 | read r1 -> s.left n.left | constant #7 -> s.right | s: store8
  n: add #1 -> r1 c.left | c: lt #4 -> j.predicate h.predicate
  j: jump a if_true | h: halt if_false
  """

const second_byte = Watch { from: 1, until: 2 }

const second_byte_filled = Report {
  stop: :watched(0, 2, 1),
  committed: 2,
  cycles: 12,
  fetched: 14,
  executed: 12,
  wasted: 2,
}

test "a run stops once the block has committed, and another carries on" {
  var machine = machine_with()
  first = run(fill, edit machine, watch: second_byte)
  expect "{first.stop}" == "watched: instruction 2 of block 0 wrote address 1"
  expect first == second_byte_filled
  expect machine == machine_with(r1: 2, memory: [7, 7, 0, 0, 0, 0, 0, 0])

  second = run(fill, edit machine, watch: second_byte)
  expect second == Report { ..first, stop: :halted }
  expect machine == machine_with(r1: 4, memory: [7, 7, 7, 7, 0, 0, 0, 0], next_block: none)
}

test "nothing is guessed, fetched or counted behind the block" {
  var machine = machine_with()
  report = run(fill, edit machine, Timing { in_flight: 4 }, second_byte)
  expect machine == machine_with(r1: 2, memory: [7, 7, 0, 0, 0, 0, 0, 0])
  expect report == Report { ..second_byte_filled, cycles: 11, mispredicted: 1 }
}

test "storing the value that's already there counts" {
  var machine = machine_with(memory: [7, 7, 0, 0, 0, 0, 0, 0])
  report = run(fill, edit machine, watch: second_byte)
  expect machine == machine_with(r1: 2, memory: [7, 7, 0, 0, 0, 0, 0, 0])
  expect report == second_byte_filled
}

test "the watch is the reason in a block that also reaches max_blocks" {
  var machine = machine_with()
  report = run(fill, edit machine, watch: second_byte, max_blocks: 2)
  expect machine == machine_with(r1: 2, memory: [7, 7, 0, 0, 0, 0, 0, 0])
  expect report == second_byte_filled

  machine = machine_with()
  expect run(fill, edit machine, watch: second_byte, max_blocks: 1).stop == :block_limit
  expect machine == machine_with(r1: 1, memory: [7, 0, 0, 0, 0, 0, 0, 0])
}

test "the watch is the reason in a block that also halts" {
  watch = Watch { from: 3, until: 4 }
  filled = machine_with(r1: 4, memory: [7, 7, 7, 7, 0, 0, 0, 0], next_block: none)
  var machine = machine_with()
  report = run(fill, edit machine, watch: watch)
  expect machine == filled
  expect report == Report {
    stop: :watched(0, 2, 3),
    committed: 4,
    cycles: 24,
    fetched: 28,
    executed: 24,
    wasted: 4,
  }

  expect run(fill, edit machine, watch: watch) == Report { stop: :halted }
  expect machine == filled
}

// The store writes addresses 2 to 5.
fn watch_wide_store(from: Int, until: Int) -> Stop {
  source = """
    block a | jump b
    block b stores 0 | constant #2 -> s.left | constant #258 -> s.right | s: store32 | halt
    """
  var machine = machine_with()
  report = run(source, edit machine, watch: Watch { from, until })
  expect machine == machine_with(memory: [0, 0, 2, 1, 0, 0, 0, 0], next_block: none)
  expect report == Report { stop: report.stop, committed: 2, cycles: 7, fetched: 5, executed: 5 }
  report.stop
}

test "the address is the lowest that's both written and watched" {
  expect watch_wide_store(4, 8) == :watched(1, 2, 4)
  expect watch_wide_store(5, 6) == :watched(1, 2, 5)
  expect watch_wide_store(0, 3) == :watched(1, 2, 2)
  expect watch_wide_store(Int.min_value(), Int.max_value()) == :watched(1, 2, 2)
}

test "a watch that's beside the store, empty or outside memory stops nothing" {
  (lowest, highest) = (Int.min_value(), Int.max_value())
  (from, until) =
    each((0, 2), (6, 99), (3, 3), (5, 3), (lowest, 0), (8, highest), (highest, lowest))
  expect watch_wide_store(from, until) == :halted
}

fn watch_two_stores(from: Int, until: Int) -> Stop {
  source = """
    block a stores 0 1 | constant #1 -> x.left x.right | x: store8 @1
    constant #6 -> d.left | d: div #2 -> y.left y.right | y: store8 @0 | halt
    """
  var machine = machine_with()
  report = run(source, edit machine, watch: Watch { from, until })
  expect machine == machine_with(memory: [0, 1, 0, 3, 0, 0, 0, 0], next_block: none)
  expect report == Report { stop: report.stop, committed: 1, cycles: 16, fetched: 6, executed: 6 }
  report.stop
}

test "of the stores that qualify, the one with the lowest number is named" {
  expect watch_two_stores(0, 8) == :watched(0, 4, 3)
  expect watch_two_stores(0, 2) == :watched(0, 1, 1)
}

test "a store counts even if a later one in its block puts the byte back" {
  source = """
    block a stores 0 1 | constant #1 -> x.left y.left | constant #9 -> x.right | x: store8 @0
    constant #0 -> y.right | y: store8 @1 | halt
    """
  var machine = machine_with()
  expect run(source, edit machine, watch: second_byte).stop == :watched(0, 2, 1)
  expect machine == machine_with(next_block: none)
}

const maybe_store = """
  block a writes r2 stores 0 | read r1 -> s.predicate | constant #0 -> s.left l.left
  constant #9 -> s.right | s: store8 if_true | l: load8 @1 -> r2 | halt
  """

test "a canceled store and a load don't count" {
  var machine = machine_with()
  report = run(maybe_store, edit machine, watch: Watch { from: 0, until: 1 })
  expect machine == machine_with(next_block: none)
  expect report
    == Report { stop: :halted, committed: 1, cycles: 6, fetched: 6, executed: 5, wasted: 2 }
}

test "a store whose condition holds counts" {
  var machine = machine_with(r1: 1)
  report = run(maybe_store, edit machine, watch: Watch { from: 0, until: 1 })
  expect report
    == Report { stop: :watched(0, 3, 0), committed: 1, cycles: 6, fetched: 6, executed: 6 }
  expect machine == machine_with(r1: 1, r2: 9, memory: [9, 0, 0, 0, 0, 0, 0, 0], next_block: none)
}

test "a discarded store doesn't count" {
  source = """
    block a | constant #2 -> d.left | d: div #1 -> j.left | j: jump
    block b stores 0 | constant #1 -> s.left s.right | s: store8 | jump c
    block c | halt
    """
  var machine = machine_with()
  report = run(source, edit machine, Timing { in_flight: 2 }, Watch { from: 0, until: 8 })
  expect machine == machine_with(next_block: none)
  expect report == Report {
    stop: :halted,
    committed: 2,
    cycles: 18,
    fetched: 7,
    executed: 4,
    wasted: 3,
    mispredicted: 1,
    discarded: 3,
  }
}

test "a store that was discarded counts once it really runs" {
  source = """
    block a | constant #2 -> d.left | d: div #1 -> j.left | j: jump
    block b | halt
    block c stores 0 | constant #1 -> s.left s.right | s: store8 | jump a
    """
  (in_flight, fetched, discarded) = each((4, 10, 4), (2, 7, 1))
  var machine = machine_with()
  report = run(source, edit machine, Timing { in_flight }, Watch { from: 0, until: 8 })
  expect "{report.stop}" == "watched: instruction 1 of block 2 wrote address 1"
  expect machine == machine_with(memory: [0, 1, 0, 0, 0, 0, 0, 0], next_block: 0)
  expect report == Report {
    stop: :watched(2, 1, 1),
    committed: 2,
    cycles: 19,
    fetched,
    executed: 6,
    wasted: discarded,
    mispredicted: 1,
    discarded,
  }
}

// Runs a block whose store to a watched byte executes, and whose `rest` keeps it from committing.
fn store_and_fail(rest: Str) -> Stop {
  source = "block a stores 0 | constant #1 -> s.left s.right | s: store8 | {rest}"
  var machine = machine_with(), unwatched = machine_with()
  report = run(source, edit machine, watch: everything)
  expect machine == machine_with() and report == run(source, edit unwatched)
  report.stop
}

test "a block that faults or gets stuck writes nothing, so its failure is the reason" {
  expect store_and_fail("constant #1 -> d.left | d: div #0 -> j.left | j: jump")
    == :faulted(:division_by_zero(3))
  expect store_and_fail("constant #9 -> j.left | j: jump") == :faulted(:bad_jump(3, 9))
  expect store_and_fail("constant #0 -> h.predicate | h: halt if_true") == :stuck(:no_exit_fired)
  expect store_and_fail("m: move -> m.left j.left | j: jump") == :stuck(:unaccounted(3))
}

test "a store that's partly outside memory faults, though its first byte is watched" {
  source = "block a stores 0 | constant #7 -> s.left s.right | s: store16 | halt"
  var machine = machine_with()
  expect run(source, edit machine, watch: everything).stop == :faulted(:bad_address(1, 7))
  expect machine == machine_with()
}

test "an older block's slow store is named, though a younger block's could execute first" {
  source = """
    block a stores 0 | constant #6 -> d.left | d: div #2 -> s.left s.right | s: store8 | jump b
    block b stores 0 | constant #1 -> s.left s.right | s: store8 | halt
    """
  var machine = machine_with()
  timing = Timing { in_flight: 8, predictor: each(Predictor.all) }
  report = run(source, edit machine, timing, everything)
  expect machine == machine_with(memory: [0, 0, 0, 3, 0, 0, 0, 0], next_block: 1)
  expect report
    == Report { stop: :watched(0, 2, 3), committed: 1, cycles: 16, fetched: 4, executed: 4 }
}
