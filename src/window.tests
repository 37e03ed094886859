import /tests/setup { blocks_of }
import ./checker { check_block }
import ./wiring { wire }

// Runs a block, given what follows its name. Every register is 0.
fn board_after(source: Str, timing: Timing = Timing {}) -> Scoreboard {
  block = blocks_of("block a {source}")[0]
  check_block(block, 1)
  var window = Window.new(), hazards = Hazards.new(timing)
  window.execute(
    edit hazards,
    wire(block),
    [0; register_count],
    [0; 8],
    timing,
    from: 0,
    overlaps: false,
  )
}

test "an instruction issues when its operands arrive, wherever it stands" {
  board =
    board_after("writes r1 | c: add #1 -> r1 | b: add #1 -> c.left | read r0 -> b.left | halt")
  expect board is Scoreboard { arrived: 0b1111, empty: 0, cycle: 3, .. }
}

test "no more issue in a cycle than the width allows" {
  source =
    "writes r1 r2 r3 r4 | read r0 -> r1 | read r0 -> r2 | read r0 -> r3 | read r0 -> r4 | halt"
  cycles = [1, 2, 4, 5].map(issue_width => board_after(source, Timing { issue_width }).cycle)
  expect cycles == [5, 3, 2, 1]
}

test "a slow instruction holds up its consumers" {
  timing = Timing { multiply: 5, divide: 65_535, load: 100 }
  cycles = ["mul #2", "div #2", "rem #2", "load8"].map(slow => {
    board_after("writes r1 | read r0 -> s.left | s: {slow} -> r1 | halt", timing).cycle
  })

  expect cycles == [6, 65_536, 65_536, 101]
}

test "an untaken condition sends an empty token, which cancels what depends on it" {
  source =
    "writes r1 | read r0 -> c.predicate | c: constant #1 if_true -> m.left | m: mul #2 -> r1 | halt"
  expect board_after(source) is Scoreboard { arrived: 0b1111, empty: 0b0110, cycle: 3, .. }
}

test "a block doesn't wait for work that no output needs" {
  source =
    "writes r1 | read r0 -> d.left m.predicate | d: div #3 -> m.left | m: move if_true -> r1 | halt"
  expect board_after(source) is Scoreboard { in_transit: 0b0010, empty: 0b0100, cycle: 2, .. }
}

test "a fault travels to the outputs, and is blamed on where it began" {
  source = "writes r1 | read r0 -> d.left | d: div #0 -> l.left | l: load8 #99 -> r1 | halt"
  expect board_after(source) is Scoreboard { arrived: 0b1111, faulted: 0b0010, .. }
}

test "it stops when nothing can move" {
  board = board_after("writes r1 | m: move -> m.left r1 | halt")
  expect board is Scoreboard { waiting: 0b01, arrived: 0b10, cycle: 1, .. }
}
