import system { FakeLog, FakeStdout }
import /tests/overlap_model

test "both loops take 111 steps, and the bad swap changes nothing" {
  var stdout = FakeStdout.new()
  code = with Console = edit stdout, Log = FakeLog.new() { main() }
  expect code == 0
  expect stdout.out.utf8_lossy().trim_end() == """
    Collatz steps from 27
      branching  1 wide: 111 steps, 222 blocks, 1484 cycles, 181 of 1180 wasted, halted
      predicated 1 wide: 111 steps, 111 blocks, 1262 cycles, 292 of 1332 wasted, halted
      branching  4 wide: 111 steps, 222 blocks, 1262 cycles, 181 of 1180 wasted, halted
      predicated 4 wide: 111 steps, 111 blocks, 1081 cycles, 292 of 1332 wasted, halted

    The same, 4 wide, with 4 blocks in flight
      branching  last: 111 steps, 222 blocks, 693 cycles, 1205 of 2204 wasted, 83 mispredicted, 1024 discarded, halted
      predicated last: 111 steps, 111 blocks, 644 cycles, 292 of 1332 wasted, 1 mispredicted, 0 discarded, halted
      branching  perfect: 111 steps, 222 blocks, 390 cycles, 181 of 1180 wasted, 0 mispredicted, 0 discarded, halted
      predicated perfect: 111 steps, 111 blocks, 641 cycles, 292 of 1332 wasted, 0 mispredicted, 0 discarded, halted
      branching  wait: 111 steps, 222 blocks, 1000 cycles, 181 of 1180 wasted, 0 mispredicted, 0 discarded, halted
      predicated wait: 111 steps, 111 blocks, 971 cycles, 292 of 1332 wasted, 0 mispredicted, 0 discarded, halted

    Swapping two bytes of [10, 20, 30]
      0 and 2: [30, 20, 10], r3 = 1, halted
      0 and 3: [10, 20, 30], r3 = 0, faulted: instruction 3 reached outside memory, at 3
    """
}

test "the loops' counts under each predictor are the plain model's" {
  blocks = blockproc.assemble(each(branching, predicated))
  timing = Timing { in_flight: 4, predictor: each(Predictor.all) }
  var machine = Machine {}
  machine.registers[1] = 27
  var other = copy machine
  expect Program.new(blocks).run(edit machine, 1000, timing)
    == overlap_model.run(blocks, edit other, 1000, timing)
}
