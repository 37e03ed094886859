import system { FakeLog, FakeStdout }

test "both loops take 111 steps, and the bad swap changes nothing" {
  var stdout = FakeStdout.new()
  code = with Console = edit stdout, Log = FakeLog.new() { main() }
  expect code == 0
  expect stdout.out.utf8_lossy().trim_end() == """
    Collatz steps from 27
      branching  1 wide: 111 steps, 222 blocks, 1484 cycles, 181 of 1180 wasted, halted
      predicated 1 wide: 111 steps, 111 blocks, 1262 cycles, 292 of 1332 wasted, halted
      branching  4 wide: 111 steps, 222 blocks, 1262 cycles, 181 of 1180 wasted, halted
      predicated 4 wide: 111 steps, 111 blocks, 1081 cycles, 292 of 1332 wasted, halted

    Swapping two bytes of [10, 20, 30]
      0 and 2: [30, 20, 10], r3 = 1, halted
      0 and 3: [10, 20, 30], r3 = 0, faulted: instruction 3 reached outside memory, at 3
    """
}
