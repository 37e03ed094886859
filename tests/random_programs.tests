// The rules, tried on random programs.

import blockproc { Block, Program, Stop, encode }
import random { Rng }
import ./generator { random_block, random_machine, random_timing }
import ./model

const max_blocks = 4

fn random_blocks(edit rng: Rng) -> List<Block> { List.filled_by(3, _ => random_block(edit rng, 3)) }

// Runs a random program on both processors, and returns why they stopped.
fn compare_with_model(seed: Int) -> Stop {
  var rng = random.new(seed)
  blocks = random_blocks(edit rng)
  timing = random_timing(edit rng)
  var machine = random_machine(edit rng)
  var expected = copy machine
  report = Program.load(encode(blocks)).run(edit machine, max_blocks, timing)
  expect report == model.run(blocks, edit expected, max_blocks, timing)
  expect machine == expected
  report.stop
}

test "results, cycles and waste match the plain model" (seed: Int) { _ = compare_with_model(seed) }

fn sort_of(stop: Stop) -> Str {
  match stop {
    :halted => "halted"
    :block_limit => "limit"
    :bad_start => "start"
    :faulted(:division_by_zero(_)) => "division"
    :faulted(:bad_address(_, _)) => "address"
    :faulted(:bad_jump(_, _)) => "jump"
    :faulted(:several_exits(_, _)) => "exits"
    :stuck(:no_exit_fired) => "no exit"
    :stuck(:unaccounted(_)) => "unaccounted"
    :watched(_, _, _) => "watched"
  }
}

test "they match for every way that a program can stop" {
  var counts = Map<Text, Int>()
  for seed in 0..600 { counts.increment(sort_of(compare_with_model(seed))) }
  expect counts.size == 8 and counts.all((_, count) => count >= 3)
}

test "timing doesn't change the results" (seed: Int) {
  var rng = random.new(seed)
  program = Program.new(random_blocks(edit rng))
  var one = random_machine(edit rng)
  var other = copy one
  first = program.run(edit one, max_blocks, random_timing(edit rng))
  second = program.run(edit other, max_blocks, random_timing(edit rng))
  expect one == other and first.stop == second.stop and first.committed == second.committed
}

test "an image with a flipped bit is refused, or runs as the model says" (seed: Int) {
  var rng = random.new(seed)
  original = encode([random_block(edit rng, 1)])
  for _ in 0..10 {
    var image = copy original
    image[rng.below(image.size)] ^= u8(1) << rng.below(8)
    program = Program.load(image) catch _ { continue }
    timing = random_timing(edit rng)
    var machine = random_machine(edit rng)
    var expected = copy machine
    expect program.run(edit machine, 1, timing)
      == model.run(blockproc.decode(image), edit expected, 1, timing)
    expect machine == expected
  }
}
