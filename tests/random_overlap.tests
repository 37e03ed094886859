// The rules for overlapping blocks, tried on random programs.

import blockproc { Block, Machine, Predictor, Program, Report, Timing, Watch }
import random { Rng }
import ./generator { random_block, random_machine, random_overlap }
import ./model
import ./overlap_model

// This is enough to use each of eight frames twice.
pub const max_blocks = 18

pub data Trial { blocks: List<Block>, start: Machine, timing: Timing }

// Most random programs stop at once, so this draws until one lasts for a while.
pub fn Trial.new(seed: Int) -> Trial {
  var rng = random.new(seed)
  at_least = rng.below(4)
  loop {
    blocks =
      List.filled_by(4, _ => random_block(edit rng, 4, [3, 12, 54][rng.below(3)], registers: 3))
    trial = Trial { blocks, start: random_machine(edit rng), timing: random_overlap(edit rng) }
    if trial.run(Timing {}).0.committed >= at_least { return trial }
  }
}

pub fn Trial.run(self, timing: Timing, watch: Watch? = none) -> (Report, Machine) {
  var machine = @start
  report = Program.new(@blocks).run(edit machine, max_blocks, timing, watch)
  (report, machine)
}

fn compare_with_model(seed: Int) -> Report {
  trial = Trial.new(seed)
  var machine = trial.start
  report = overlap_model.run(trial.blocks, edit machine, max_blocks, trial.timing)
  expect trial.run(trial.timing) == (report, machine)
  report
}

test "results and counts match a model whose blocks run at the same time" (seed: Int) {
  _ = compare_with_model(seed)
}

test "they match on long runs, on wrong paths and on blocks that fail behind others" {
  set_time_limit(120s)
  reports = List.filled_by(600, seed => compare_with_model(seed))
  expect reports.count(report => report.stop == :block_limit) >= 20
  expect reports.count(report => report.mispredicted > 1 and report.discarded > 0) >= 20
  expect reports.count(report => report.committed > 0 and report.stop is :faulted(_)) >= 20
  expect reports.count(report => report.committed > 0 and report.stop is :stuck(_)) >= 20
}

test "overlap and guesses don't change the results" (seed: Int) {
  trial = Trial.new(seed)
  (plain, expected) = trial.run(Timing {})
  (report, machine) = trial.run(trial.timing)
  expect machine == expected and report.stop == plain.stop and report.committed == plain.committed
}

test "with one block in flight, any predictor matches the model that has no overlap" (seed: Int) {
  trial = Trial.new(seed)
  var machine = trial.start
  report = model.run(trial.blocks, edit machine, max_blocks, trial.timing)
  for predictor in Predictor.all {
    expect trial.run(Timing { ..trial.timing, in_flight: 1, predictor }) == (report, machine)
  }
}
