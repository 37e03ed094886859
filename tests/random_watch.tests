// The rules for a watch, tried on random programs.

import blockproc { Machine, Program, Report, Timing, Watch }
import random
import ./model
import ./overlap_model
import ./random_overlap { Trial, max_blocks }

// Some of these are empty or backward, and some reach outside a trial's 24 bytes.
fn random_watch(seed: Int) -> Watch {
  var rng = random.new(~seed)
  from = rng.between(-4, 16)
  Watch { from, until: from + rng.between(-2, 16) }
}

fn compare_with_model(seed: Int) -> (Report, Machine) {
  (trial, watch) = (Trial.new(seed), random_watch(seed))
  var machine = trial.start
  report = overlap_model.run(trial.blocks, edit machine, max_blocks, trial.timing, watch)
  expect trial.run(trial.timing, watch) == (report, machine)
  (report, machine)
}

test "a watched run matches the model whose blocks run at the same time" (seed: Int) {
  _ = compare_with_model(seed)
}

test "they match when a watch stops a later block, a block that halts, or nothing" {
  set_time_limit(120s)
  runs = List.filled_by(400, seed => compare_with_model(seed))
  stopped = runs.filter(((report, _)) => report.stop is :watched(_, _, _))
  expect stopped.count(((report, _)) => report.committed > 1) >= 10
  expect stopped.count(((_, machine)) => machine.next_block is none) >= 3
  expect runs.size - stopped.size >= 100
}

test "with one block in flight, it matches the model that has no overlap" (seed: Int) {
  var trial = Trial.new(seed)
  trial.timing = Timing { ..trial.timing, in_flight: 1 }
  watch = random_watch(seed)
  var machine = trial.start
  report = model.run(trial.blocks, edit machine, max_blocks, trial.timing, watch)
  expect trial.run(trial.timing, watch) == (report, machine)
}

test "a watch changes nothing but where a run stops, and why" (seed: Int, any_watch: Watch) {
  trial = Trial.new(seed)
  for watch in [any_watch, random_watch(seed)] {
    (report, machine) = trial.run(trial.timing, watch)
    if report.stop is :watched(_, _, _) {
      var expected = copy trial.start
      plain = Program.new(trial.blocks).run(edit expected, report.committed, trial.timing)
      expect machine == expected and report == Report { ..plain, stop: report.stop }
    } else {
      expect (report, machine) == trial.run(trial.timing)
    }
  }
}
