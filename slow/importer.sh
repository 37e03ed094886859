#!/bin/sh
# Adds the package to a new project, as a user would, and runs README.md's examples there.
# It's outside the gate, since `stet add` proves the package again.
set -eu

package=$(cd "$(dirname "$0")/.." && pwd)
project=$(mktemp -d)
trap 'rm -rf "$project"' EXIT
cd "$project"

stet new . tool empty > /dev/null
stet add "$package" lab/blockproc > added.txt 2>&1 || { cat added.txt; exit 1; }

# `stet add` can report a guard that `stet prove` has ruled out, so the gate wouldn't see it.
if grep -Ei 'guard|panic|loop' added.txt; then exit 1; fi

example() {
  awk -v wanted="$1" '/^```/ { inside = /stet/ && ++seen == wanted; next } inside' "$package/README.md"
}

example 2 > src/main.stet
test "$(stet run)" = "watched: instruction 2 of block 0 wrote address 4
it now holds 7"

example 1 > src/main.stet
test "$(stet run)" = "halted: r1 = 42, 5 cycles, 0 wasted"

# A user's own claims can rest on the package's.
cat >> src/main.stet << 'END'

pub fn ignores_timing(image: [u8], start: Machine, timing: Timing) -> Bool {
  claim never panics
  claim if succeeds { result }

  program = Program.load(image)
  var one = copy start, other = copy start
  program.run(edit one, 10).stop == program.run(edit other, 10, timing).stop and one == other
}

pub fn reads_back(blocks: List<blockproc.Block>) -> Bool {
  claim succeeds and result

  blockproc.decode(blockproc.encode(blocks)) == blocks
}

pub fn stops_at_watch(image: [u8], edit machine: Machine, watch: blockproc.Watch) -> Bool {
  claim never panics

  Program.load(image).run(edit machine, 10, watch: watch).stop is :watched(_, _, _)
}

// These are the promises of `run` that can be put without the package's own spec functions.
pub fn runs_as_promised(
  program: Program,
  edit machine: Machine,
  max_blocks: Int,
  timing: Timing,
  watch: blockproc.Watch?,
) -> blockproc.Report {
  claim never panics
  claim terminates
  claim 0 <= result.committed <= max(max_blocks, 0)
  claim if result.stop is :faulted(_) | :stuck(_) { result.committed < max_blocks }
  claim if result.committed == 0 { identical(machine, old machine) }
  claim if result.stop is :watched(_, _, address) {
    result.committed > 0 and watch is some(range) and range.from <= address < range.until
  } else {
    (result.stop == :halted) == (machine.next_block is none)
  }

  claim if result.stop is not :watched(_, _, _) and watch is some(range) {
    every address in range.from..range.until {
      machine.memory.get(address) == (old machine).memory.get(address)
    }
  }

  claim 0 <= result.executed <= result.fetched and 0 <= result.wasted <= result.fetched
  claim 0 <= result.discarded <= min(result.wasted, result.fetched - result.executed)
  claim 0 <= result.mispredicted <= result.committed
  claim if result.stop is :halted | :block_limit | :watched(_, _, _) {
    result.mispredicted < max(result.committed, 1)
  }

  claim if timing.in_flight == 1 or timing.predictor != :last {
    result.mispredicted == 0 and result.discarded == 0
  }

  program.run(edit machine, max_blocks, timing, watch)
}
END
stet prove
