// A slow, plain processor whose blocks overlap. The real one simulates each block to its end before
// it begins the next. This one holds all the blocks in flight, and moves them a cycle at a time.

import blockproc { Block, Instruction, Machine, Report, Timing, Watch }
import ./model { Attempt }

// A block that's in flight on the right path.
data Flight {
  attempt: Attempt,
  fetch_end: Int,
  // The last cycle in which its fetch ended or one of its tokens arrived.
  last_move: Int,
  commit_end: Int? = none,
}

data Processor {
  blocks: List<Block>,
  timing: Timing,
  watch: Watch?,
  // The machine as each block on the right path finds it, and how many of those have been fetched.
  path: List<Machine>,
  turns: Int = 0,
  flights: List<Flight> = [],
  // The blocks that are in flight behind a wrong guess, while there is one.
  wrong_path: List<Int>? = none,
  fetch_end: Int = 0,
  cycle: Int = 0,
  report: Report = Report { stop: :block_limit },
}

pub fn run(
  blocks: [Block],
  edit machine: Machine,
  max_blocks: Int,
  timing: Timing,
  watch: Watch? = none,
) -> Report {
  path = right_path(blocks, machine, max_blocks, watch)
  var processor = Processor { blocks, timing, watch, path }
  loop {
    processor.commit(edit machine)
    if processor.flights.is_empty() and processor.turns == processor.path.size { break }

    processor.discard()
    processor.fetch()
    expect processor.in_flight() <= timing.in_flight
    processor.execute()
    if processor.has_failed() { return processor.failure() }

    processor.advance()
  }

  processor.report
}

fn right_path(blocks: [Block], start: Machine, max_blocks: Int, watch: Watch?) -> List<Machine> {
  var machine = start, path = List<Machine>()
  for _ in 0..max_blocks {
    path.push(machine)
    if model.run(blocks, edit machine, 1, Timing {}, watch).stop != :block_limit { break }
  }

  path
}

fn Processor.number(self, turn: Int) -> Int {
  @path[turn].next_block else panic("the path ends at a halt")
}

fn Processor.in_flight(self) -> Int { @flights.size + (@wrong_path?.size else 0) }

// Commits may take no time, so several can end in one cycle.
fn Processor.commit(edit self, edit machine: Machine) {
  while not @flights.is_empty() and @flights[0].attempt.trouble(@blocks.size) is none {
    end = @flights[0].commit_end else (@cycle + @timing.commit)
    @flights[0].commit_end = end
    if end > @cycle { return }

    attempt = @flights.remove(0).attempt
    machine = attempt.after()
    @report.committed += 1
    @report.cycles = end
    @report.wasted += attempt.block.instructions.size - attempt.useful()
    if machine.next_block is none { @report.stop = :halted }
    if attempt.watched(@watch) is some(stop) { @report.stop = stop }
  }
}

fn Processor.knows_exit(self) -> Bool {
  youngest = @flights.last() else return true
  have_arrived(youngest.attempt, instruction => instruction.opcode is :jump | :halt)
}

fn have_arrived(attempt: Attempt, passes: fn(Instruction) -> Bool) -> Bool {
  attempt.slots(passes).all(slot => attempt.has_arrived(slot))
}

fn Processor.discard(edit self) {
  if @wrong_path is some(numbers) and @knows_exit() {
    discarded = numbers.sum(number => @blocks[number].instructions.size)
    @report.discarded += discarded
    @report.wasted += discarded
    @wrong_path = none
    @fetch_end = @cycle
  }
}

fn Processor.fetch(edit self) {
  if @cycle < @fetch_end or @in_flight() >= @timing.in_flight or @turns == @path.size { return }
  if @knows_exit() or @timing.predictor == :perfect { return @fetch_right_block() }
  if @timing.predictor == :wait { return }

  var wrong_path: List<Int> = @wrong_path else []
  guess = @guess(wrong_path.last() else @number(@turns - 1))
  if @wrong_path is none {
    if guess == @number(@turns) { return @fetch_right_block() }
    @report.mispredicted += 1
  }

  if guess < @blocks.size {
    @begin_fetch(guess)
    wrong_path.push(guess)
  }

  @wrong_path = wrong_path
}

// Looks for the block's previous turn, among those before the youngest on the right path.
fn Processor.guess(self, number: Int) -> Int {
  for turn in reverse 0..(@turns - 1) {
    if @number(turn) == number { return @number(turn + 1) }
  }

  number + 1
}

fn Processor.begin_fetch(edit self, number: Int) {
  size = @blocks[number].instructions.size
  @report.fetched += size
  @fetch_end = @cycle + (size + @timing.fetch_width - 1) / @timing.fetch_width
}

fn Processor.fetch_right_block(edit self) {
  number = @number(@turns)
  @begin_fetch(number)
  attempt = Attempt { block: @blocks[number], before: @path[@turns], cycle: @cycle }
  @flights.push(Flight { attempt, fetch_end: @fetch_end, last_move: @fetch_end })
  @turns += 1
}

fn Processor.execute(edit self) {
  var room: Int = @timing.issue_width
  for age in 0..@flights.size {
    if @cycle < @flights[age].fetch_end or @flights[age].attempt.unaccounted() is none { continue }

    held = @flights[age].attempt.block.instructions.filter(other => waits(other, @flights[..age]))
    issued = @flights[age].attempt.start(@timing, room, instruction => held.has(instruction))
    room -= issued
    @report.executed += issued
  }
}

fn waits(instruction: Instruction, older: [Flight]) -> Bool {
  if instruction.opcode.name.starts_with("load") {
    return not older.all(
      flight => have_arrived(flight.attempt, other => other.opcode.name.starts_with("store"))
    )
  }

  if instruction.opcode != :read { return false }
  register = instruction.immediate else panic("a read names its register")
  for flight in reverse older {
    if (flight.attempt.block.writes >> register) & 1 == 0 { continue }
    token = flight.attempt.received.get(:register(register)) else return true
    if token.content != :empty { return false }
  }

  false
}

// Only the oldest block is judged, since a younger one may be waiting for it.
fn Processor.has_failed(self) -> Bool {
  oldest = @flights.first() else return false
  if oldest.attempt.unaccounted() is none {
    return oldest.attempt.trouble(@blocks.size) is not none
  }

  @cycle >= oldest.fetch_end and not oldest.attempt.awaits_token()
}

fn Processor.failure(self) -> Report {
  failed = @flights[0]
  Report {
    ..@report,
    stop: failed.attempt.trouble(@blocks.size) else panic("the block has failed"),
    cycles: max(@report.cycles, failed.last_move),
    wasted: @report.wasted + failed.attempt.block.instructions.size,
  }
}

fn Processor.advance(edit self) {
  @cycle += 1
  for edit flight in @flights {
    is_moving = flight.attempt.unaccounted() is not none and flight.attempt.awaits_token()
    if is_moving { flight.last_move = @cycle }
    flight.attempt.advance()
  }
}
