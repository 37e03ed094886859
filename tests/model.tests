// A slow, plain processor to compare the real one with. It uses no masks, and none of the package's
// code: it copies each token to its targets, and looks at every instruction in every cycle.

import blockproc {
  Block, Fault, Instruction, Machine, Opcode, Report, Slot, Stop, Target, Timing, Watch,
}

// A faulty token has the fault of the lowest slot that it depends on.
pub type Content = value(Int) | empty | faulty(Slot, Fault)

// `causes` has the executed instructions that decided the token.
pub data Token { content: Content, causes: Set<Int> }

// One attempt at a block.
pub data Attempt {
  block: Block,
  before: Machine,
  // For each instruction that has issued or been canceled, its token and when that arrives.
  sent: Map<Int, (Token, Int)> = Map(),
  received: Map<Target, Token> = Map(),
  cycle: Int = 0,
  executed: Int = 0,
}

// Runs one block at a time, whatever `in_flight` is. overlap_model.tests has the rest.
pub fn run(
  blocks: [Block],
  edit machine: Machine,
  max_blocks: Int,
  timing: Timing,
  watch: Watch? = none,
) -> Report {
  var report = Report { stop: :halted }
  while machine.next_block is some(number) {
    if report.committed == max_blocks { return Report { ..report, stop: :block_limit } }
    size = blocks[number].instructions.size
    var attempt = Attempt { block: blocks[number], before: machine }
    while attempt.unaccounted() is not none and attempt.tick(timing) {}

    report.fetched += size
    report.executed += attempt.executed
    report.cycles += (size + timing.fetch_width - 1) / timing.fetch_width + attempt.cycle
    if attempt.trouble(blocks.size) is some(stop) {
      return Report { ..report, stop, wasted: report.wasted + size }
    }

    machine = attempt.after()
    report.committed += 1
    report.cycles += timing.commit
    report.wasted += size - attempt.useful()
    if attempt.watched(watch) is some(stop) { return Report { ..report, stop } }
  }

  report
}

// Runs a cycle. Returns false if nothing has happened, and nothing will.
fn Attempt.tick(edit self, timing: Timing) -> Bool {
  _ = @start(timing, timing.issue_width, _ => false)
  if not @awaits_token() { return false }
  @advance()
  true
}

// Cancels what it can, and issues up to `room` instructions. Returns how many it issued.
pub fn Attempt.start(
  edit self,
  timing: Timing,
  room: Int,
  is_held: fn(Instruction) -> Bool,
) -> Int {
  var issued = 0
  for slot, instruction in @block.instructions {
    if @sent.has(slot) { continue }
    inputs = @inputs(slot)
    tokens = inputs.filter_map(input => copy @received.get(input))
    canceling = inputs.filter(
      input => @received.get(input) is some(token) and cancels(instruction, input, token.content)
    )
    if not canceling.is_empty() {
      causes = all_causes(canceling.map(input => @received[input]))
      @sent[slot] = (Token { content: :empty, causes }, @cycle + 1)
    } else if tokens.size == inputs.size
        and not @awaits_store(instruction)
        and not is_held(instruction)
        and issued < room {
      token = @execute(slot)
      wait = if token.content is :value(_) { latency(instruction.opcode, timing) } else { 1 }
      @sent[slot] = (token, @cycle + wait)
      issued += 1
    }
  }

  @executed += issued
  issued
}

pub fn Attempt.awaits_token(self) -> Bool { not @sent.all((slot, _) => @has_arrived(slot)) }

pub fn Attempt.advance(edit self) {
  @cycle += 1
  for slot, (token, due) in @sent {
    if due != @cycle { continue }
    for target in @block.instructions[slot].targets { @received[target] = token }
  }
}

// In a checked block, an instruction's inputs are the ones that something sends to.
fn Attempt.inputs(self, slot: Slot) -> List<Target> {
  [Target.predicate(slot), :left(slot), :right(slot)].filter(
    input => @block.instructions.any(sender => sender.targets.has(input))
  )
}

fn cancels(instruction: Instruction, input: Target, content: Content) -> Bool {
  match content {
    :empty => input is :predicate(_) or instruction.opcode != :merge
    :value(value) => input is :predicate(_) and (value != 0) != (instruction.condition == :if_true)
    :faulty(_, _) => false
  }
}

pub fn Attempt.has_arrived(self, slot: Int) -> Bool {
  @sent.get(slot) is some((_, due)) and due <= @cycle
}

pub fn Attempt.slots(self, passes: fn(Instruction) -> Bool) -> List<Int> {
  List
    .filled_by(@block.instructions.size, slot => slot)
    .filter(slot => passes(@block.instructions[slot]))
}

fn Attempt.awaits_store(self, instruction: Instruction) -> Bool {
  instruction.opcode.name.starts_with("load")
    and @stores_below(instruction.order).any(slot => not @has_arrived(slot))
}

fn Attempt.stores_below(self, order: Int) -> List<Int> {
  stores = @slots(other => other.opcode.name.starts_with("store") and other.order < order)
  stores.sorted_by(slot => @block.instructions[slot].order)
}

fn latency(opcode: Opcode, timing: Timing) -> Int {
  if opcode.name.starts_with("load") { return timing.load }
  if opcode == :mul { timing.multiply } else if opcode is :div | :rem { timing.divide } else { 1 }
}

fn Attempt.execute(self, slot: Slot) -> Token {
  var inputs = @inputs(slot)
  is_merge = @block.instructions[slot].opcode == :merge
  if is_merge and @received[:left(slot)].content != :empty {
    inputs.retain(input => input != :right(slot))
  }

  tokens = inputs.map(input => @received[input])
  content = first_fault(tokens)
    else if is_merge { tokens[tokens.size - 1].content } else { @compute(slot) }
  Token { content, causes: all_causes(tokens).union(Set.of([Int(slot)])) }
}

fn Attempt.compute(self, slot: Slot) -> Content {
  instruction = @block.instructions[slot]
  immediate = Int(instruction.immediate else 0)
  a = i128(@value(:left(slot)) else immediate)
  b = i128(@value(:right(slot)) else immediate)
  if instruction.opcode is :div | :rem and b == 0 { return :faulty(slot, :division_by_zero(slot)) }
  if width(instruction.opcode) is some(bytes) {
    address = @address(slot)
    if address < 0 or i128(address) + bytes > @before.memory.size {
      return :faulty(slot, :bad_address(slot, address))
    }
  }

  scale = i128(1) << Int(u64.wrap(b) % 64)
  exact: i128 = match instruction.opcode {
    :constant | :move | :jump => a
    :read => @before.registers[immediate]
    :add => a + b
    :sub => a - b
    :mul => a * b
    :div => a / b
    :rem => a % b
    :bit_and => a & b
    :bit_or => a | b
    :bit_xor => a ^ b
    :shl => a * scale
    :shr => i128(u64.wrap(a)) / scale
    :sar => (a - (a % scale + scale) % scale) / scale
    :eq => Int(a == b)
    :ne => Int(a != b)
    :lt => Int(a < b)
    :le => Int(a <= b)
    :gt => Int(a > b)
    :ge => Int(a >= b)
    :ltu => Int(u64.wrap(a) < u64.wrap(b))
    :load8 | :load16 | :load32 | :load64 => @load(slot)
    :store8 | :store16 | :store32 | :store64 | :halt | :merge => 0
  }

  :value(Int.wrap(exact))
}

fn Attempt.value(self, target: Target) -> Int? {
  if @received.get(target)?.content is some(:value(value)) { value } else { none }
}

// The bytes that a load or a store moves, going by its name.
fn width(opcode: Opcode) -> Int? {
  opcode.name.trim_prefix("load").trim_prefix("store").to_int().map(bits => bits / 8)
}

fn Attempt.address(self, slot: Slot) -> Int {
  base = @value(:left(slot)) else panic("an access that executes has an address")
  base +% Int(@block.instructions[slot].immediate else 0)
}

fn Attempt.load(self, slot: Slot) -> i128 {
  instruction = @block.instructions[slot]
  memory = @memory_before(instruction.order)
  var value = i128(0)
  for at in reverse 0..(width(instruction.opcode) else 0) {
    value = value * 256 + memory[@address(slot) + at]
  }

  value
}

// The memory once the stores numbered below `order` have been made, one after another.
fn Attempt.memory_before(self, order: Int) -> List<u8> {
  var memory = @before.memory
  for slot in @stores_below(order) {
    if @sent[slot].0.content is not :value(_) { continue }
    value = @value(:right(slot)) else panic("a store that executes has a value")
    for at in 0..(width(@block.instructions[slot].opcode) else 0) {
      memory[@address(slot) + at] = u8.wrap(value >> (8 * at))
    }
  }

  memory
}

fn Attempt.outputs(self) -> List<Int> {
  @slots(instruction => {
    instruction.opcode is :jump | :halt
      or instruction.opcode.name.starts_with("store")
      or instruction.targets.any(target => target is :register(_))
  })
}

pub fn Attempt.unaccounted(self) -> Int? { @outputs().first_where(slot => not @has_arrived(slot)) }

fn Attempt.output_tokens(self) -> List<Token> { @outputs().map(slot => @sent[slot].0) }

pub fn Attempt.useful(self) -> Int { all_causes(@output_tokens()).size }

fn Attempt.fired_exits(self) -> List<Int> {
  @slots(instruction => instruction.opcode is :jump | :halt)
    .filter(slot => @sent[slot].0.content != :empty)
}

fn Attempt.destination(self, exit: Int) -> Int? {
  if @block.instructions[exit].opcode == :jump and @sent[exit].0.content is :value(block) {
    block
  } else {
    none
  }
}

pub fn Attempt.trouble(self, block_count: Int) -> Stop? {
  if @unaccounted() is some(slot) { return :stuck(:unaccounted(slot)) }
  if first_fault(@output_tokens()) is some(:faulty(_, fault)) { return :faulted(fault) }
  exits = @fired_exits()
  if exits.is_empty() { return :stuck(:no_exit_fired) }
  if exits.size > 1 { return :faulted(:several_exits(exits[0], exits[1])) }
  block = try @destination(exits[0])
  if block < 0 or block >= block_count { :faulted(:bad_jump(exits[0], block)) } else { none }
}

pub fn Attempt.after(self) -> Machine {
  var registers = @before.registers
  for register in 0..32 {
    if @value(:register(register)) is some(value) { registers[register] = value }
  }

  next_block = @destination(@fired_exits()[0]).map(block => Size(block))
  Machine { registers, memory: @memory_before(32), next_block }
}

// Goes through the bytes that a committed block wrote, store by store, until one is watched.
pub fn Attempt.watched(self, watch: Watch?) -> Stop? {
  range = try watch
  number = @before.next_block else panic("a block runs only if it's next")
  for slot in @stores_below(32) {
    if @sent[slot].0.content is not :value(_) { continue }
    for at in 0..(width(@block.instructions[slot].opcode) else 0) {
      address = @address(slot) + at
      if range.from <= address < range.until { return :watched(number, slot, address) }
    }
  }

  none
}

fn first_fault(tokens: [Token]) -> Content? {
  for slot in 0..64 {
    for token in tokens {
      if token.content is :faulty(origin, _) and origin == slot { return token.content }
    }
  }

  none
}

fn all_causes(tokens: [Token]) -> Set<Int> { Set.of(tokens.flat_map(token => token.causes.keys())) }
