// A processor that fetches and commits whole blocks of instructions. ISA.md describes it.

pub module

// No bytes that a program loads, and no block that it runs, can crash or hang it.
must not panic
must terminate
must be proved

import ./src/assembler { quotes_its_line }
import ./src/binary { is_image_of }
import ./src/checker
import ./src/isa
import ./src/machine
import ./src/program
import ./src/timing
import ./src/watch
import ./src/report

// Blocks, as a compiler builds them.
pub type Block = isa.Block
pub type Instructions = isa.Instructions
pub type Instruction = isa.Instruction
pub type Opcode = isa.Opcode
pub type Kind = isa.Kind
pub type Condition = isa.Condition
pub type Target = isa.Target
pub type Slot = isa.Slot
pub type Register = isa.Register
pub type Order = isa.Order

// Running them.
pub type Program = program.Program
pub type Report = report.Report
pub type Stop = report.Stop
pub type Machine = machine.Machine
pub type Fault = machine.Fault
pub type Stuck = machine.Stuck
pub type Timing = timing.Timing
pub type PerCycle = timing.PerCycle
pub type Latency = timing.Latency
pub type InFlight = timing.InFlight
pub type Predictor = timing.Predictor
pub type Watch = watch.Watch
pub const max_blocks_per_run: Int = report.max_blocks_per_run

// Why they may be refused.
pub type SyntaxError = assembler.SyntaxError
pub type Mistake = assembler.Mistake
pub type Damaged = binary.Damaged
pub type Invalid = program.Invalid
pub type Flaw = checker.Flaw

// Reads blocks from their text form, without checking how their instructions are connected.
pub fn assemble(source: Str) -> List<Block> fails SyntaxError {
  claim if fails error { quotes_its_line(error, source.lines()) }

  assembler.assemble(source)
}

// Writes blocks in the binary format, without checking them.
pub fn encode(blocks: [Block]) -> List<u8> {
  claim is_image_of(result, blocks)

  binary.encode(blocks)
}

// Reads blocks from the binary format, without checking how their instructions are connected.
pub fn decode(image: [u8]) -> List<Block> fails Damaged {
  // It returns the blocks that the image holds, and refuses only bytes that are the image of none.
  claim if succeeds { is_image_of(image, result) }
  claim every written: List<Block> {
    if is_image_of(image, written) { succeeds and result == written }
  }

  binary.decode(image)
}

pub proof fn images_read_back(blocks: List<Block>) {
  claim decode(encode(blocks)) returns read and read == blocks
}

// So `decode` ignores no byte and no bit.
pub proof fn images_write_back(image: [u8]) {
  claim if decode(image) returns blocks { encode(blocks) == image }

  if decode(image) returns blocks { binary.blocks_have_one_image(encode(blocks), image, blocks) }
}

// `Program.load` is `decode` and then `Program.new`.
pub proof fn loading_decodes(image: [u8]) {
  claim if Program.load(image) returns loaded { loaded.source() == decode(image) }
  claim if decode(image) returns blocks {
    (Program.load(image) succeeds) == (Program.new(blocks) succeeds)
  }
}
