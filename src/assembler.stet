// Reads blocks from the text form that ISA.md describes.

import ./isa { Block, Condition, Instruction, Opcode, Order, Register, Slot, Target, slot_count }

pub table Mistake | complaint: Str {
  outside_block   | "comes before any block"
  missing_name    | "needs a name"
  missing_opcode  | "needs an instruction after it"
  unknown_opcode  | "isn't an opcode"
  unknown_name    | "isn't defined"
  repeated        | "is given twice"
  unexpected      | "doesn't belong here"
  bad_number      | "isn't a number that fits here"
  bad_register    | "isn't a register from r0 to r31"
  bad_target      | "doesn't end in .left, .right or .predicate"
  target_count    | "needs one or two targets after it"
  block_too_long  | "doesn't fit, as a block holds 64 instructions"
  reserved_name   | "can't name a block, as it means something else after `jump`"
}

pub data SyntaxError { line: Int, word: Text, mistake: Mistake }

pub SyntaxError is Shown {
  fn text(self) -> Text { "line {@line}: `{@word}` {@mistake.complaint}" }
}

// A line that isn't blank, without its comment.
type Line { number: Int, words: List<Text> } where words.size > 0
  claim every word in @words { word.size > 0 }

// The lines of one block.
type Section { header: Line, body: List<Line> }

// What a word means after an opcode. A name is a register's or a block's.
type Role = arrow | condition(Condition) | order(digits: Str) | number(digits: Str) | name

fn role_of(word: Str) -> Role {
  if word.strip_prefix("@") is some(digits) { return :order(digits) }
  if word.strip_prefix("#") is some(digits) { return :number(digits) }
  match word {
    "->" => :arrow
    "if_true" => :condition(:if_true)
    "if_false" => :condition(:if_false)
    else => :name
  }
}

pub fn assemble(source: Str) -> List<Block> fails SyntaxError {
  claim if fails error { quotes_its_line(error, source.lines()) }

  sections = split_sections(source)
  var block_numbers = Map<Text, Int>()
  for number, section in sections {
    name = section.header.words.get(1) else fail section.header.error("block", :missing_name)
    if role_of(name) is not :name { fail section.header.error(name, :reserved_name) }
    if block_numbers.has(name) { fail section.header.error(name, :repeated) }
    block_numbers[name] = number
  }

  // With `map`, the proof couldn't use what `parse_block` claims of its failures.
  var blocks = List<Block>(), deferred: SyntaxError? = none
  for section in sections {
    invariant if deferred is some(error) { quotes_its_line(error, source.lines()) }

    blocks.push(parse_block(section, block_numbers, edit deferred))
  }

  if deferred is some(error) { fail error }
  blocks
}

fn split_sections(source: Str) -> List<Section> {
  claim if fails error { quotes_its_line(error, source.lines()) }
  claim if succeeds {
    every section in result {
      section.header.words[0] == "block"
        and section.header.is_from(source.lines())
        and every line in section.body { line.is_from(source.lines()) }
    }
  }

  var sections = List<Section>()
  for index, text in source.lines() {
    words: List<Text> = text.cut(';').0.words().map(word => copy word)
    if words.is_empty() { continue }
    line = Line { number: index + 1, words }
    if line.words[0] == "block" {
      sections.push(Section { header: line, body: [] })
    } else {
      edit section = sections.last() else fail line.error(line.words[0], :outside_block)
      section.body.push(line)
    }
  }

  sections
}

// `deferred` keeps the first of the mistakes that are reported only if the text has no other.
fn parse_block(
  section: Section,
  block_numbers: Map<Text, Int>,
  edit deferred: SyntaxError?,
) -> Block {
  claim if fails error { section.is_quoted_by(error) }
  claim deferred == old deferred or (deferred is some(error) and section.is_quoted_by(error))

  (writes, stores) = section.header.declarations()
  if section.body.get(slot_count) is some(line) { fail line.error(line.words[0], :block_too_long) }

  var labels = Map<Text, Slot>()
  for slot, line in section.body {
    label = line.label() else continue
    if label.is_empty() {
      // A label needs a name. It's recorded all the same, so that `.left` isn't blamed for that.
      if deferred is none { deferred = line.error(line.words[0], :unexpected) }
    } else if labels.has(label) {
      fail line.error(label, :repeated)
    }

    labels[label] = slot
  }

  instructions = section.body.map(line => line.instruction(labels, block_numbers))
  Block { writes, stores, instructions }
}

// Returns the masks of the registers and the stores in a line such as "block b writes r1 stores 0".
fn Line.declarations(self) -> (u32, u32) {
  claim if fails error { @is_quoted_by(error) }

  var writes = u32(0), stores = u32(0)
  var heading: Str = ""
  for at in 2..@words.size {
    word = @words[at][..]
    if word is "writes" | "stores" {
      heading = word
      continue
    }

    match heading {
      "writes" => writes |= u32(1) << @register(word)
      "stores" => stores |= u32(1) << (parse_order(word) else fail @error(word, :bad_number))
      else => fail @error(word, :unexpected)
    }
  }

  (writes, stores)
}

fn Line.label(self) -> Str? { @words[0].strip_suffix(":") }

fn Line.instruction(self, labels: Map<Text, Slot>, block_numbers: Map<Text, Int>) -> Instruction {
  claim if fails error { @is_quoted_by(error) }

  words = @words[Int(@label() is not none)..]
  name = words.first() else fail @error(@words[0], :missing_opcode)
  opcode = Opcode.from_name(name) else fail @error(name, :unknown_opcode)
  rest = words[1..]
  arrow = rest.find_where(word => role_of(word) is :arrow)
    else return @fields(opcode, rest, block_numbers)
  instruction = @fields(opcode, rest[..arrow], block_numbers)
  targets: [Target; 2] = match rest[arrow + 1..] {
    [only] => [@target(only, labels), :nowhere]
    [first, second] => [@target(first, labels), @target(second, labels)]
    else => fail @error("->", :target_count)
  }

  Instruction { ..instruction, targets }
}

// Reads the words between an opcode and its arrow, which may come in any order.
fn Line.fields(self, opcode: Opcode, words: [Text], block_numbers: Map<Text, Int>) -> Instruction {
  proved require every word in words { @words.has(word) }
  claim if fails error { @is_quoted_by(error) }

  var instruction = Instruction { opcode }, has_order = false
  for word in words {
    role = role_of(word)
    if role is :condition(condition) {
      if instruction.condition != :always { fail @error(word, :unexpected) }
      instruction.condition = condition
    } else if role is :order(digits) {
      if has_order { fail @error(word, :unexpected) }
      instruction.order = parse_order(digits) else fail @error_in(word, digits, :bad_number)
      has_order = true
    } else {
      if instruction.immediate is not none { fail @error(word, :unexpected) }
      instruction.immediate = @immediate(opcode, word, block_numbers)
    }
  }

  instruction
}

fn Line.immediate(self, opcode: Opcode, word: Str, block_numbers: Map<Text, Int>) -> i32 {
  number: Int = if role_of(word) is :number(digits) {
    digits.to_int() else fail @error(word, :bad_number)
  } else {
    match opcode {
      :read => @register(word)
      :jump => block_numbers.get(word) else fail @error(word, :unknown_name)
      else => fail @error(word, :unexpected)
    }
  }

  i32.of(number) else fail @error(word, :bad_number)
}

fn Line.target(self, word: Str, labels: Map<Text, Slot>) -> Target {
  (label, suffix) = word.cut_last('.')
  input = suffix else return :register(@register(word))
  slot = labels.get(label) else fail @error_in(word, label, :unknown_name)
  match input {
    "left" => :left(slot)
    "right" => :right(slot)
    "predicate" => :predicate(slot)
    else => fail @error(word, :bad_target)
  }
}

fn Line.register(self, word: Str) -> Register {
  parse_register(word) else fail @error(word, :bad_register)
}

fn parse_register(word: Str) -> Register? {
  digits = try word.strip_prefix("r")
  Register.of(try digits.parse_digits(10))
}

fn parse_order(digits: Str) -> Order? { Order.of(try digits.parse_digits(10)) }

fn Line.error(self, word: Str, mistake: Mistake) -> SyntaxError {
  SyntaxError { line: @number, word, mistake }
}

// Quotes the part of a word that's at fault, or the whole word if that part is empty.
fn Line.error_in(self, word: Str, part: Str, mistake: Mistake) -> SyntaxError {
  @error(if part.is_empty() { word } else { part }, mistake)
}

// The error quotes all or part of a word on the line that it names, and never nothing.
pub spec fn quotes_its_line(error: SyntaxError, lines: [Str]) -> Bool {
  lines.get(error.line - 1) is some(text)
    and any word in words_of(text) { is_quote_from(word, error.word) }
}

// A comment's words don't count.
spec fn words_of(text: Str) -> List<List<u8>> { text.bytes.cut(';').0.word_list() }

spec fn is_quote_from(word: [u8], quote: [u8]) -> Bool {
  quote.size > 0 and (word.starts_with(quote) or word.ends_with(quote))
}

spec fn Section.is_quoted_by(self, error: SyntaxError) -> Bool {
  @header.is_quoted_by(error) or any line in @body { line.is_quoted_by(error) }
}

spec fn Line.is_quoted_by(self, error: SyntaxError) -> Bool {
  error.line == @number and any word in @words { is_quote_from(word, error.word) }
}

// The line's words are on the line of the source that has its number.
spec fn Line.is_from(self, lines: [Str]) -> Bool {
  lines.get(@number - 1) is some(text) and every word in @words { words_of(text).has(word) }
}
