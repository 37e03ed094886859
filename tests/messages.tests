// What a user reads when an image is refused or a run stops. src/assembler.tests has the rest.

import blockproc { Damaged, Flaw, Invalid, Stop }

fn damage_text(damage: Damaged) -> Text { "{damage}" }

test damage_text {
  :truncated(44)       => "the block at byte 44 is incomplete"
  :bad_header(44)      => "the block at byte 44 has a bad mark, version or size"
  :bad_instruction(56) => "there's no such instruction as the one at byte 56"
}

fn flaw_text(flaw: Flaw) -> Text { "{flaw}" }

test flaw_text {
  :no_exit                         => "it has no jump or halt"
  :missing_immediate(3)            => "instruction 3 needs an immediate"
  :unused_field(3)                 => "instruction 3 has an immediate, a number or a target that it can't use"
  :no_such_register(3)             => "instruction 3 reads a register that doesn't exist"
  :no_such_block(3)                => "instruction 3 jumps to a block that doesn't exist"
  :no_such_target(3, :register(5)) => "instruction 3 sends to the output r5, which the block doesn't have"
  :two_senders(:left(3))           => "the left operand of instruction 3 is sent two tokens"
  :no_sender(:predicate(3))        => "nothing sends to the predicate of instruction 3"
  :repeated_order(7)               => "two loads or stores have the number 7"
  :undeclared_store(7)             => "store 7 isn't declared"
  :missing_store(7)                => "store 7 is declared, but no store has that number"
}

test "a refusal names its block" {
  expect "{Invalid { block: 2, flaw: :no_exit }}" == "block 2: it has no jump or halt"
}

fn stop_text(stop: Stop) -> Text { "{stop}" }

test stop_text {
  :halted                        => "halted"
  :block_limit                   => "reached max_blocks"
  :bad_start                     => "started at a block that doesn't exist"
  :watched(4, 3, 9)              => "watched: instruction 3 of block 4 wrote address 9"
  :faulted(:division_by_zero(3)) => "faulted: instruction 3 divided by zero"
  :faulted(:bad_address(3, -8))  => "faulted: instruction 3 reached outside memory, at -8"
  :faulted(:bad_jump(3, 9))      => "faulted: instruction 3 jumped to block 9, which doesn't exist"
  :faulted(:several_exits(3, 5)) => "faulted: the exits at instructions 3 and 5 both fired"
  :stuck(:no_exit_fired)         => "stuck: no exit fired"
  :stuck(:unaccounted(3))        => "stuck: the output of instruction 3 never got a token"
}
