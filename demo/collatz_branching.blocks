; Counts in r2 the Collatz steps that take r1 to 1, with a block for each arm of the condition.

block choose writes r2
         read r2            -> count.left
  count: add #1             -> r2
         read r1            -> odd.left
  odd:   bit_and #1         -> up.predicate down.predicate
  up:    jump triple if_true
  down:  jump halve if_false

block triple writes r1
         read r1            -> times.left
  times: mul #3             -> plus.left
  plus:  add #1             -> r1
         jump choose

block halve writes r1
         read r1            -> half.left
  half:  shr #1             -> r1 more.left
  more:  ne #1              -> back.predicate done.predicate
  back:  jump choose if_true
  done:  halt if_false
