; Counts in r2 the Collatz steps that take r1 to 1, with both arms of the condition in one block.

block step writes r1 r2
         read r1            -> odd.left fork.left
  odd:   bit_and #1         -> times.predicate half.predicate
  fork:  move               -> times.left half.left
  times: mul #3 if_true     -> plus.left
  plus:  add #1             -> next.left
  half:  shr #1 if_false    -> next.right
  next:  merge              -> r1 more.left
  more:  ne #1              -> back.predicate done.predicate
  back:  jump step if_true
  done:  halt if_false
         read r2            -> count.left
  count: add #1             -> r2
