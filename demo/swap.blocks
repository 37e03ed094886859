; Swaps the bytes at the addresses in r1 and r2, and counts the swap in r3.

block swap writes r3 stores 2 3
          read r1    -> get_a.left put_a.left
          read r2    -> get_b.left put_b.left
  get_a:  load8 @0   -> put_b.right
  get_b:  load8 @1   -> put_a.right
  put_a:  store8 @2
  put_b:  store8 @3
          read r3    -> count.left
  count:  add #1     -> r3
          halt
