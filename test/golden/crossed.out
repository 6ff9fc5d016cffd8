5 replicas, led by r0. A quick receipt takes 4, and an ordering takes 3.

     0 ms  ! lag r2 5
     0 ms  ! lag r3 4
     0 ms  #1 note amina a
     1 ms  ! lag r2 0
     1 ms  #2 note amina b
     2 ms  ! lag r3 0
     2 ms  #3 note amina c
    12 ms    #3 QUICK in 10 ms -> receipt (reveals nothing, and every replica filed it, at different places)
    15 ms    #1 QUICK in 15 ms -> receipt (reveals nothing, and every replica filed it, at different places)
    15 ms    #2 QUICK in 14 ms -> receipt (reveals nothing, and every replica filed it, at different places)
    40 ms  ! crash r0
   120 ms  r1 takes over for view 1, with reports from r1 r2 r3
   120 ms    r1 rebuilds amina's notes from r1 [#1 #2 #3], r2 [#2 #3 #1], r3 [#3 #1 #2] -> [#1 #2 #3]
   200 ms  ! lag r2 4
   200 ms  #4 note amina d
   201 ms  ! lag r2 0
   201 ms  #5 note amina e
   235 ms    r1 orders amina's notes for #4 -> [#4]
   236 ms    r1 orders amina's notes for #5 -> [#5]
   250 ms    #4 SLOW in 50 ms -> receipt (its places differ, and not every replica replied in time)
   251 ms    #5 SLOW in 50 ms -> receipt (its places differ, and not every replica replied in time)
   300 ms  #6 read amina notes
   305 ms    r1 orders amina's notes for #6 -> [#6]
   320 ms    #6 SLOW in 20 ms -> "a", "b", "c", "d", "e" (its answer reveals stored data)

     3 QUICK  every replica filed it              median 14 ms
     1 SLOW   its answer reveals stored data      median 20 ms
     2 SLOW   replicas disagreed on its place     median 50 ms
Checked every answer and 1 recovery: no rule was broken.
