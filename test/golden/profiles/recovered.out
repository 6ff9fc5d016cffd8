5 replicas, led by r0. A quick receipt takes 4, and an ordering takes 3.

     0 ms  ! lag r1 40
     0 ms  #1 set amina crop maize
    10 ms    #1 QUICK in 10 ms -> receipt (reveals nothing, and 4 of 5 replicas filed it at place 0)
    20 ms  ! lag r1 0
    20 ms  #2 set amina crop beans
    30 ms    #2 QUICK in 10 ms -> receipt (reveals nothing, and 4 of 5 replicas filed it at place 1)
    35 ms  #3 set amina town Meru
    45 ms    #3 QUICK in 10 ms -> receipt (reveals nothing, and 4 of 5 replicas filed it at place 0)
    60 ms  ! crash r0
   100 ms  #4 profile amina
   140 ms  r1 takes over for view 1, with reports from r1 r2 r3
   140 ms    r1 rebuilds amina's crop from r1 [#2 #1], r2 [#1 #2], r3 [#1 #2] -> [#1 #2]
   140 ms    r1 rebuilds amina's town from r1 [#3], r2 [#3], r3 [#3] -> [#3]
   180 ms    #4 SLOW in 80 ms -> crop "beans", town "Meru" (its answer reveals stored data)

     3 QUICK  a large quorum agreed on its place  median 10 ms
     1 SLOW   its answer reveals stored data      median 80 ms
Checked every answer and 1 recovery: no rule was broken.
