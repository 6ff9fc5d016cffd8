5 replicas, led by r0. A quick receipt takes 4, and an ordering takes 3.

     0 ms  ! excuse r1
     0 ms  #1 set amina crop maize
    10 ms    #1 QUICK in 10 ms -> receipt (reveals nothing, and 4 of 5 replicas filed it at place 0)
    60 ms  ! crash r0
   140 ms  r1 takes over for view 1, with reports from r1 r2 r3
   140 ms    r1 rebuilds amina's crop from r1 [#1], r2 [#1], r3 [#1] -> [#1]
   200 ms  #2 read amina crop
   205 ms    r1 orders amina's crop for #2 -> [#2]
   220 ms    #2 SLOW in 20 ms -> "maize" (its answer reveals stored data)

     1 QUICK  a large quorum agreed on its place  median 10 ms
     1 SLOW   its answer reveals stored data      median 20 ms
Checked every answer and 1 recovery: no rule was broken.
