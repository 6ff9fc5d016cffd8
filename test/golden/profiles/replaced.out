5 replicas, led by r0. A quick receipt takes 4, and an ordering takes 3.

     0 ms  ! split r0
    80 ms  r1 takes over for view 1, with reports from r1 r2 r3
   200 ms  ! lag r0 1000
   200 ms  #1 set amina crop maize
   210 ms    #1 QUICK in 10 ms -> receipt (reveals nothing, and 4 of 5 replicas filed it at place 0)
   220 ms  ! lag r0 0
   300 ms  #2 profile amina
   305 ms    r1 orders amina's crop for #2 -> [#1]
   320 ms    #2 SLOW in 20 ms -> crop "maize" (its answer reveals stored data)

     1 QUICK  a large quorum agreed on its place  median 10 ms
     1 SLOW   its answer reveals stored data      median 20 ms
Checked every answer and 1 recovery: no rule was broken.
