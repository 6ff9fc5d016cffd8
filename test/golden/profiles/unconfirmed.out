5 replicas, led by r0. A quick receipt takes 4, and an ordering takes 3.

     0 ms  #1 set amina crop maize
    10 ms    #1 QUICK in 10 ms -> receipt (reveals nothing, and 4 of 5 replicas filed it at place 0)
    20 ms  #2 profile amina
    25 ms    r0 orders amina's crop for #2 -> [#1]
    40 ms    #2 SLOW in 20 ms -> crop "maize" (its answer reveals stored data)
    60 ms  ! crash r2
    60 ms  ! crash r3
    60 ms  ! crash r4
   100 ms  #3 profile amina
   130 ms  #4 profile bao

     1 QUICK  a large quorum agreed on its place  median 10 ms
     1 SLOW   its answer reveals stored data      median 20 ms
Unanswered when the run ended at 5130 ms: #3 #4
Checked every answer and 0 recoveries: no rule was broken.
