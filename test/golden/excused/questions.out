5 replicas, led by r0. A quick receipt takes 4, and an ordering takes 3.

     0 ms  #1 set amina crop maize
    10 ms    #1 QUICK in 10 ms -> receipt (reveals nothing, and 4 of 5 replicas filed it at place 0)
    20 ms  ! crash r3
    20 ms  ! crash r4
    20 ms  ! excuse r3 r4
    30 ms  #2 change amina crop maize beans
    35 ms    r0 orders amina's crop for #2 -> [#1 #2]
    50 ms    #2 SLOW in 20 ms -> changed (its answer reveals stored data)
    60 ms  #3 profile amina
    80 ms    #3 SLOW in 20 ms -> crop "beans" (its answer reveals stored data)

     1 QUICK  a large quorum agreed on its place  median 10 ms
     2 SLOW   its answer reveals stored data      median 20 ms
Checked every answer and 0 recoveries: no rule was broken.
