5 replicas, led by r0. A quick receipt takes 4, and an ordering takes 3.

     0 ms  ! crash r4
     0 ms  ! excuse r4
     0 ms  #1 set amina crop maize
    10 ms    #1 QUICK in 10 ms -> receipt (reveals nothing, and 4 of 5 replicas filed it at place 0)
    20 ms  #2 note amina armyworm on the east plot
    30 ms    #2 QUICK in 10 ms -> receipt (reveals nothing, and 4 of 5 replicas filed it at place 0)
    40 ms  #3 read amina crop
    45 ms    r0 orders amina's crop for #3 -> [#1 #3]
    60 ms    #3 SLOW in 20 ms -> "maize" (its answer reveals stored data)

     2 QUICK  a large quorum agreed on its place  median 10 ms
     1 SLOW   its answer reveals stored data      median 20 ms
Still unordered: #2
Checked every answer and 0 recoveries: no rule was broken.
