5 replicas, led by r0. A quick receipt takes 4, and an ordering takes 3.

     0 ms  #1 note amina aphids on the beans
    10 ms    #1 QUICK in 10 ms -> receipt (reveals nothing, and 4 of 5 replicas filed it at place 0)
    20 ms  #2 set amina crop maize
    30 ms    #2 QUICK in 10 ms -> receipt (reveals nothing, and 4 of 5 replicas filed it at place 0)
    40 ms  #3 note bao frost last night
    50 ms    #3 QUICK in 10 ms -> receipt (reveals nothing, and 4 of 5 replicas filed it at place 0)
    60 ms  #4 read amina notes
    65 ms    r0 orders amina's notes for #4 -> [#1 #4]
    80 ms    #4 SLOW in 20 ms -> "aphids on the beans" (its answer reveals stored data)
   100 ms  #5 change amina crop maize beans
   105 ms    r0 orders amina's crop for #5 -> [#2 #5]
   120 ms    #5 SLOW in 20 ms -> changed (its answer reveals stored data)
   140 ms  ! crash r4
   140 ms  #6 set bao town Kisumu
   150 ms    #6 QUICK in 10 ms -> receipt (reveals nothing, and 4 of 5 replicas filed it at place 0)
   160 ms  ! crash r3
   160 ms  #7 set bao crop rice
   195 ms    r0 orders bao's crop for #7 -> [#7]
   210 ms    #7 SLOW in 50 ms -> receipt (3 of 5 replicas replied in time, and it needed 4)

     4 QUICK  a large quorum agreed on its place  median 10 ms
     2 SLOW   its answer reveals stored data      median 20 ms
     1 SLOW   too few replicas replied in time    median 50 ms
Still unordered: #3 #6
Checked every answer and 0 recoveries: no rule was broken.
