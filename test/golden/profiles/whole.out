5 replicas, led by r0. A quick receipt takes 4, and an ordering takes 3.

     0 ms  #1 set amina town Kisumu
    10 ms    #1 QUICK in 10 ms -> receipt (reveals nothing, and 4 of 5 replicas filed it at place 0)
    20 ms  #2 set amina crop maize
    30 ms    #2 QUICK in 10 ms -> receipt (reveals nothing, and 4 of 5 replicas filed it at place 0)
    40 ms  #3 set amina crop beans
    50 ms    #3 QUICK in 10 ms -> receipt (reveals nothing, and 4 of 5 replicas filed it at place 1)
    60 ms  #4 note amina aphids
    70 ms    #4 QUICK in 10 ms -> receipt (reveals nothing, and 4 of 5 replicas filed it at place 0)
    80 ms  #5 set bao crop rice
    90 ms    #5 QUICK in 10 ms -> receipt (reveals nothing, and 4 of 5 replicas filed it at place 0)
   100 ms  #6 profile amina
   105 ms    r0 orders amina's crop for #6 -> [#2 #3]
   105 ms    r0 orders amina's town for #6 -> [#1]
   120 ms    #6 SLOW in 20 ms -> crop "beans", town "Kisumu" (its answer reveals stored data)
   140 ms  #7 set amina crop rice
   150 ms    #7 QUICK in 10 ms -> receipt (reveals nothing, and 4 of 5 replicas filed it at place 2)
   160 ms  #8 profile amina
   165 ms    r0 orders amina's crop for #8 -> [#7]
   180 ms    #8 SLOW in 20 ms -> crop "rice", town "Kisumu" (its answer reveals stored data)
   200 ms  #9 profile amina
   220 ms    #9 SLOW in 20 ms -> crop "rice", town "Kisumu" (its answer reveals stored data)

     6 QUICK  a large quorum agreed on its place  median 10 ms
     3 SLOW   its answer reveals stored data      median 20 ms
Still unordered: #4 #5
Checked every answer and 0 recoveries: no rule was broken.
