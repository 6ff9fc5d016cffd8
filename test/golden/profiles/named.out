5 replicas, led by r0. A quick receipt takes 4, and an ordering takes 3.

     0 ms  #1 set amina crop maize
    10 ms    #1 QUICK in 10 ms -> receipt (reveals nothing, and 4 of 5 replicas filed it at place 0)
    20 ms  #2 set amina acres 3
    30 ms    #2 QUICK in 10 ms -> receipt (reveals nothing, and 4 of 5 replicas filed it at place 0)
    40 ms  #3 set amina town Meru
    50 ms    #3 QUICK in 10 ms -> receipt (reveals nothing, and 4 of 5 replicas filed it at place 0)
    60 ms  #4 profile amina town phone crop
    65 ms    r0 orders amina's crop for #4 -> [#1]
    65 ms    r0 orders amina's town for #4 -> [#3]
    80 ms    #4 SLOW in 20 ms -> crop "maize", phone nothing, town "Meru" (its answer reveals stored data)
   100 ms  #5 read amina crop
   105 ms    r0 orders amina's crop for #5 -> [#5]
   120 ms    #5 SLOW in 20 ms -> "maize" (its answer reveals stored data)

     3 QUICK  a large quorum agreed on its place  median 10 ms
     2 SLOW   its answer reveals stored data      median 20 ms
Still unordered: #2
Checked every answer and 0 recoveries: no rule was broken.
