5 replicas, led by r0. A quick receipt takes 4, and an ordering takes 3.

     0 ms  #1 set amina crop maize
    10 ms    #1 QUICK in 10 ms -> receipt (reveals nothing, and 4 of 5 replicas filed it at place 0)
    20 ms  #2 set amina town Kisumu
    30 ms    #2 QUICK in 10 ms -> receipt (reveals nothing, and 4 of 5 replicas filed it at place 0)
   100 ms  #3 change amina crop maize beans
   101 ms  #4 profile amina
   103 ms  #5 set amina town Meru
   104 ms  #6 set amina acres 3
   105 ms    r0 orders amina's crop for #3 -> [#1 #3]
   106 ms    r0 orders amina's town for #4 -> [#2]
   113 ms    #5 QUICK in 10 ms -> receipt (reveals nothing, and 4 of 5 replicas filed it at place 1)
   114 ms    #6 QUICK in 10 ms -> receipt (reveals nothing, and 4 of 5 replicas filed it at place 0)
   120 ms    #3 SLOW in 20 ms -> changed (its answer reveals stored data)
   121 ms    #4 SLOW in 20 ms -> crop "beans", town "Kisumu" (its answer reveals stored data)

     4 QUICK  a large quorum agreed on its place  median 10 ms
     2 SLOW   its answer reveals stored data      median 20 ms
Still unordered: #5 #6
Checked every answer and 0 recoveries: no rule was broken.
