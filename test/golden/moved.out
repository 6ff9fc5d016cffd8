5 replicas, led by r0. A quick receipt takes 4, and an ordering takes 3.

     0 ms  #1 set amina crop maize
     0 ms  #2 set amina town Kisumu
    10 ms    #1 QUICK in 10 ms -> receipt (reveals nothing, and 4 of 5 replicas filed it at place 0)
    10 ms    #2 QUICK in 10 ms -> receipt (reveals nothing, and 4 of 5 replicas filed it at place 0)
   100 ms  #3 read amina town
   100 ms  #4 profile amina
   100 ms  ! lag r0 40
   100 ms  #5 read amina crop
   100 ms  #6 profile amina
   100 ms  ! lag r0 0
   105 ms    r0 orders amina's town for #3 -> [#2 #3]
   105 ms    r0 orders amina's crop for #4 -> [#1]
   110 ms  #7 set amina town Meru
   120 ms    #7 QUICK in 10 ms -> receipt (reveals nothing, and 4 of 5 replicas filed it at place 2)
   120 ms    #3 SLOW in 20 ms -> "Kisumu" (its answer reveals stored data)
   120 ms    #4 SLOW in 20 ms -> crop "maize", town "Kisumu" (its answer reveals stored data)
   125 ms  #8 set amina crop rice
   135 ms    #8 QUICK in 10 ms -> receipt (reveals nothing, and 4 of 5 replicas filed it at place 1)
   145 ms    r0 orders amina's crop for #5 -> [#8 #5]
   145 ms    r0 orders amina's town for #6 -> [#7]
   160 ms    #5 SLOW in 60 ms -> "rice" (its answer reveals stored data)
   160 ms    #6 SLOW in 60 ms -> crop "rice", town "Meru" (its answer reveals stored data)

     4 QUICK  a large quorum agreed on its place  median 10 ms
     4 SLOW   its answer reveals stored data      median 60 ms
Checked every answer and 0 recoveries: no rule was broken.
