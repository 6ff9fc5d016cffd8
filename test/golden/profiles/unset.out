5 replicas, led by r0. A quick receipt takes 4, and an ordering takes 3.

     0 ms  #1 read amina phone
     5 ms    r0 orders amina's phone for #1 -> [#1]
    20 ms    #1 SLOW in 20 ms -> nothing (its answer reveals stored data)
    30 ms  #2 change amina crop maize beans
    35 ms    r0 orders amina's crop for #2 -> [#2]
    50 ms    #2 SLOW in 20 ms -> not changed, found nothing (its answer reveals stored data)
    60 ms  #3 profile amina
    80 ms    #3 SLOW in 20 ms -> no fields (its answer reveals stored data)
    90 ms  #4 set amina profile "new"
   100 ms    #4 QUICK in 10 ms -> receipt (reveals nothing, and 4 of 5 replicas filed it at place 0)
   110 ms  #5 set amina Zone 4
   120 ms    #5 QUICK in 10 ms -> receipt (reveals nothing, and 4 of 5 replicas filed it at place 0)
   130 ms  #6 change amina acres - 3
   135 ms    r0 orders amina's acres for #6 -> [#6]
   150 ms    #6 SLOW in 20 ms -> changed (its answer reveals stored data)
   160 ms  #7 profile amina
   165 ms    r0 orders amina's Zone for #7 -> [#5]
   165 ms    r0 orders amina's profile for #7 -> [#4]
   180 ms    #7 SLOW in 20 ms -> Zone "4", acres "3", profile "\"new\"" (its answer reveals stored data)

     2 QUICK  a large quorum agreed on its place  median 10 ms
     5 SLOW   its answer reveals stored data      median 20 ms
Checked every answer and 0 recoveries: no rule was broken.
