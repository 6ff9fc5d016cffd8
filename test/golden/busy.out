5 replicas, led by r0. A quick receipt takes 4, and an ordering takes 3.

     0 ms  #1 note amina aphids in plot 0
    10 ms    #1 QUICK in 10 ms -> receipt (reveals nothing, and 4 of 5 replicas filed it at place 0)
    20 ms  #2 read amina notes
    25 ms    r0 orders amina's notes for #2 -> [#1 #2]
    40 ms    #2 SLOW in 20 ms -> "aphids in plot 0" (its answer reveals stored data)
    50 ms  #3 note amina aphids in plot 1
    60 ms    #3 QUICK in 10 ms -> receipt (reveals nothing, and 4 of 5 replicas filed it at place 2)
    70 ms  #4 read amina notes
    75 ms    r0 orders amina's notes for #4 -> [#3 #4]
    90 ms    #4 SLOW in 20 ms -> "aphids in plot 0", "aphids in plot 1" (its answer reveals stored data)
   100 ms  #5 note amina aphids in plot 2
   110 ms    #5 QUICK in 10 ms -> receipt (reveals nothing, and 4 of 5 replicas filed it at place 4)
   120 ms  #6 read amina notes
   125 ms    r0 orders amina's notes for #6 -> [#5 #6]
   140 ms    #6 SLOW in 20 ms -> "aphids in plot 0", "aphids in plot 1", "aphids in plot 2" (its answer reveals stored data)
   150 ms  #7 note amina aphids in plot 3
   160 ms    #7 QUICK in 10 ms -> receipt (reveals nothing, and 4 of 5 replicas filed it at place 6)
   170 ms  #8 read amina notes
   175 ms    r0 orders amina's notes for #8 -> [#7 #8]
   190 ms    #8 SLOW in 20 ms -> "aphids in plot 0", "aphids in plot 1", "aphids in plot 2", "aphids in plot 3" (its answer reveals stored data)
   200 ms  #9 note amina aphids in plot 4
   210 ms    #9 QUICK in 10 ms -> receipt (reveals nothing, and 4 of 5 replicas filed it at place 8)
   220 ms  #10 read amina notes
   225 ms    r0 orders amina's notes for #10 -> [#9 #10]
   240 ms    #10 SLOW in 20 ms -> "aphids in plot 0", "aphids in plot 1", "aphids in plot 2", "aphids in plot 3", "aphids in plot 4" (its answer reveals stored data)
   250 ms  #11 note amina aphids in plot 5
   260 ms    #11 QUICK in 10 ms -> receipt (reveals nothing, and 4 of 5 replicas filed it at place 10)
   270 ms  #12 read amina notes
   275 ms    r0 orders amina's notes for #12 -> [#11 #12]
   290 ms    #12 SLOW in 20 ms -> 6 notes, ending "aphids in plot 1", "aphids in plot 2", "aphids in plot 3", "aphids in plot 4", "aphids in plot 5" (its answer reveals stored data)
   300 ms  #13 note amina aphids in plot 6
   310 ms    #13 QUICK in 10 ms -> receipt (reveals nothing, and 4 of 5 replicas filed it at place 12)
   320 ms  #14 read amina notes
   325 ms    r0 orders amina's notes for #14 -> [#13 #14]
   340 ms    #14 SLOW in 20 ms -> 7 notes, ending "aphids in plot 2", "aphids in plot 3", "aphids in plot 4", "aphids in plot 5", "aphids in plot 6" (its answer reveals stored data)

     7 QUICK  a large quorum agreed on its place  median 10 ms
     7 SLOW   its answer reveals stored data      median 20 ms
Checked every answer and 0 recoveries: no rule was broken.
