5 replicas, led by r0. A quick receipt takes 4, and an ordering takes 3.

     0 ms  ! jitter 4
     0 ms  ! loss 1
     0 ms  ! repeat 1
     0 ms  #1 set carlos crop beans
     4 ms  #2 change bao crop beans beans
     9 ms    r0 orders bao's crop for #2 -> [#2]
    14 ms  #3 note carlos blight in plot 3
    15 ms    #1 QUICK in 15 ms -> receipt (reveals nothing, and 4 of 5 replicas filed it at place 0)
    22 ms  #4 set carlos town Meru
    27 ms    #2 SLOW in 23 ms -> not changed, found nothing (its answer reveals stored data)
    29 ms    #3 QUICK in 15 ms -> receipt (reveals nothing, and 4 of 5 replicas filed it at place 0)
    32 ms  #5 change carlos crop maize maize
    38 ms    #4 QUICK in 16 ms -> receipt (reveals nothing, and 4 of 5 replicas filed it at place 0)
    38 ms    r0 orders carlos's crop for #5 -> [#1 #5]
    40 ms  #6 set amina crop maize
    42 ms  #7 set carlos crop maize
    57 ms    #6 QUICK in 17 ms -> receipt (reveals nothing, and 4 of 5 replicas filed it at place 0)
    58 ms    #7 QUICK in 16 ms -> receipt (reveals nothing, and 4 of 5 replicas filed it at place 2)
    61 ms  #8 note amina frost in plot 8
    61 ms    #5 SLOW in 29 ms -> not changed, found "beans" (its answer reveals stored data)
    76 ms  #9 read carlos crop
    78 ms    #8 QUICK in 17 ms -> receipt (reveals nothing, and 5 of 5 replicas filed it at place 0)
    81 ms  #10 set carlos crop rice
    82 ms    r0 orders carlos's crop for #9 -> [#7 #9]
    99 ms    #10 QUICK in 18 ms -> receipt (reveals nothing, and every replica filed it, at different places)
   100 ms  #11 note amina weevils in plot 11
   105 ms    #9 SLOW in 29 ms -> "maize" (its answer reveals stored data)
   111 ms  #12 note bao frost in plot 12
   113 ms    #11 QUICK in 13 ms -> receipt (reveals nothing, and 4 of 5 replicas filed it at place 1)
   121 ms  #13 note amina drought in plot 13
   128 ms    #12 QUICK in 17 ms -> receipt (reveals nothing, and 4 of 5 replicas filed it at place 0)
   137 ms    #13 QUICK in 16 ms -> receipt (reveals nothing, and 4 of 5 replicas filed it at place 2)
   139 ms  #14 note amina drought in plot 14
   146 ms  #15 set bao crop rice
   152 ms  #16 note carlos weevils in plot 16
   155 ms    #14 QUICK in 16 ms -> receipt (reveals nothing, and 4 of 5 replicas filed it at place 3)
   159 ms    #15 QUICK in 13 ms -> receipt (reveals nothing, and 4 of 5 replicas filed it at place 1)
   162 ms  #17 set bao crop maize
   167 ms    #16 QUICK in 15 ms -> receipt (reveals nothing, and 4 of 5 replicas filed it at place 1)
   168 ms  #18 read amina crop
   170 ms  #19 read amina notes
   173 ms    r0 orders amina's crop for #18 -> [#6 #18]
   177 ms    r0 orders amina's notes for #19 -> [#8 #11 #13 #14 #19]
   178 ms    #17 QUICK in 16 ms -> receipt (reveals nothing, and 4 of 5 replicas filed it at place 2)
   184 ms  #20 note bao drought in plot 20
   193 ms  #21 set amina crop beans
   193 ms    #18 SLOW in 25 ms -> "maize" (its answer reveals stored data)
   197 ms    #19 SLOW in 27 ms -> "frost in plot 8", "weevils in plot 11", "drought in plot 13", "drought in plot 14" (its answer reveals stored data)
   202 ms    #20 QUICK in 18 ms -> receipt (reveals nothing, and 4 of 5 replicas filed it at place 1)
   208 ms    #21 QUICK in 15 ms -> receipt (reveals nothing, and 4 of 5 replicas filed it at place 2)
   211 ms  #22 note bao frost in plot 22
   211 ms  #23 set bao crop beans
   217 ms  #24 note amina blight in plot 24
   226 ms    #22 QUICK in 15 ms -> receipt (reveals nothing, and 4 of 5 replicas filed it at place 2)
   227 ms    #23 QUICK in 16 ms -> receipt (reveals nothing, and 4 of 5 replicas filed it at place 3)
   233 ms  #25 set amina crop beans
   233 ms    #24 QUICK in 16 ms -> receipt (reveals nothing, and 4 of 5 replicas filed it at place 5)
   235 ms  #26 read bao notes
   242 ms    r0 orders bao's notes for #26 -> [#12 #20 #22 #26]
   247 ms    #25 QUICK in 14 ms -> receipt (reveals nothing, and 4 of 5 replicas filed it at place 3)
   252 ms  #27 read bao notes
   260 ms    r0 orders bao's notes for #27 -> [#27]
   262 ms    #26 SLOW in 27 ms -> "frost in plot 12", "drought in plot 20", "frost in plot 22" (its answer reveals stored data)
   264 ms  #28 note carlos blight in plot 28
   264 ms  #29 change bao crop rice beans
   266 ms  ! crash r0
   277 ms  #30 set amina town Nakuru
   282 ms  #31 note amina aphids in plot 31
   295 ms  #32 note amina blight in plot 32
   300 ms  #33 note amina blight in plot 33
   310 ms  #34 read bao notes
   323 ms  #35 set bao town Meru
   325 ms  ! loss 25
   341 ms  #36 note bao weevils in plot 36
   360 ms  #37 note amina weevils in plot 37
   370 ms  #38 set amina town Nakuru
   376 ms  r1 takes over for view 1, with reports from r1 r2 r3
   376 ms    r1 rebuilds carlos's crop from r1 [#10], r2 [#10], r3 [#10] -> [#10]
   376 ms    r1 rebuilds bao's crop from r1 [#15 #17 #23], r2 [#15 #17 #23], r3 [#15 #17 #23] -> [#15 #17 #23]
   376 ms    r1 rebuilds carlos's notes from r1 [#3 #16 #28], r2 [#3 #16 #28], r3 [#3 #16 #28] -> [#3 #16 #28]
   376 ms    r1 rebuilds carlos's town from r1 [#4], r2 [#4], r3 [#4] -> [#4]
   376 ms    r1 rebuilds amina's crop from r1 [#21 #25], r2 [#21 #25], r3 [#21 #25] -> [#21 #25]
   376 ms    r1 rebuilds amina's notes from r1 [#24 #31 #32 #33], r2 [#24 #31 #32 #33 #37], r3 [#24 #31 #32 #33] -> [#24 #31 #32 #33]
   376 ms    r1 rebuilds bao's notes from r1 [], r2 [], r3 [#36] -> []
   376 ms    r1 rebuilds amina's town from r1 [#30], r2 [#30], r3 [#30] -> [#30]
   376 ms    r1 rebuilds bao's town from r1 [#35], r2 [#35], r3 [#35] -> [#35]
   376 ms    r1 orders bao's notes for #36 -> [#36]
   377 ms  #39 read bao crop
   380 ms  #40 note amina rust in plot 40
   382 ms    r1 orders bao's crop for #39 -> [#39]
   389 ms    r1 orders bao's crop for #29 -> [#29]
   399 ms    r1 orders amina's notes for #37 -> [#40 #37]
   407 ms    r1 orders amina's town for #38 -> [#38]
   410 ms    #29 SLOW in 146 ms -> not changed, found "beans" (its answer reveals stored data)
   411 ms    #27 SLOW in 159 ms -> "frost in plot 12", "drought in plot 20", "frost in plot 22" (its answer reveals stored data)
   428 ms    #35 SLOW in 105 ms -> receipt (3 of 5 replicas replied in time, and it needed 4)
   435 ms    r1 orders bao's notes for #34 -> [#34]
   437 ms    #37 SLOW in 77 ms -> receipt (1 of 5 replicas replied in time, and it needed 4)
   439 ms    #31 SLOW in 157 ms -> receipt (the leader didn't reply in time)
   440 ms    #36 SLOW in 99 ms -> receipt (1 of 5 replicas replied in time, and it needed 4)
   441 ms    #30 SLOW in 164 ms -> receipt (the leader didn't reply in time)
   446 ms  ! loss 1
   459 ms    #32 SLOW in 164 ms -> receipt (the leader didn't reply in time)
   463 ms    #33 SLOW in 163 ms -> receipt (the leader didn't reply in time)
   472 ms    #34 SLOW in 162 ms -> "frost in plot 12", "drought in plot 20", "frost in plot 22", "weevils in plot 36" (its answer reveals stored data)
   475 ms    #38 SLOW in 105 ms -> receipt (1 of 5 replicas replied in time, and it needed 4)
   481 ms    #40 SLOW in 101 ms -> receipt (3 of 5 replicas replied in time, and it needed 4)
   486 ms  ! restart r0
   486 ms    #28 SLOW in 222 ms -> receipt (the leader didn't reply in time)
   514 ms    #39 SLOW in 137 ms -> "beans" (its answer reveals stored data)

    19 QUICK  a large quorum agreed on its place  median 16 ms
     1 QUICK  every replica filed it              median 18 ms
    10 SLOW   its answer reveals stored data      median 29 ms
     5 SLOW   too few replicas replied in time    median 101 ms
     5 SLOW   the leader didn't reply in time     median 164 ms
Checked every answer and 1 recovery: no rule was broken.
