5 replicas, led by r0. A quick receipt takes 4, and an ordering takes 3.

     0 ms  ! crash r3
     0 ms  ! crash r4
     0 ms  #1 note bao seed arrived
     2 ms  ! excuse r3 r4
    35 ms    r0 orders bao's notes for #1 -> [#1]
    50 ms    #1 SLOW in 50 ms -> receipt (3 of 5 replicas replied in time, and it needed 4)

     1 SLOW   too few replicas replied in time    median 50 ms
Checked every answer and 0 recoveries: no rule was broken.
