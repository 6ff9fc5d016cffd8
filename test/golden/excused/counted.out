5 replicas, led by r0. A quick receipt takes 4, and an ordering takes 3.

     0 ms  ! excuse r1
     0 ms  ! lag r4 40
     0 ms  #1 note amina rain came late
    10 ms    #1 QUICK in 10 ms -> receipt (reveals nothing, and 4 of 5 replicas filed it at place 0)

     1 QUICK  a large quorum agreed on its place  median 10 ms
Still unordered: #1
Checked every answer and 0 recoveries: no rule was broken.
