# Three notes cross on the way, and r1, r2 and r3 each get them in a different order.
0 lag r2 5
0 lag r3 4
0 note amina a
1 lag r2 0
1 note amina b
2 lag r3 0
2 note amina c
40 crash leader

# With r0 still down, two notes that cross have to go to the leader.
200 lag r2 4
200 note amina d
201 lag r2 0
201 note amina e
300 read amina notes
