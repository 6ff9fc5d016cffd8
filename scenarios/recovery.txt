# #1 has its receipt before #2 is sent, but it reaches r1, the next leader, last.
0 lag r1 40
0 set amina crop maize
20 lag r1 0
20 set amina crop beans
60 crash leader
200 read amina crop
