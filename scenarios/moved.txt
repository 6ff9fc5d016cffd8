# Amina grows maize in Kisumu.
0 set amina crop maize
0 set amina town Kisumu

# Two reads are sent together, and one is delayed 40 ms. Each has a profile beside it.
100 read amina town
100 profile amina
100 lag r0 40
100 read amina crop
100 profile amina
100 lag r0 0

# Meanwhile she moves to Meru, and then plants rice. The reads answer Kisumu and rice, which was
# never true. Each profile shows a pair that was.
110 set amina town Meru
125 set amina crop rice
