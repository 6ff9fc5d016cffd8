# Updates get quick receipts, and are only ordered when a question is about them.
0 note amina aphids on the beans
20 set amina crop maize
40 note bao frost last night
60 read amina notes
100 change amina crop maize beans

# The quick path can do without one replica of five, but not two.
140 crash r4
140 set bao town Kisumu
160 crash r3
160 set bao crop rice
