a1 Ash   a2 b1
a2 Ash   a1 a3 b2
a3 Ash   a2 b3
b1 Birch a1 b2 c1
b2 Birch a2 b1 b3 c2
b3 Birch a3 b2 c3
c1 Cedar b1 c2
c2 Cedar b2 c1 c3
c3 Cedar b3 c2
