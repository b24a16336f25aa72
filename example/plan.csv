GEOID20,District
a1,1
a2,2
a3,1
b1,1
b2,1
b3,1
c1,3
c2,3
c3,2
