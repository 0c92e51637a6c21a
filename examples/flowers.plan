// Flowers on the 16-thread round braid (kongo gumi).
slots 32
threads 32 1  4 5  8 9  12 13  16 17  20 21  24 25  28 29

cross 1>15 17>31               // top right goes down, and bottom left goes up
slide 32>1 31>32 16>17 15>16   // both pairs move back to where they were
turn 4                         // the next pair comes to the top

color G 10 #2f6b4f leaf green
color P 6 #f2a7bd pink
color Y 2 #f6c945 yellow

sketch
. G G G .
 G P P G .
G P Y P G
 G P P G .
. G G G .
