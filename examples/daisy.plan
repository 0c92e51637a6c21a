// A daisy around the yellow thread in slot 1, on the 16-thread round braid.
slots 32
threads 32 1  4 5  8 9  12 13  16 17  20 21  24 25  28 29

cross 1>15 17>31
slide 32>1 31>32 16>17 15>16
turn 4

color P 6 #f2a7bd pink
color Y 2 #f6c945 yellow
color G 10 #2f6b4f green
background G
fix Y 1

sketch
. P P
 P Y P
. P P
