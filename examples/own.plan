// The cord of a setup that's already chosen, on the 16-thread round braid.
slots 32
threads 32 1  4 5  8 9  12 13  16 17  20 21  24 25  28 29

cross 1>15 17>31
slide 32>1 31>32 16>17 15>16
turn 4

color R 4 #c8372d red
color K 2 #1d1b1a black
color W 12 #ffffff white
background W
fix R 1 4 17 20
fix K 8
