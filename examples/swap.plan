// Red dots on white, and white dots on red, on the 16-thread round braid.
slots 32
threads 32 1  4 5  8 9  12 13  16 17  20 21  24 25  28 29

cross 1>15 17>31
slide 32>1 31>32 16>17 15>16
turn 4

color R 16 #c8372d red
color W 16 #ffffff white
background W
swap R W

sketch
. W W
 W R W
. W W
