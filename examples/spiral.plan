// A two-color spiral on the 8-thread round braid.
slots 32
threads 32 1  8 9  16 17  24 25

cross 1>15 17>31
slide 32>1 31>32 16>17 15>16
turn 8

color N 6 #22386b navy
color W 6 #f4ead5 cream

sketch
N W N W
 W N W N
W N W N
 N W N W
