// Ladybug spots on the 7-thread "fill the gap" braid. The sketch can't be matched exactly.
slots 8
threads 2 3 4 5 6 7 8

cross 4>1   // the third thread from the gap fills it
turn 3
around 3

color R 6 #c8372d red
color K 2 #1d1b1a black

sketch
R K R
 R R R
R K R
 R R R
K R R
