#!/bin/sh
# Runs plans that are far larger than a real disk through the built program.
set -eu

# A round braid with $1 threads and 12 scarce colors, and a sketch that goes all the way around.
write_plan() {
  awk -v n="$1" 'BEGIN {
    print "slots", 2 * n
    for (t = 0; t < n; t++) print "threads", 2 * t + t % 2 + 1
    print "cross 1>" n - 1, n + 1 ">" 2 * n - 1
    print "slide", 2 * n ">1", 2 * n - 1 ">" 2 * n, n ">" n + 1, n - 1 ">" n
    print "turn 4"
    for (c = 0; c < 12; c++) printf "color %c %d #%02x80%02x\n", 65 + c, n / 12 + 1, 20 * c, 240 - 20 * c
    print "sketch"
    for (row = 0; row < 8; row++) {
      for (column = 0; column < n / 2; column++) printf "%c", 65 + (row * 5 + column * column) % 7
      print ""
    }
  }' > large.plan
}

write_plan 64
timeout 60 "$PROGRAM" large.plan large.svg --top 100 > out
[ "$(grep -c '^Setup' out)" = 100 ]

# The most slots that a plan may have.
write_plan 500
timeout 120 "$PROGRAM" large.plan large.svg --top 2 > out
[ "$(grep -c '^Setup' out)" = 2 ]

# One dot on a background. The fix sets every alignment apart, and nearly all give the same cord.
sed '/^color/,$d' large.plan > own.plan
printf 'color R 250 red\ncolor W 500 white\nbackground W\nfix W 1\n' >> own.plan
printf 'sketch\n.WW\nWRW\n.WW\n' | cat own.plan - > dot.plan
timeout 120 "$PROGRAM" dot.plan large.svg --top 2 > out
grep -qx 'Setup 1: 0 mismatches, 0 strays' out
grep -qx 'Setup 2: 0 mismatches, 1 stray' out

timeout 60 "$PROGRAM" own.plan large.svg > out
grep -q 'W white (500 of 500)' out

# A cross of 500 moves, of which the first spiral takes each in turn, so a repeat has 250,000 stitches.
awk 'BEGIN {
  print "slots 1000"
  for (slot = 1; slot < 1000; slot += 2) {
    print "threads", slot
    moves = moves " " slot ">" (slot + 2) % 1000 + 1
  }
  print "cross" moves
  print "turn 3\ncolor A 500 red\ncolor B 500 blue\nsketch\nABBA\nBABB\nAABB"
}' > large.plan
timeout 60 "$PROGRAM" large.plan large.svg --top 2 > out
[ "$(grep -c '^Setup' out)" = 2 ]

# With a fix, 500 of those alignments still stand for all the rest.
printf 'background A\nfix B 1\n' | cat - large.plan > fixed.plan
timeout 60 "$PROGRAM" fixed.plan large.svg --top 2 > out
[ "$(grep -c '^Setup' out)" = 2 ]

# Each swapped cord is compared with every ranked one, at each of those 250,000 alignments.
printf 'swap A B\n' | cat - large.plan > swap.plan
timeout 60 "$PROGRAM" swap.plan large.svg --top 2 > out
[ "$(grep -c 'with A and B swapped$' out)" = 2 ]
