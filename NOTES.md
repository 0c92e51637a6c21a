# Notes

## Open questions
1. Should a run that would take minutes or gigabytes be refused? The spec gives no limit, so it's
   attempted, and prints nothing until it's done. The last rule below says which runs those are. The
   alternative is a limit on `--top`, on the length of the repeat, and on the threads and colors.
2. Should I be told when a cross is unevenly spaced? Nothing in the output says that the cord was
   taken to be right-handed, or that rules 8 and 9 don't apply. On a 32-slot disk, that goes for
   every cross of three moves. The alternative is a line in the text and on the sheet.

## Rules that must always hold
1. A move never puts two threads in one slot, and no thread is lost.
2. Each thread keeps one color along the whole cord.
3. No setup needs more threads of a color than I have.
4. A setup's score is the exact number of stitches that differ from my sketch, at the alignment
   where the fewest do.
5. The best setups come first, and none that's left out is better than one that's shown.
6. I'm never shown the same cord twice, rolled or slid along.
7. If I load the disk as it's drawn and make my moves, I get the cord that's drawn beside it.
8. If every cross is evenly spaced, how I turn the disk between crosses never changes the cord, so
   long as the same threads move between the same real slots.
9. If every cross is evenly spaced, mirrored moves on a mirrored setup give the mirror-image cord,
   unless the hand came from a move straight across.
10. The cord that's drawn is the one that was scored, for either hand.

## Other rules
- Turning the starting disk doesn't always give the same cord, rolled or slid along, and then both
  setups may be listed. Mirror images, and a cord turned end for end, count as different.
- The sketch is one patch, and isn't tiled. The braid repeats it at its own spacing.
- The sheet's picture of the sketch leans as it would on the cord, so its rows slope down to the
  left for a left-handed braid.
- Setups with the same score come in a fixed order. In the first of them, threads that the sketch
  leaves free get the colors that are listed first, as far as those last, and unless that would give
  the setup a better score elsewhere on the cord.
- If fewer different cords can be made than `--top` asks for, all of them are shown.
- A plan is refused if a move fails in any repeat, however late, or if a thread never crosses.
- A plan is refused if its colors add up to fewer threads than the braid needs. A count may be 0.
- `around` has to be a multiple of the number of moves in a `cross`. The default is rounded up to one.
- `slots` comes before `threads`, and there may be several `threads` lines.
- The sketch's rows all have the same width, and blank lines in it are skipped.
- Colors with different symbols count as different, even if they look the same.
- Previews have the end that was braided first at the top.
- An existing SVG file is replaced, unless it's the plan itself. A refused plan leaves it alone.
- There's no limit on `--top`, or on how long the pattern takes to repeat, which it does once the
  threads are home and the spirals are back on their first moves. Memory grows with each, and the
  time can grow with its square. So thousands of setups take seconds, a repeat of millions of
  stitches takes about a minute or more, and a far longer one runs until memory is gone. A thousand
  threads in dozens of colors take minutes at least.
