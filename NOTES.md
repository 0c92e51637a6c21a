# Notes

## Open questions
None.

## Rules that must always hold
1. A move never puts two threads in one slot, and no thread is lost.
2. Each thread keeps one color along the whole cord.
3. Every setup that's shown, my own and swapped ones too, keeps every fix, and needs no more threads
   of a color than I have.
4. A setup's score is the exact number of stitches that differ from my sketch, and then of strays,
   both at one alignment. No alignment is better, and no saving in strays outweighs one mismatch.
5. The best setups come first, and no allowed setup whose cord is left out beats one that's ranked.
6. I'm never shown the same cord twice, rolled or slid along, even by a swap. A ranked cord is shown by
   an allowed setup with the fewest strays of those that make it.
7. If I load the disk as it's drawn and make my moves, I get the cord that's drawn beside it, which is
   the one that was scored, for either hand.
8. If every cross is evenly spaced, how I turn the disk between crosses never changes the cord, so
   long as the same threads move between the same real slots.
9. If every cross is evenly spaced, mirrored moves on a mirrored setup give the mirror-image cord,
   unless the hand came from a move straight across.
10. A swap only adds setups to compare with. In each, every thread of the two colors has the other
    one, and no other thread changes. They aren't ranked or scored, and the ranked setups, their
    scores and their order are just what they'd be without the swap.
11. A run never changes an ordinary file that has something in it, unless the name that I gave ends in
    `.svg`.
12. Which kind of space I type never changes the answer.

## Other rules

### The plan
- `slots` comes before `threads`, and there may be several `threads` lines.
- A plan is refused if a move fails in any repeat, however late, or if a thread never crosses.
- The second cross that's made may be the first one's line again, in the next repeat. So a plan with
  a single `cross` of one move, which then turns by half the disk, is refused as split.
- `around` has to be a multiple of the number of moves in a `cross`.
- A plan is refused if its colors add up to fewer threads than the braid needs. A count may be 0.
- Colors with different symbols count as different, even if they look the same.
- The sketch's rows all have the same width. A `sketch` line with no rows is refused, even if `fix`
  and `background` color every thread.
- If several things are wrong, I'm told one:
  - a file that mustn't be replaced, before any mistake in the plan;
  - a move that fails or a thread that never crosses, before opposite moves that are split;
  - a `fix`, `background` or `swap` line that's at fault, or a thread of my own setup with no color,
    before colors that add up to too few threads;
  - a row that's wrongly indented, before the sketch's width or symbols.

### The setups
- The sketch is one patch, and isn't tiled. The braid repeats it at its own spacing.
- Turning the starting disk doesn't always give the same cord, rolled or slid along, and then both
  setups may be listed. Mirror images, and a cord turned end for end, count as different.
- Setups that are equal in both mismatches and strays come in a fixed order. In the first of them,
  threads that the sketch and my fixes leave free get the colors that are listed first, as far as
  those last and add no stray, and unless that would give the cord a better score, at another
  alignment or by another setup. Where rotations of a cord are equally good and allowed, I get the one
  that has the sketch's top left corner on the earliest stitch.
- If a swap is left out for several reasons, I'm told one: a fix, or else my counts, or else the cord.

### The sheet
- The picture of the sketch leans as it would on the cord, so its rows slope down to the left for a
  left-handed braid.
- Previews have the end that was braided first at the top. They show one stretch of the cord, and a
  stray is counted even if it has no stitch there.
- In the threads to cut, a name in any script stands left of its colon and count, and reads in the
  direction of its own first letter. The printed text has the name with no marks of direction.
- A link counts by the name that I gave, and by the file that it leads to. So `/dev/stdout` is refused
  if it leads to an ordinary file that has something in it.
- An empty file, or the missing one that a link leads to, is looked at just before the save. What
  another program writes there during the save itself is lost.

### Time and memory
- There's no limit on `--top`, or on how long the pattern takes to repeat, which it does once the
  threads are home and the spirals are back on their first moves. Memory grows with each, and the
  time can grow with its square. So thousands of setups take seconds, a repeat of millions of
  stitches takes about a minute or more, and a far longer one runs until memory is gone. A thousand
  threads in dozens of colors take minutes at least.
- A fix can multiply the search's time and memory by about the number of threads, or by more if the
  pattern takes long to repeat, since the same cord is then found at many alignments.
