# Notes

## Open questions
- **Which rotations are equivalent?** Two setups count as one when their cords are the same once
  one is rolled or slid along the other. Turning the starting disk doesn't always do that. On a
  16-thread round braid half a turn gives the same cord, but an eighth of a turn usually gives a
  different one, with a different score, so both may be listed. Mirror images, and a cord turned
  end for end, count as different.
- **How much does the surface twist?** Every braid is given the same twist, of half a stitch to the
  left in each row, so that the usual round-braid setups show their spirals. It isn't worked out
  from the moves, and it hasn't been compared with a real cord. Moves that go the other way around
  the disk get the same spiral, where a real cord would be its mirror image.
- **Is the sketch a patch or a tile?** It's taken as one patch, matched wherever it fits best. The
  braid repeats it at its own spacing. To control more of the cord, draw more of it.

## Rules that must always hold
1. A move never puts two threads in one slot, and no thread is lost.
2. Each thread keeps one color along the whole cord.
3. No setup needs more threads of a color than I have.
4. A setup's score is the exact number of stitches that differ from my sketch, at the alignment
   where the fewest do.
5. The best setups come first, and none that's left out is better than one that's shown.
6. I'm never shown the same cord twice, rolled or slid along.
7. If I load the disk as it's drawn and make my moves, I get the cord that's drawn beside it.
