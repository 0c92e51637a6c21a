# Round Cord Color Planner

Give it the moves of a kumihimo braid, the threads that you have and a small sketch. It finds the
starting colors whose cords come closest to the sketch, prints them, and saves an SVG sheet that
shows each starting disk beside its cord. You can also choose a background or some threads' colors,
see the cord of a setup of your own, or compare each setup with two of its colors swapped.

    stet build -o tmp/cordplan
    tmp/cordplan examples/flowers.plan tmp/flowers.svg --top 2

```
16 threads, 8 stitches around the cord, 19 in the sketch

Setup 1: 0 mismatches
  G leaf green (9 of 10): 1 4 5 9 13 16 20 21 24
  P pink (6 of 6): 8 12 17 25 28 32
  Y yellow (1 of 2): 29

Setup 2: 1 mismatch
  G leaf green (10 of 10): 1 4 5 9 13 16 20 21 24 32
  P pink (5 of 6): 8 12 17 25 28
  Y yellow (1 of 2): 29
```

The numbers are the slots to load. `--top` is 5 unless you give it. The exit code is 1 for a mistake
in the plan, 2 for a wrong command line, a plan that can't be read or a file that mustn't be
replaced, and 3 if the output can't be written.

The sheet replaces an ordinary file only if that's empty, or the name that you gave ends in `.svg`,
in capitals or not. It never replaces the plan itself. A new file may have any name.

## Writing a plan

This is examples/flowers.plan. The same folder has a spiral, and spots on a 7-thread braid.

```
// Flowers on the 16-thread round braid (kongo gumi).
slots 32
threads 32 1  4 5  8 9  12 13  16 17  20 21  24 25  28 29

cross 1>15 17>31               // top right goes down, and bottom left goes up
slide 32>1 31>32 16>17 15>16   // both pairs move back to where they were
turn 4                         // the next pair comes to the top

color G 10 #2f6b4f leaf green
color P 6 #f2a7bd pink
color Y 2 #f6c945 yellow

sketch
. G G G .
 G P P G .
G P Y P G
 G P P G .
. G G G .
```

| Line | Meaning |
|-|-|
| `slots N` | The disk has N slots, up to 1,000. |
| `threads SLOT…` | The slots that hold a thread at the start. |
| `cross FROM>TO…` | Moves over the braid, made in order. Each makes one visible stitch. |
| `slide FROM>TO…` | Moves along the rim, which make no stitch. |
| `turn N` | Turns the disk counterclockwise by N slots, or clockwise if N is negative. |
| `around N` | Optional. The cord has N stitches around, up to 1,000. The default is half the threads. |
| `color SYMBOL COUNT COLOR [NAME]` | You have COUNT threads of COLOR, such as `#c8372d` or `navy`. SYMBOL is one letter or digit from A to Z, a to z, or 0 to 9. |
| `background SYMBOL` | Optional. The color for the rest of the cord. |
| `fix SYMBOL SLOT…` | Optional, and there may be several. The threads that start in these slots get this color. |
| `swap SYMBOL SYMBOL` | Optional. Shows each setup again with these two colors swapped. |
| `sketch` | The rest of the file is the sketch, with a symbol for each stitch and `.` for any color. |

**Spaces** of every kind count as plain ones, in names and indentation too: no-break, full-width and
Unicode's other space separators.

**Slots** are counted clockwise from the top of the disk as you hold it. After a `turn`, slot 1 is
whichever slot is now at the top right, whatever is printed beside it. The `cross`, `slide` and
`turn` lines repeat in order for the whole cord.

**The surface** is made of as many spirals as a `cross` has moves, so every `cross` needs the same
number. The cord twists by half a stitch in each row, so the rows are staggered like bricks. A move's
*start* is its FROM slot on the real disk, counting all turns so far. This rule applies when the
moves of every `cross` start evenly spaced around the disk, as a single move or two opposite ones do:

- **Hand.** Take the first move of the first cross. Of the next cross that's made, take the move
  that starts nearest to it along the rim. If that lies clockwise, the cord is right-handed, and if
  counterclockwise, left-handed. If both ways are equally near, or it's the same slot, the hand is
  the shorter way from the first move's FROM to its TO. Straight across counts as right-handed.
- **Spirals.** The first move begins the first spiral. In each later cross, that spiral takes the
  move that starts nearest to its last one. A tie goes clockwise on a right-handed cord, and
  counterclockwise on a left-handed one. In every cross the other moves go to the other spirals in
  order around the disk, that same way, however they're listed. Moves are still made in the order
  written.
- **Surface.** A right-handed cord's spirals run down to the right, and it twists to the left. A
  left-handed one is its mirror image, in the scores and in both previews. The sketch is never
  mirrored, and the disk is drawn as you load it.

So how you turn the disk between crosses never changes the cord, if the same threads move between
the same real slots. And mirrored moves on a mirrored setup give the mirror-image cord, unless the
hand came from a move straight across.

**If any `cross` is unevenly spaced,** that rule isn't used, and neither promise holds. The cord is
taken to be right-handed. Each cross's first move adds a stitch to the first spiral, its second to
the next one clockwise, and so on.

**Opposite moves belong on one `cross` line.** A plan is refused if every `cross` has one move, and
the second cross that's made starts straight across the real disk from the first, counting any turns
between them. That's the only split that's noticed. Any other, such as three moves on three lines, or
four on two, is taken as written, and gives a cord with fewer spirals.

**The sketch's** rows run along a spiral, and every second row sits half a stitch to the right.
Indent those rows to see it. A sketch is refused if its first, third, fifth… row is indented further
than the row just above or below it, counting each space or tab as one. Blank and comment lines
aren't rows. Otherwise spaces change nothing. For a shape whose top row sits to the right, put a row
of dots above it.

The sketch can be no wider than the cord is around. It's tried at every stitch of the cord, and a
setup's score is the number of stitches that differ where it fits best. Setups that make the same
cord, rolled or slid along, are shown once.

## Deciding the rest of the cord

`background` and `fix` lines may stand anywhere above `sketch`. These examples all use the braid
above.

**A background** makes the rest of the cord count. A *stray* is a thread of any other color that
makes none of the stitches under the sketch's colored cells, and a `.` isn't a colored cell. Setups
rank by mismatches and then by strays, both counted where the sketch fits best. If you have too few
threads of the background, other colors fill in. On the sheet, a small ring marks each stitch of a
stray. Here's the end of examples/dot.plan, and what `--top 2` prints:

```
color R 8 #c8372d red
color W 16 #ffffff white
background W

sketch
. W W
 W R W
. W W
```
```
16 threads, 8 stitches around the cord, 7 in the sketch

Setup 1: 0 mismatches, 0 strays
  R red (1 of 8): 8
  W white (15 of 16): 1 4 5 9 12 13 16 17 20 21 24 25 28 29 32

Setup 2: 0 mismatches, 1 stray
  R red (2 of 8): 8 32
  W white (14 of 16): 1 4 5 9 12 13 16 17 20 21 24 25 28 29
```

**A fix** chooses the color of some threads, by their slots in `threads`. They come out of your
counts, and mismatch or stray like any others. The sketch is still tried at every alignment, and each
cord is shown by a setup that keeps your fixes, with the fewest strays of those that make it. On the
sheet, a padlock marks each fixed thread. This is examples/daisy.plan, with `--top 1`:

```
color P 6 #f2a7bd pink
color Y 2 #f6c945 yellow
color G 10 #2f6b4f green
background G
fix Y 1

sketch
. P P
 P Y P
. P P
```
```
16 threads, 8 stitches around the cord, 7 in the sketch

Setup 1: 0 mismatches, 0 strays
  P pink (6 of 6): 4 5 12 13 16 32
  Y yellow (1 of 2): 1
  G green (9 of 10): 8 9 17 20 21 24 25 28 29
```

**With no `sketch` line,** you get your own setup, whatever `--top` says: the fixed threads, and the
background on all the others. Every thread needs a color, and you need enough threads of each. This
is examples/own.plan:

```
color R 4 #c8372d red
color K 2 #1d1b1a black
color W 12 #ffffff white
background W
fix R 1 4 17 20
fix K 8
```
```
16 threads, 8 stitches around the cord

Your setup
  R red (4 of 4): 1 4 17 20
  K black (1 of 2): 8
  W white (11 of 12): 5 9 12 13 16 21 24 25 28 29 32
```

## Swapping two colors

A `swap` line may stand anywhere above `sketch`. Right after each setup, your own too, you get it
again with the two colors swapped. That one is only there to compare with, so it isn't ranked, has no
score, and doesn't count toward `--top`. Its card on the sheet shows the same stretch of cord as the
card above, with no border, crosses or rings. This is examples/swap.plan, with `--top 1`:

```
color R 16 #c8372d red
color W 16 #ffffff white
background W
swap R W

sketch
. W W
 W R W
. W W
```
```
16 threads, 8 stitches around the cord, 7 in the sketch

Setup 1: 0 mismatches, 0 strays
  R red (1 of 16): 8
  W white (15 of 16): 1 4 5 9 12 13 16 17 20 21 24 25 28 29 32

Setup 1 with R and W swapped
  R red (15 of 16): 1 4 5 9 12 13 16 17 20 21 24 25 28 29 32
  W white (1 of 16): 8
```

**A swapped setup is left out** if it would change a fixed thread, need more threads than you have,
or make the same cord as a ranked setup or your own. Then one of these lines is printed in its place,
and at the foot of the setup's card:

```
No swap of R and W: it would change the fixed thread in slot 1
No swap of R and W: it would need 15 threads of R, but you have 8
No swap of R and W: it would make the same cord as setup 3
```

## What's proved and what's tested

What's proved holds for every plan, as the program has read it. Reading your plan, and printing and
drawing the setups, are only tested. It's also only tested that the program finishes, and doesn't
stop on an internal error.

The numbers in brackets are the rules in NOTES.md. A rule that's in both lists is partly proved.

Proved:
- No two threads are ever in one slot. A move carries just its own thread, and neither a move nor a
  turn loses one. A move is refused only if it has no thread to take or no free slot to go to. [1]
- A turn takes the disk round by the distance given, the way that its sign says, and leaves every
  thread in its own slot of the real disk.
- If the moves are accepted, the cord's hand and the thread in each of its stitches follow the rule
  above, however long you braid. That includes telling whether the crosses are evenly spaced. [7]
- The cord has as many stitches around as `around` says, or else half the threads, rounded up to
  give each spiral the same number.
- If two evenly spaced braids' crosses move the same threads between the same real slots, listed in
  the same order, they have the same hand and the same stitches. If the slots are mirrored, they
  have the same stitches and opposite hands, unless the hand came from a move straight across. [8, 9]
- A left-handed cord is scored as the mirror image of a right-handed one. [9]
- Every ranked setup, and your own, gives each thread one color, keeps every fix, and uses no more of
  a color than you have. [2, 3]
- A ranked setup's mismatches and strays are the exact counts at one and the same alignment. No
  alignment anywhere on the cord has fewer mismatches, or as many and fewer strays. [4]
- The ranking is in order of mismatches and then strays, and has at most `--top` setups. A cord that
  your threads and fixes allow is left out only if the ranking is full, and that cord beats none of
  those in it. [5]
- No cord in the ranking is another one rolled or slid along, and no allowed setup that makes it
  scores better than the one that's ranked. [6]
- In a swapped setup, each thread of the two colors has the other one, and no other thread
  changes. [10]
- A swapped setup is left out if it breaks a fix, needs more threads than you have, or makes the same
  cord as a ranked setup or your own, and for no other reason. No two swapped setups make the same
  cord. [3, 6]
- That ranking and those swaps are the ones that are passed on to be printed and drawn.
- Nothing but the sheet is saved, and only after checking that the plan is accepted and that the
  sheet won't replace it. A run that gets to its end without an error has saved the sheet.
- Unless the name ends in `.svg`, the sheet is saved only under a free name, or after a look, once the
  search is over, has found no ordinary file with anything in it. [11]

Only tested:
- That your moves, `around`, counts, sketch, background, fixes, swap and `--top` reach the proved
  code as you wrote them, and which lines are refused.
- That the kind of space never changes how a plan is read. [12]
- That a plan with no sketch shows your own setup, with the background on the threads that aren't
  fixed.
- The exit codes, and that the sheet is saved under the name that you gave.
- That a file which another program or run creates during the save is kept. [11]
- That the ranking is the same with and without a `swap` line. [10]
- That moves are refused just when one fails in some repeat, a thread never crosses, or opposite moves
  are split as above. About 10,000 short plans on five slots are compared with braiding them, and some
  with very long repeats are tried too. Generated braids are also written one move to a line.
- That listing a cross's moves in another order doesn't change an evenly spaced braid's cord, if it
  begins with the same move, and that mirroring a plan's lines mirrors its real slots. Generated
  braids of one to four spirals are turned, reordered and mirrored, and their hands and stitches are
  compared. [8, 9]
- The order of setups with the same score, in which free threads get the colors listed first, and
  which of a cord's equally good rotations is shown.
- The printed text, including the slots to load, and the pictures. A separate program loads each disk
  as it's drawn, braids it, and compares the result with both previews and the score, for either
  hand. It also checks the disk's numbers and symbols, the counts of threads to cut, which stitches
  are crossed out or ringed, which threads have a padlock, what the heading explains, and that
  nothing is cut off, going by an estimate of the text's width. [7]
- That each swap is printed and drawn right after its setup, on the same stretch of cord and with no
  marks, or else that the right reason is given. The same program checks those.
- That the threads to cut show the name, the colon and the count from left to right, in any script.
  Chromium is asked where it puts each character, if it's installed.
- That a crash never leaves half an SVG file.

The search is also compared with trying every setup, on small surfaces and the 8-thread round braid,
with and without a background and fixes.
Each claim is beside its code, and the longer arguments are in src/proofs/.

The surface is a simplified one, and the previews haven't been compared with real cords.
