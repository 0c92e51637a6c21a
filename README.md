# Round Cord Color Planner

This program helps you plan the colors of a round kumihimo cord, which is braided on a slotted disk.
The pattern on such a cord depends on which color starts in which slot, and that choice is called a
*setup*. You give the program your braid's moves, the threads that you have and a small sketch of the
pattern that you want. It finds the setups whose cords come closest to the sketch, and prints them.
It also saves a *sheet*, which is an SVG picture of each starting disk beside its cord.

## Running it

From this folder, build the program and ask for the two best setups for a cord with flowers:

    stet build -o tmp/cordplan
    tmp/cordplan examples/flowers.plan tmp/flowers.svg --top 2

```
16 threads, 8 stitches around the cord, 19 in the sketch

Setup 1: 0 mismatches
  G leaf green (9 of 10): 1 4 5 9 13 16 20 21 24
  P pink (6 of 6): 8 12 17 25 28 32
  Y yellow (1 of 2): 29

Setup 2: 1 mismatch
  G leaf green (10 of 10): 1 4 5 9 13 16 20 21 24 32
  P pink (5 of 6): 8 12 17 25 28
  Y yellow (1 of 2): 29
```

Each line of a setup gives a color, how many of your threads of that color it takes, and the slots to
load them in. So setup 1 takes one of your two yellow threads, and puts it in slot 29. A *mismatch* is
a stitch that has another color than the sketch asks for, and the setups with the fewest come first.
You get up to five setups unless you give `--top`.

Open tmp/flowers.svg in a browser to see the sheet. It has a card for each setup, with the disk to
load, the cord both round and unrolled, and the threads to cut. The cord's surface is a simplified one,
and these previews haven't been compared with real cords.

## Writing a plan

A *plan* is a text file with your disk, moves, colors and sketch. This is examples/flowers.plan. The
same folder has other plans to start from, such as a spiral, and spots on a 7-thread braid.

```
// Flowers on the 16-thread round braid (kongo gumi).
slots 32
threads 32 1  4 5  8 9  12 13  16 17  20 21  24 25  28 29

cross 1>15 17>31               // top right goes down, and bottom left goes up
slide 32>1 31>32 16>17 15>16   // both pairs move back to where they were
turn 4                         // the next pair comes to the top

color G 10 #2f6b4f leaf green
color P 6 #f2a7bd pink
color Y 2 #f6c945 yellow

sketch
. G G G .
 G P P G .
G P Y P G
 G P P G .
. G G G .
```

| Line | Meaning |
|-|-|
| `slots N` | The disk has N slots, up to 1,000. |
| `threads SLOT…` | The slots that hold a thread at the start. |
| `cross FROM>TO…` | Moves over the braid, made in order. Each makes one visible stitch. |
| `slide FROM>TO…` | Moves along the rim, which make no stitch. |
| `turn N` | Turns the disk counterclockwise by N slots, or clockwise if N is negative. |
| `around N` | Optional. The cord has N stitches around, up to 1,000. The default is half the threads, rounded up to a multiple of the moves in a `cross`. |
| `color SYMBOL COUNT COLOR [NAME]` | You have COUNT threads of COLOR, such as `#c8372d` or `navy`. SYMBOL stands for that color in the rest of the plan. |
| `background SYMBOL` | Optional. The color for the rest of the cord. |
| `fix SYMBOL SLOT…` | Optional, and there may be several. The threads that start in these slots get this color. |
| `swap SYMBOL SYMBOL` | Optional. Shows each setup again with these two colors swapped. |
| `sketch` | The rest of the file is the sketch, with a symbol for each stitch and `.` for any color. |

Anything after `//` is a comment. Spaces of every kind count as plain ones, in names and indentation
too. That covers no-break spaces, full-width ones and Unicode's other space separators.

### The colors

SYMBOL is one letter or digit from A to Z, a to z, or 0 to 9. COLOR is one word, and any words after
it are the color's name. So `color N 8 navy blue` is drawn navy and listed as "blue". To have it
listed as "navy blue", write `color N 8 navy navy blue`.

### The sketch

Write a color's symbol for each stitch that you care about, and `.` where any color will do. The
sketch can be no wider than the cord is around. Its rows run along the spirals that the stitches form
around the cord, and are staggered like bricks: the second, fourth, sixth… rows sit half a stitch to
the right. Indent those rows to see the shape as it will be.

A sketch is refused if its first, third, fifth… row is indented further than the row just above or
below it, counting each space or tab as one. Blank and comment lines aren't rows. Otherwise spaces
change nothing. For a shape whose top row sits to the right, put a row of dots above it.

The sketch is tried at every stitch of the cord, and a setup's mismatches are counted where it fits
best. On the sheet, that place has a border, and each mismatch is marked with ×. Setups that make the
same cord, rolled or slid along, are shown once.

### The moves

Slots are counted clockwise from the top of the disk as you hold it. After a `turn`, slot 1 is
whichever slot is now at the top right, whatever is printed beside it. The `cross`, `slide` and `turn`
lines repeat in order for the whole cord. The cord has as many spirals as a `cross` has moves, so every
`cross` needs the same number.

**Opposite moves belong on one `cross` line.** A plan is refused if every `cross` has one move, and
the second cross that's made starts straight across the disk from the first, counting any turns
between them. That's the only split that's noticed. Any other, such as three moves on three lines, or
four on two, is taken as written, and gives a cord with fewer spirals.

## Deciding the rest of the cord

`background` and `fix` lines may stand anywhere above `sketch`. These examples all use the braid
of examples/flowers.plan.

**A background** makes the rest of the cord count. A *stray* is a thread of any other color that
makes none of the stitches under the sketch's colored cells, and a `.` isn't a colored cell. Setups
rank by mismatches and then by strays, both counted where the sketch fits best. If you have too few
threads of the background, other colors fill in. On the sheet, a small ring marks each stitch of a
stray. Here's the end of examples/dot.plan, and what `--top 2` prints:

```
color R 8 #c8372d red
color W 16 #ffffff white
background W

sketch
. W W
 W R W
. W W
```
```
16 threads, 8 stitches around the cord, 7 in the sketch

Setup 1: 0 mismatches, 0 strays
  R red (1 of 8): 8
  W white (15 of 16): 1 4 5 9 12 13 16 17 20 21 24 25 28 29 32

Setup 2: 0 mismatches, 1 stray
  R red (2 of 8): 8 32
  W white (14 of 16): 1 4 5 9 12 13 16 17 20 21 24 25 28 29
```

**A fix** chooses the color of some threads, by their slots in `threads`. They come out of your
counts, and mismatch or stray like any others. The sketch is still tried at every stitch, and each
cord is shown by a setup that keeps your fixes, with the fewest strays of those that make it. On the
sheet, a padlock marks each fixed thread. This is the end of examples/daisy.plan, with `--top 1`:

```
color P 6 #f2a7bd pink
color Y 2 #f6c945 yellow
color G 10 #2f6b4f green
background G
fix Y 1

sketch
. P P
 P Y P
. P P
```
```
16 threads, 8 stitches around the cord, 7 in the sketch

Setup 1: 0 mismatches, 0 strays
  P pink (6 of 6): 4 5 12 13 16 32
  Y yellow (1 of 2): 1
  G green (9 of 10): 8 9 17 20 21 24 25 28 29
```

**With no `sketch` line,** you get your own setup, whatever `--top` says: the fixed threads, and the
background on all the others. Every thread needs a color, and you need enough threads of each. This
is the end of examples/own.plan:

```
color R 4 #c8372d red
color K 2 #1d1b1a black
color W 12 #ffffff white
background W
fix R 1 4 17 20
fix K 8
```
```
16 threads, 8 stitches around the cord

Your setup
  R red (4 of 4): 1 4 17 20
  K black (1 of 2): 8
  W white (11 of 12): 5 9 12 13 16 21 24 25 28 29 32
```

## Swapping two colors

A `swap` line may stand anywhere above `sketch`. Right after each setup, your own too, you get it
again with the two colors swapped. That one is only there to compare with, so it isn't ranked, has no
score, and doesn't count toward `--top`. Its card on the sheet shows the same stretch of cord as the
card above, with no border, crosses or rings. This is the end of examples/swap.plan, with `--top 1`:

```
color R 16 #c8372d red
color W 16 #ffffff white
background W
swap R W

sketch
. W W
 W R W
. W W
```
```
16 threads, 8 stitches around the cord, 7 in the sketch

Setup 1: 0 mismatches, 0 strays
  R red (1 of 16): 8
  W white (15 of 16): 1 4 5 9 12 13 16 17 20 21 24 25 28 29 32

Setup 1 with R and W swapped
  R red (15 of 16): 1 4 5 9 12 13 16 17 20 21 24 25 28 29 32
  W white (1 of 16): 8
```

**A swapped setup is left out** if it would change a fixed thread, need more threads than you have,
or make the same cord as a ranked setup or your own. Then one of these lines is printed in its place,
and at the foot of the setup's card:

```
No swap of R and W: it would change the fixed thread in slot 1
No swap of R and W: it would need 15 threads of R, but you have 8
No swap of R and W: it would make the same cord as setup 3
```

## Files and exit codes

The sheet replaces an ordinary file only if that's empty, or the name that you gave ends in `.svg`,
in capitals or not. It never replaces the plan itself. A new file may have any name.

| Exit code | Meaning |
|-|-|
| 0 | The sheet was saved, and the setups were printed. |
| 1 | The plan has a mistake. |
| 2 | The command line is wrong, the plan can't be read, or the sheet would replace a file that it mustn't. |
| 3 | The output can't be written. |

## How the moves make the cord

You don't need this section to use the program. It says how the program works out which thread makes
each stitch, and the cord's *hand*, which is the way that its spirals lean.

Each move of a `cross` adds a stitch to one of the spirals, and the cord twists by half a stitch in
each row. A *real slot* is a slot of the disk itself, which keeps its number however you turn the disk.
A move's *start* is the real slot that its thread leaves. A braid is *evenly spaced* if the moves of
every `cross` start at equal distances around the disk, as a single move or two opposite ones do. Such
a braid follows this rule:

- **Hand.** Take the first move of the first cross. Of the next cross that's made, take the move
  that starts nearest to it along the rim. If that lies clockwise, the cord is right-handed, and if
  counterclockwise, left-handed. If both ways are equally near, or it's the same slot, the hand is
  the shorter way from the first move's FROM to its TO. Straight across counts as right-handed.
- **Spirals.** The first move begins the first spiral. In each later cross, that spiral takes the
  move that starts nearest to its last one. A tie goes clockwise on a right-handed cord, and
  counterclockwise on a left-handed one. In every cross the other moves go to the other spirals in
  order around the disk, that same way, however they're listed. Moves are still made in the order
  written.
- **Surface.** A right-handed cord's spirals run down to the right, and it twists to the left. A
  left-handed one is its mirror image, in the scores and in both previews. The sketch is never
  mirrored, and the disk is drawn as you load it.

So how you turn the disk between crosses never changes the cord, if the same threads move between
the same real slots. And mirrored moves on a mirrored setup give the mirror-image cord, unless the
hand came from a move straight across.

**If any `cross` is unevenly spaced,** that rule isn't used, and neither promise holds. The cord is
taken to be right-handed. Each cross's first move adds a stitch to the first spiral, its second to
the next one clockwise, and so on.

## What's proved and what's tested

What's proved holds for every plan, as the program has read it. What's tested has been tried on
examples and on generated plans. Reading your plan, and printing and drawing the setups, are only
tested. It's also only tested that the program finishes, and doesn't stop on an internal error.

The numbers in brackets are the rules in NOTES.md. A rule that's in both parts is partly proved. Each
claim that's proved stands beside its code, and the longer arguments are in src/proofs/. To check it
all, run `stet prove --thorough` and then `stet test --thorough --scripts`.

### Proved

**The disk**
- No two threads are ever in one slot. A move carries just its own thread, and neither a move nor a
  turn loses one. A move fails only if it has no thread to take or no free slot to go to. [1]
- A turn takes the disk round by the distance given, the way that its sign says, and leaves every
  thread in its own real slot.

**The cord**
- If the moves are accepted, the cord's hand and the thread in each stitch are as "How the moves make
  the cord" says, however long you braid. That includes telling whether the braid is evenly spaced. [7]
- The cord has as many stitches around as `around` says, or else half the threads, rounded up to
  give each spiral the same number.
- Two evenly spaced braids have the same hand and the same stitches if their crosses move the same
  threads between the same real slots, listed in the same order. [8]
- If one of those braids has its real slots mirrored, they have the same stitches and opposite hands,
  unless the hand came from a move straight across. A left-handed cord is scored as the mirror image
  of a right-handed one. [9]

**The setups**
- Every ranked setup, and your own, gives each thread one color, keeps every fix, and uses no more of
  a color than you have. [2, 3]
- A ranked setup's mismatches and strays are the exact counts with the sketch in one place on the
  cord. No other place has fewer mismatches, or as many and fewer strays. [4]
- The ranking is in order of mismatches and then strays, and has at most `--top` setups. A cord that
  your threads and fixes allow is left out only if the ranking is full, and that cord beats none of
  those in it. [5]
- No cord in the ranking is another one rolled or slid along. Of the allowed setups that make a cord,
  none scores better than the one that's ranked. [6]
- That ranking or your own setup, with the swaps below, is what's passed on to be printed and drawn.

**Swaps**
- In a swapped setup, each thread of the two colors has the other one, and no other thread
  changes. [10]
- A swapped setup is left out if it breaks a fix, needs more threads than you have, or makes the same
  cord as a ranked setup or your own, and for no other reason. No two swapped setups make the same
  cord. [3, 6]

**Saving**
- Nothing but the sheet is saved, and only after checking that the plan is accepted and that the
  sheet won't replace it. A run that gets to its end without an error has saved the sheet.
- Unless its name ends in `.svg`, the sheet is saved only under a free name, or after a look has found
  no ordinary file with anything in it. That look comes once the search is over. [11]

### Only tested

**Reading the plan**
- Your moves, `around`, counts, sketch, background, fixes, swap and `--top` reach the proved code as
  you wrote them. Wrong lines are refused, and the right mistake is told.
- The kind of space never changes how a plan is read. [12]
- A plan with no sketch is read as your own setup, with the background on the threads that aren't
  fixed.

**The moves**
- A braid is refused when a move fails in some repeat, a thread never crosses, or opposite moves are
  split, and not by mistake. About 10,000 short plans on five slots are compared with braiding them,
  and some with very long repeats are tried too. Generated braids are also written one move to a line.
- Listing a cross's moves in another order doesn't change an evenly spaced braid's cord, if it begins
  with the same move. Mirroring a plan's lines mirrors its real slots. For both, generated braids of
  one to four spirals are turned, reordered and mirrored, and their cords are compared. [8, 9]

**The ranking**
- The ranking is the same with and without a `swap` line. [10]
- Setups with the same score come in the order that NOTES.md gives, and it also says which of a cord's
  equally good rotations is shown.
- Besides being proved, the search is compared with trying every setup, on small surfaces and the
  8-thread round braid, with and without a background and fixes.

**The printed text and the sheet**
- The slots to load and the pictures are right. A separate program loads each disk as it's drawn,
  braids it, and compares the result with both previews and the score, for either hand. [7]
- That program also checks the disk's numbers and symbols, the counts of threads to cut, the marks on
  stitches, the padlocks and what the heading explains. It checks that nothing is cut off, going by an
  estimate of the text's width.
- Each swap is printed and drawn right after its setup, on the same stretch of cord and with no marks,
  or else the right reason is given.
- The threads to cut show the name, the colon and the count from left to right, in any script.
  Chromium is asked where it puts each character, if it's installed.

**Saving**
- The exit codes are as above, and the sheet is saved under the name that you gave.
- A file that another program or run creates during the save is kept, if the name was free and doesn't
  end in `.svg`. [11]
- A crash never leaves half an SVG file.
