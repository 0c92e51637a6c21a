# Reviews

## 2027-01-08, at f196f2b, after `swap` was added
No bug found.

### What I tried
- About 8,000 random plans of up to 7 threads and 3 spirals, evenly spaced or not, with scarce colors,
  backgrounds and fixes. Each ranking matched trying every setup, ties included, and was the same with
  a `swap` line. Some 2,000 of their sheets went through the checks in test/braid_the_picture.py, and
  I looked at two sheets in a browser.
- About 37,000 random braids of 12 to 24 threads on a 32-slot disk, with fixes and a swap. None
  panicked or took a second. Nor was there trouble with 500 threads, a 500-row sketch or `--top 2000`,
  which each took under 6 seconds.
- Odd text: a byte order mark, Windows line ends, markup and emoji in names, the largest numbers, a
  plan cut short at every byte, a plan given twice, and wrong `swap` lines.
- Files: the plan as its own SVG by links and other paths, the arguments reversed, pipes, and output
  to a full disk.

### For the owner to decide
None of these breaks README.md or NOTES.md in a way that I'd call a bug, but each could hurt.
1. **`swap` often shows nothing to compare.** These are the two open questions in NOTES.md. Each time,
   a line says why.
   - In your own setup, two colors that are both in use can never be swapped, though the ticket says
     that it works there too. Add `swap R W` to examples/own.plan, even with 16 red threads, and you
     get "it would change the fixed thread in slot 1".
   - The ticket's own case, a red dot on white, needs enough thread for both cords. Add `swap R W` to
     examples/dot.plan, and all five swaps are left out, since it has only 8 red threads.
   - Raising `--top` can take a swap away. With `swap N W` in examples/spiral.plan, setup 2's swap is
     shown with `--top 2`, but with `--top 3` you're sent to setup 3 for it.
2. **The sheet replaces any other file, even another plan.** `cordplan a.plan b.plan`, which is what
   `cordplan *.plan` means in a folder with two, exits with 0 and leaves SVG in b.plan. Should it
   refuse to replace a file that isn't an SVG?
3. **Text from a Japanese keyboard or a web page may be refused with a puzzling message.** A sketch
   row indented with a full-width space gets "every row has to be as wide as the first", and a no-break
   space can get `no color has the symbol " "`. The symbols `É` and `赤` get "has to be one letter or
   digit". Should they be accepted, or should README.md say that only plain spaces and A to Z count?
4. **Fixes can be slow on a long repeat,** as NOTES.md warns and you've accepted before. Take 30 threads
   that go round in separate rings of 3, 4, 5, 7 and 11, with one cross for each ring, and the sketch
   and background of examples/dot.plan. That takes 0.1 seconds, or 78 with one thread of each ring
   fixed to the background. No ordinary braid that I tried came near it.
5. **A preview can miss a stray,** as NOTES.md says. Those rings with `around 3`, and one thread of the
   longest ring fixed to a third color, gave a card titled "1 stray" whose cord had no stitch of it.

### A weak check
`is_same_cord` in test/braid_the_picture.py can call two different cords the same, if the second has
the shorter repeat. So it disagreed with the program on 8 random plans. In the three that I looked at,
the program was right, and there were no more once I had it compare both ways.

## 2027-01-08, at 2dca443, a second look
No bug found. The code hasn't changed since the review above, and its questions still stand.

### What I tried
- 600 round braids of 12 to 32 threads, of both hands, with slides or with the pairs left to drift.
  Each sketch was cut from a known cord, and each got 0 mismatches. Every printed setup had the score
  that the braider in test/braid_the_picture.py gives it, and came back the same when I entered it as
  fixes, with or without the sketch. Shuffling the `threads`, `color`, `fix` and `background` lines
  changed no score. Writing the moves out twice changed nothing, and raising `--top` only added setups.
- 1,200 round braids of 24 to 64 threads, with up to 48 colors, often no thread to spare, and from
  none to all of the threads fixed. None panicked or took 2 seconds.
- What the previews paint, at sample points on 256 sheets with 1 to 4 spirals, both hands and 1 to 160
  stitches around. I found no gaps or overlaps, and the round cord agreed with the unrolled one. I also
  looked at four sheets in a browser, for 2, 4, 16 and 32 threads.
- Twelve runs saving one sheet at once, and 60 more with a kill timed at up to 0.4 seconds. The sheet
  was always whole. Also options in any order, odd file names, folders as files, other encodings, other
  ways to write a color, settings below `sketch`, `around 1000`, and the owner's 24 cases.

### For the owner to decide
Each of these follows README.md, so I don't call it a bug. But the first two give "0 mismatches" for a
setup that won't make what you drew, with no warning.
1. **A sketch with the wrong rows indented is read as another shape.** Spaces are ignored, and the
   second row is always the one that sits to the right. In examples/daisy.plan, draw the same daisy
   like this:

       sketch
        P P .
       P Y P
        P P .

   Setup 1 has pink in 5 9 12 13 29 32 and "0 mismatches, 0 strays", but against the daisy it has 2
   mismatches and 2 strays. Only the sheet shows the shape that was read. Should a sketch be refused
   if its first row is indented further than its second?
2. **One move to a line gives another cord.** In examples/daisy.plan, write `cross 1>15` and
   `cross 17>31` on two lines. Your hands do just the same, but the cord is now taken to have one
   spiral. Setup 1 has pink in 4 16 17 21 32 and "0 mismatches, 0 strays", but on the two-spiral cord
   it has 3 mismatches and 2 strays. Should the summary give the number of spirals, or README.md warn
   that opposite moves belong on one line?
3. **A color of two words is split into a shade and a name.** `color R 8 orange red` is drawn orange
   but listed as "red", and `navy blue` is listed as "blue".
4. **Two small things on the sheet.** In its picture of the sketch, a `.` that's surrounded by colored
   cells looks much like a white stitch. And a name in Hebrew is mixed up with its count in the threads
   to cut, so that "NAME: 3 of 16" shows as "3 :NAME of 16".
