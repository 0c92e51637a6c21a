# Reviews

## 2027-01-08, at f196f2b, after `swap` was added
No bug found.

### What I tried
- About 8,000 random plans of up to 7 threads and 3 spirals, evenly spaced or not, with scarce colors,
  backgrounds and fixes. Each ranking matched trying every setup, ties included, and was the same with
  a `swap` line. Some 2,000 of their sheets went through the checks in test/braid_the_picture.py, and
  I looked at two sheets in a browser.
- About 37,000 random braids of 12 to 24 threads on a 32-slot disk, with fixes and a swap. None
  panicked or took a second. Nor was there trouble with 500 threads, a 500-row sketch or `--top 2000`,
  which each took under 6 seconds.
- Odd text: a byte order mark, Windows line ends, markup and emoji in names, the largest numbers, a
  plan cut short at every byte, a plan given twice, and wrong `swap` lines.
- Files: the plan as its own SVG by links and other paths, the arguments reversed, pipes, and output
  to a full disk.

### For the owner to decide
None of these breaks README.md or NOTES.md in a way that I'd call a bug, but each could hurt.
1. **`swap` often shows nothing to compare.** These are the two open questions in NOTES.md. Each time,
   a line says why.
   - In your own setup, two colors that are both in use can never be swapped, though the ticket says
     that it works there too. Add `swap R W` to examples/own.plan, even with 16 red threads, and you
     get "it would change the fixed thread in slot 1".
   - The ticket's own case, a red dot on white, needs enough thread for both cords. Add `swap R W` to
     examples/dot.plan, and all five swaps are left out, since it has only 8 red threads.
   - Raising `--top` can take a swap away. With `swap N W` in examples/spiral.plan, setup 2's swap is
     shown with `--top 2`, but with `--top 3` you're sent to setup 3 for it.
2. **The sheet replaces any other file, even another plan.** `cordplan a.plan b.plan`, which is what
   `cordplan *.plan` means in a folder with two, exits with 0 and leaves SVG in b.plan. Should it
   refuse to replace a file that isn't an SVG?
3. **Text from a Japanese keyboard or a web page may be refused with a puzzling message.** A sketch
   row indented with a full-width space gets "every row has to be as wide as the first", and a no-break
   space can get `no color has the symbol " "`. The symbols `É` and `赤` get "has to be one letter or
   digit". Should they be accepted, or should README.md say that only plain spaces and A to Z count?
4. **Fixes can be slow on a long repeat,** as NOTES.md warns and you've accepted before. Take 30 threads
   that go round in separate rings of 3, 4, 5, 7 and 11, with one cross for each ring, and the sketch
   and background of examples/dot.plan. That takes 0.1 seconds, or 78 with one thread of each ring
   fixed to the background. No ordinary braid that I tried came near it.
5. **A preview can miss a stray,** as NOTES.md says. Those rings with `around 3`, and one thread of the
   longest ring fixed to a third color, gave a card titled "1 stray" whose cord had no stitch of it.

### A weak check
`is_same_cord` in test/braid_the_picture.py can call two different cords the same, if the second has
the shorter repeat. So it disagreed with the program on 8 random plans. In the three that I looked at,
the program was right, and there were no more once I had it compare both ways.
