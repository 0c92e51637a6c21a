// Plans, and the lines that they start with, for the tests that need a plan's text.

pub const disk_of_8 = "slots 32\nthreads 32 1  8 9  16 17  24 25"
pub const disk_of_16 = "slots 32\nthreads 32 1  4 5  8 9  12 13  16 17  20 21  24 25  28 29"

// The round braid's moves on either of those disks, up to the turn, and their mirror image.
pub const round_moves = "cross 1>15 17>31\nslide 32>1 31>32 16>17 15>16"
pub const mirrored_moves = "cross 32>18 16>2\nslide 1>32 2>1 17>16 18>17"

// Each of these round braids takes five lines, so whatever follows one is on line 6.
pub const braid_of_8 = "{disk_of_8}\n{round_moves}\nturn 8"
pub const braid_of_16 = "{disk_of_16}\n{round_moves}\nturn 4"

// Eight threads on a disk of 16 slots.
pub const small_braid = """
  slots 16
  threads 16 1 4 5 8 9 12 13
  cross 1>7 9>15
  slide 16>1 15>16 8>9 7>8
  turn 4
  """

pub const navy_and_white = "color N 4 navy\ncolor W 5 #ffffff snow white"

pub const spiral = """
  {small_braid}
  {navy_and_white}
  sketch
  N W N W
   W N W N
  W N W N
   N W N W
  """

pub const daisy_rows = ". P P\n P Y P\n. P P\n"

pub const daisy = """
  {braid_of_16}
  color P 6 #f2a7bd pink
  color Y 2 #f6c945 yellow
  color G 10 #2f6b4f leaf green
  background G
  fix Y 1
  sketch
  {daisy_rows}
  """

// What's printed for the daisy with `--top 1`.
pub const best_daisy = """
  16 threads, 8 stitches around the cord, 7 in the sketch

  Setup 1: 0 mismatches, 0 strays
    P pink (6 of 6): 4 5 12 13 16 32
    Y yellow (1 of 2): 1
    G leaf green (9 of 10): 8 9 17 20 21 24 25 28 29

  """
