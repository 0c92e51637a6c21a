// How the moves decide the cord: its turns, its hand and its spirals.
import server/scenarios
import ../main { expect_best_setup, expect_output, expect_refusal }
import ../sample_plans { daisy, disk_of_16, disk_of_8, mirrored_moves, round_moves }

test "the round braid gets one setup, whichever way the disk is turned" with scenarios {
  moves = each(
    "{round_moves}\nturn 8",
    "{round_moves}\nturn -8",
    "cross 1>15 17>31\nturn -8\ncross 1>15 17>31\nturn -9",
  )
  plan_text = """
    {disk_of_8}
    {moves}
    color N 4 navy
    color R 2 red
    color W 4 white
    sketch
    R W N W
     R R W N
    W N R R
     N W N R
    """
  expected = """
    8 threads, 4 stitches around the cord, 16 in the sketch

    Setup 1: 0 mismatches
      N navy (3 of 4): 16 17 32
      R red (2 of 2): 1 8
      W white (3 of 4): 9 24 25

    """
  expect_best_setup(plan_text, expected)
}

test "the flowers get one setup, whichever of the next two pairs comes to the top" with scenarios {
  plan_text = """
    {disk_of_16}
    {round_moves}
    turn {each(4, -12)}
    color G 10 #2f6b4f leaf green
    color P 6 #f2a7bd pink
    color Y 2 #f6c945 yellow

    sketch
    . G G G .
     G P P G .
    G P Y P G
     G P P G .
    . G G G .
    """
  expected = """
    16 threads, 8 stitches around the cord, 19 in the sketch

    Setup 1: 0 mismatches
      G leaf green (9 of 10): 1 4 5 9 13 16 20 21 24
      P pink (6 of 6): 8 12 17 25 28 32
      Y yellow (1 of 2): 29

    """
  expect_best_setup(plan_text, expected)
}

test "mirrored moves make the spiral lean the other way" with scenarios {
  plan_text = """
    {disk_of_8}
    {mirrored_moves}
    turn -8
    color N 6 navy
    color W 6 white
    sketch
    N W N W
     N W N W
    W N W N
     W N W N
    """
  expected = """
    8 threads, 4 stitches around the cord, 16 in the sketch

    Setup 1: 0 mismatches
      N navy (4 of 6): 1 16 17 32
      W white (4 of 6): 8 9 24 25

    """
  expect_best_setup(plan_text, expected)
}

test "mirrored moves are left-handed, whichever way the disk is turned" with scenarios {
  plan_text = """
    {disk_of_8}
    {mirrored_moves}
    turn {each(8, -8)}
    color N 4 navy
    color R 2 red
    color W 4 white
    sketch
    R R N W
     N W N W
    W N W N
     W N W R
    """
  expected = """
    8 threads, 4 stitches around the cord, 16 in the sketch

    Setup 1: 0 mismatches
      N navy (3 of 4): 1 16 17
      R red (2 of 2): 25 32
      W white (3 of 4): 8 9 24

    """
  expect_best_setup(plan_text, expected)
}

test "the 16-thread round braid can be worked left-handed" with scenarios {
  plan_text = """
    {disk_of_16}
    {mirrored_moves}
    turn -4
    color N 10 navy
    color W 10 white
    sketch
    N W W N N W
     N W W N N W
    N N W W N N
     N N W W N N
    """
  expected = """
    16 threads, 8 stitches around the cord, 24 in the sketch

    Setup 1: 0 mismatches
      N navy (8 of 10): 1 12 13 16 17 28 29 32
      W white (8 of 10): 4 5 8 9 20 21 24 25

    """
  expect_best_setup(plan_text, expected)
}

test "a braid with one spiral can be worked left-handed" with scenarios {
  plan_text = """
    slots 8
    threads 1 2 3 4 5 6 7
    cross 5>8
    turn -3
    around 3
    color R 6 red
    color K 1 black
    color Y 1 gold
    sketch
    R R R
     Y R K
    R R R
     Y R K
    """
  expected = """
    7 threads, 3 stitches around the cord, 12 in the sketch

    Setup 1: 0 mismatches
      R red (5 of 6): 1 3 5 6 7
      K black (1 of 1): 2
      Y gold (1 of 1): 4

    """
  expect_best_setup(plan_text, expected)
}

test "a braid with three spirals keeps its fixes" with scenarios {
  plan_text = """
    slots 24
    threads 24 1 4 5 8 9
    threads 12 13 16 17 20 21
    cross 1>7 17>23 9>15
    slide 24>1 23>24 8>9 7>8 16>17 15>16
    turn 4
    color N 7 navy
    color W 7 white
    fix N 1 4 5
    fix W 9 12
    sketch
    N N W N
     W W N W
    N N N N
    """
  expected = """
    12 threads, 6 stitches around the cord, 12 in the sketch

    Setup 1: 2 mismatches
      N navy (7 of 7): 1 4 5 13 16 17 21
      W white (5 of 7): 8 9 12 20 24

    """
  expect_best_setup(plan_text, expected)
}

test "a braid whose crosses are unevenly spaced is searched too" with scenarios {
  plan_text = """
    slots 9
    threads 7 1 2 4 5
    cross 1>3 5>1
    slide 3>5
    cross 2>9 7>2
    slide 4>7 9>4
    cross 1>8 2>1
    slide 8>2
    around 6
    color R 2 red
    color W 3 white
    color K 1 black
    fix K 7
    sketch
    W W W K
     R R K W
    W W K K
    """
  expected = """
    5 threads, 6 stitches around the cord, 12 in the sketch

    Setup 1: 2 mismatches
      R red (1 of 2): 4
      W white (3 of 3): 1 2 5
      K black (1 of 1): 7

    Setup 2: 3 mismatches
      R red (2 of 2): 4 5
      W white (2 of 3): 1 2
      K black (1 of 1): 7

    """
  expect_output(plan_text, 2, expected)
}

test "opposite moves on two cross lines are refused" with scenarios {
  (lines, line) = each(("cross 1>15\ncross 17>31", 4), ("cross 1>15\nturn 16\ncross 1>15", 5))
  expect_refusal(
    daisy.replace("cross 1>15 17>31", lines),
    "cord.plan:{line}: the second cross starts straight across the disk from the first, and opposite moves belong on one \"cross\" line",
  )
}

test "a move that fails is told before a split cross or a wrong sketch" with scenarios {
  plan_text = """
    {disk_of_16}
    {round_moves.replace("1>15 17>31", "1>15\ncross 17>31")}
    turn 2
    color R 16 red
    sketch
    R Z
    """
  expect_refusal(plan_text, "cord.plan:3: in repeat 2, slot 1 has no thread to move")
}
