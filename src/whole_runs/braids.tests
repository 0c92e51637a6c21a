// How the moves decide the cord: its turns, its hand and its spirals.
import server/scenarios
import ../main { expect_best_setup, expect_refusal }
import ../sample_plans { daisy, disk_of_16, disk_of_8, mirrored_moves, round_moves }

test "the round braid gets one setup, whichever way the disk is turned" with scenarios {
  moves = each(
    "{round_moves}\nturn 8",
    "{round_moves}\nturn -8",
    "cross 1>15 17>31\nturn -8\ncross 1>15 17>31\nturn -9",
  )
  plan_text = """
    {disk_of_8}
    {moves}
    color N 4 navy
    color R 2 red
    color W 4 white
    sketch
    R W N W
     R R W N
    W N R R
     N W N R
    """
  expected = """
    8 threads, 4 stitches around the cord, 16 in the sketch

    Setup 1: 0 mismatches
      N navy (3 of 4): 16 17 32
      R red (2 of 2): 1 8
      W white (3 of 4): 9 24 25

    """
  expect_best_setup(plan_text, expected)
}

test "the flowers get one setup, whichever of the next two pairs comes to the top" with scenarios {
  plan_text = """
    {disk_of_16}
    {round_moves}
    turn {each(4, -12)}
    color G 10 #2f6b4f leaf green
    color P 6 #f2a7bd pink
    color Y 2 #f6c945 yellow

    sketch
    . G G G .
     G P P G .
    G P Y P G
     G P P G .
    . G G G .
    """
  expected = """
    16 threads, 8 stitches around the cord, 19 in the sketch

    Setup 1: 0 mismatches
      G leaf green (9 of 10): 1 4 5 9 13 16 20 21 24
      P pink (6 of 6): 8 12 17 25 28 32
      Y yellow (1 of 2): 29

    """
  expect_best_setup(plan_text, expected)
}

test "mirrored moves make the spiral lean the other way" with scenarios {
  plan_text = """
    {disk_of_8}
    {mirrored_moves}
    turn -8
    color N 6 navy
    color W 6 white
    sketch
    N W N W
     N W N W
    W N W N
     W N W N
    """
  expected = """
    8 threads, 4 stitches around the cord, 16 in the sketch

    Setup 1: 0 mismatches
      N navy (4 of 6): 1 16 17 32
      W white (4 of 6): 8 9 24 25

    """
  expect_best_setup(plan_text, expected)
}

test "mirrored moves are left-handed, whichever way the disk is turned" with scenarios {
  plan_text = """
    {disk_of_8}
    {mirrored_moves}
    turn {each(8, -8)}
    color N 4 navy
    color R 2 red
    color W 4 white
    sketch
    R R N W
     N W N W
    W N W N
     W N W R
    """
  expected = """
    8 threads, 4 stitches around the cord, 16 in the sketch

    Setup 1: 0 mismatches
      N navy (3 of 4): 1 16 17
      R red (2 of 2): 25 32
      W white (3 of 4): 8 9 24

    """
  expect_best_setup(plan_text, expected)
}

test "the 16-thread round braid can be worked left-handed" with scenarios {
  plan_text = """
    {disk_of_16}
    {mirrored_moves}
    turn -4
    color N 10 navy
    color W 10 white
    sketch
    N W W N N W
     N W W N N W
    N N W W N N
     N N W W N N
    """
  expected = """
    16 threads, 8 stitches around the cord, 24 in the sketch

    Setup 1: 0 mismatches
      N navy (8 of 10): 1 12 13 16 17 28 29 32
      W white (8 of 10): 4 5 8 9 20 21 24 25

    """
  expect_best_setup(plan_text, expected)
}

test "a braid with one spiral can be worked left-handed" with scenarios {
  plan_text = """
    slots 8
    threads 1 2 3 4 5 6 7
    cross 5>8
    turn -3
    around 3
    color R 6 red
    color K 1 black
    color Y 1 gold
    sketch
    R R R
     Y R K
    R R R
     Y R K
    """
  expected = """
    7 threads, 3 stitches around the cord, 12 in the sketch

    Setup 1: 0 mismatches
      R red (5 of 6): 1 3 5 6 7
      K black (1 of 1): 2
      Y gold (1 of 1): 4

    """
  expect_best_setup(plan_text, expected)
}

test "opposite moves on two cross lines are refused" with scenarios {
  (lines, line) = each(("cross 1>15\ncross 17>31", 4), ("cross 1>15\nturn 16\ncross 1>15", 5))
  expect_refusal(
    daisy.replace("cross 1>15 17>31", lines),
    "cord.plan:{line}: the second cross starts straight across the disk from the first, and opposite moves belong on one \"cross\" line",
  )
}
