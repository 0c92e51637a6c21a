// Backgrounds, fixes and the braider's own setup.
import server/scenarios { read_file, run_command, write_file }
import ../main { expect_best_setup, expect_output, expect_refusal, with_tool }
import ../sample_plans {
  braid_of_16, braid_of_8, disk_of_8, mirrored_moves, navy_and_white, small_braid,
}

test "one dot on a background takes one thread" with scenarios {
  plan_text = """
    {braid_of_16}
    color R 8 red
    color W 16 white
    background W
    sketch
    . W W
     W R W
    . W W
    """
  expected = """
    16 threads, 8 stitches around the cord, 7 in the sketch

    Setup 1: 0 mismatches, 0 strays
      R red (1 of 8): 8
      W white (15 of 16): 1 4 5 9 12 13 16 17 20 21 24 25 28 29 32

    """
  expect_best_setup(plan_text, expected)
}

test "other colors fill in for a scarce background, and stray" with scenarios {
  plan_text = """
    slots 9
    threads 3 2 8 5 1
    cross 3>9 1>7 2>6
    turn -3
    slide 9>5
    around 9
    color R 5 red
    color W 1 white
    background W
    sketch
    R R
     W W
    """
  expected = """
    5 threads, 9 stitches around the cord, 4 in the sketch

    Setup 1: 0 mismatches, 2 strays
      R red (4 of 5): 2 3 5 8
      W white (1 of 1): 1

    """
  expect_best_setup(plan_text, expected)
}

test "a title counts the strays, in print and on the sheet" with scenarios {
  with_tool(() => {
    write_file(
      "dot.plan",
      "{small_braid}\ncolor N 8 navy\ncolor W 8 white\nbackground W\nsketch\nN",
    )
    printed = run_command("dot.plan out.svg --top 6").stdout
    svg = read_file("out.svg") else panic("nothing was saved")
    for title in [
      "Setup 1: 0 mismatches, 0 strays",
      "Setup 2: 0 mismatches, 1 stray",
      "Setup 6: 0 mismatches, 2 strays",
    ] {
      expect printed.lines().has(title) and svg.contains(">{title}<")
    }
  })
}

test "a flower is placed around its fixed center" with scenarios {
  plan_text = """
    {braid_of_16}
    color P 6 pink
    color Y 2 yellow
    color G 10 green
    background G
    fix Y 1
    sketch
    . P P
     P Y P
    . P P
    """
  expected = """
    16 threads, 8 stitches around the cord, 7 in the sketch

    Setup 1: 0 mismatches, 0 strays
      P pink (6 of 6): 4 5 12 13 16 32
      Y yellow (1 of 2): 1
      G green (9 of 10): 8 9 17 20 21 24 25 28 29

    """
  expect_best_setup(plan_text, expected)
}

test "fixes leave fewer cords than were asked for" with scenarios {
  plan_text = """
    {braid_of_8}
    fix N 1 17 32
    fix W 9 16
    color N 4 navy
    color W 5 white
    sketch
    N N W W
     N N N W
    W W N N
     W W W N
    """
  expected = """
    8 threads, 4 stitches around the cord, 16 in the sketch

    Setup 1: 1 mismatch
      N navy (4 of 4): 1 17 25 32
      W white (4 of 5): 8 9 16 24

    Setup 2: 2 mismatches
      N navy (4 of 4): 1 8 17 32
      W white (4 of 5): 9 16 24 25

    Setup 3: 4 mismatches
      N navy (3 of 4): 1 17 32
      W white (5 of 5): 8 9 16 24 25

    Setup 4: 5 mismatches
      N navy (4 of 4): 1 17 24 32
      W white (4 of 5): 8 9 16 25

    """
  expect_output(plan_text, 5, expected)
}

test "a fixed thread mismatches or strays like any other" with scenarios {
  plan_text = """
    {disk_of_8}
    {mirrored_moves}
    turn -8
    color R 2 red
    color N 3 navy
    color W 4 white
    background W
    fix R 8
    fix N 24 32
    sketch
    W R R
     R R W
    W R W
    """
  expected = """
    8 threads, 4 stitches around the cord, 9 in the sketch

    Setup 1: 2 mismatches, 2 strays
      R red (2 of 2): 1 8
      N navy (2 of 3): 24 32
      W white (4 of 4): 9 16 17 25

    Setup 2: 3 mismatches, 1 stray
      R red (2 of 2): 8 16
      N navy (2 of 3): 24 32
      W white (4 of 4): 1 9 17 25

    """
  expect_output(plan_text, 2, expected)
}

test "fixing more threads than there are exits with 1" with scenarios {
  plan_text = """
    {braid_of_8}
    color R 2 red
    color W 8 white
    fix R 1 8
    fix R 17
    sketch
    R W
    """
  expect_refusal(plan_text, "cord.plan:9: the fixes need 3 threads of R, but you have 2")
}

test "with no sketch, the braider's own setup is shown" with scenarios {
  plan_text = """
    {braid_of_16}
    color R 4 red
    color K 2 black
    color W 12 white
    background W
    fix R 1 17
    fix K 8
    fix R 4 20
    """
  expected = """
    16 threads, 8 stitches around the cord

    Your setup
      R red (4 of 4): 1 4 17 20
      K black (1 of 2): 8
      W white (11 of 12): 5 9 12 13 16 21 24 25 28 29 32

    """
  expect_output(plan_text, 5, expected)
}

test "an own setup with too few background threads exits with 1" with scenarios {
  plan_text = """
    {braid_of_16}
    color R 8 red
    color W 12 white
    background W
    fix R 1 17
    """
  expect_refusal(plan_text, "cord.plan:8: your setup needs 14 threads of W, but you have 12")
}

test "an own setup's sheet has one card, and nothing about a sketch or a score" with scenarios {
  with_tool(() => {
    write_file("own.plan", "{small_braid}\n{navy_and_white}\nbackground W\nfix N 1 4 9")
    expect run_command("own.plan out.svg --top 3").exit_code == 0
    svg = read_file("out.svg") else panic("nothing was saved")
    for name in ["setup", "disk", "cord", "unrolled"] { expect svg.count("class=\"{name}\"") == 1 }
    for text in ["Your setup", "navy: 3 of 4", "snow white: 5 of 5"] {
      expect svg.contains(">{text}<")
    }

    for word in ["sketch", "mismatch", "stray", "border"] { expect not svg.contains(word) }
  })
}
