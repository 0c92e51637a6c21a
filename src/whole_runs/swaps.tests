// Setups that are shown again with two colors swapped, and swaps that are left out.
import server/scenarios { run_command, write_file }
import ../main { expect_output, expect_refusal, with_tool }
import ../sample_plans { braid_of_16, braid_of_8, navy_and_white, small_braid, spiral }
import ../samples { ThreeColors }

test "red dots on white are followed by white dots on red" with scenarios {
  plan_text = """
    {braid_of_16}
    color R 16 #c8372d red
    color W 16 #ffffff white
    background W
    swap R W
    sketch
    . W W
     W R W
    . W W
    """
  expected = """
    16 threads, 8 stitches around the cord, 7 in the sketch

    Setup 1: 0 mismatches, 0 strays
      R red (1 of 16): 8
      W white (15 of 16): 1 4 5 9 12 13 16 17 20 21 24 25 28 29 32

    Setup 1 with R and W swapped
      R red (15 of 16): 1 4 5 9 12 13 16 17 20 21 24 25 28 29 32
      W white (1 of 16): 8

    """
  expect_output(plan_text, 1, expected)
}

test "a swap's title has the symbols as written, and other colors stay" with scenarios {
  plan_text = """
    {braid_of_16}
    swap G P
    color P 12 #f2a7bd pink
    color Y 2 #f6c945 yellow
    color G 10 #2f6b4f green
    background G
    fix Y 1
    sketch
    . P P
     P Y P
    . P P
    """
  expected = """
    16 threads, 8 stitches around the cord, 7 in the sketch

    Setup 1: 0 mismatches, 0 strays
      P pink (6 of 12): 4 5 12 13 16 32
      Y yellow (1 of 2): 1
      G green (9 of 10): 8 9 17 20 21 24 25 28 29

    Setup 1 with G and P swapped
      P pink (9 of 12): 8 9 17 20 21 24 25 28 29
      Y yellow (1 of 2): 1
      G green (6 of 10): 4 5 12 13 16 32

    """
  expect_output(plan_text, 1, expected)
}

test "each setup is followed by its swap, which doesn't count toward --top" with scenarios {
  plan_text = """
    {braid_of_8}
    color N 8 navy
    color G 8 gold
    swap N G
    sketch
    G N N N
     G N N N
    N N N N
     N N N N
    """
  expected = """
    8 threads, 4 stitches around the cord, 16 in the sketch

    Setup 1: 2 mismatches
      N navy (8 of 8): 1 8 9 16 17 24 25 32

    Setup 1 with N and G swapped
      G gold (8 of 8): 1 8 9 16 17 24 25 32

    Setup 2: 3 mismatches
      N navy (7 of 8): 1 8 9 16 17 25 32
      G gold (1 of 8): 24

    Setup 2 with N and G swapped
      N navy (1 of 8): 24
      G gold (7 of 8): 1 8 9 16 17 25 32

    """
  expect_output(plan_text, 2, expected)
}

test "the braider's own setup can be swapped with a color that it doesn't use" with scenarios {
  plan_text = """
    {braid_of_16}
    color K 4 #1d1b1a black
    color W 12 #ffffff white
    color T 14 teal
    background W
    fix K 1 4 17 20
    swap W T
    """
  expected = """
    16 threads, 8 stitches around the cord

    Your setup
      K black (4 of 4): 1 4 17 20
      W white (12 of 12): 5 8 9 12 13 16 21 24 25 28 29 32

    Your setup with W and T swapped
      K black (4 of 4): 1 4 17 20
      T teal (12 of 14): 5 8 9 12 13 16 21 24 25 28 29 32

    """
  expect_output(plan_text, 5, expected)
}

test "a wrong swap exits with 1, and names its line" with scenarios {
  (lines, message) = each(
    ("swap R Z", `8: no color has the symbol "Z"`),
    ("swap R R", `8: "R" can't be swapped with itself`),
    ("swap R", "8: expected two colors' symbols, as in: swap R W"),
    ("swap R W\nswap W R", `9: "swap" is given twice`),
  )
  plan_text = """
    {braid_of_16}
    color R 16 red
    color W 16 white
    {lines}
    sketch
    R W
    """
  expect_refusal(plan_text, "cord.plan:{message}")
}

test "a swap is left out if it repeats a cord or needs too many threads" with scenarios {
  expected = """
    8 threads, 4 stitches around the cord, 16 in the sketch

    Setup 1: 0 mismatches
      N navy (4 of 4): 1 8 9 16
      W snow white (4 of 5): 4 5 12 13

    No swap of N and W: it would make the same cord as setup 1

    Setup 2: 1 mismatch
      N navy (3 of 4): 1 8 16
      W snow white (5 of 5): 4 5 9 12 13

    No swap of N and W: it would need 5 threads of N, but you have 4

    """
  expect_output("swap N W\n{spiral}", 2, expected)
}

test "one setup's swap may be left out, and the next one's shown" with scenarios {
  plan_text = """
    {braid_of_8}
    color N 5 navy
    color W 4 white
    color R 1 red
    fix R 1
    swap N W
    sketch
    W N N N
     N W N N
    R N N R
     W R N N
    """
  expected = """
    8 threads, 4 stitches around the cord, 16 in the sketch

    Setup 1: 1 mismatch
      N navy (5 of 5): 9 16 17 25 32
      W white (2 of 4): 8 24
      R red (1 of 1): 1

    No swap of N and W: it would need 5 threads of W, but you have 4

    Setup 2: 2 mismatches
      N navy (4 of 5): 9 16 17 25
      W white (3 of 4): 8 24 32
      R red (1 of 1): 1

    Setup 2 with N and W swapped
      N navy (3 of 5): 8 24 32
      W white (4 of 4): 9 16 17 25
      R red (1 of 1): 1

    """
  expect_output(plan_text, 2, expected)
}

test "a swap is left out if its cord is ranked, above or below" with scenarios {
  with_tool(() => {
    write_file("cord.plan", "{small_braid}\ncolor N 7 navy\ncolor W 7 white\nswap N W\nsketch\nN")
    lines = run_command("cord.plan out.svg --top 100").stdout
    expect not lines.contains("swapped")
    expect lines.count("it would make the same cord as setup") == lines.count("\nSetup")
  })
}

test "an own setup's swap is left out if it breaks a fix or changes nothing" with scenarios {
  (line, reason) = each(
    ("swap W N", "W and N: it would change the fixed thread in slot 4"),
    ("swap W R", "W and R: it would need 5 threads of R, but you have 4"),
    ("swap R G", "R and G: it would make the same cord as your setup"),
  )
  expected = """
    8 threads, 4 stitches around the cord

    Your setup
      N navy (3 of 4): 4 5 9
      W snow white (5 of 5): 1 8 12 13 16

    No swap of {reason}

    """
  colors = "color R 4 red\ncolor G 8 green"
  expect_output(
    "{small_braid}\n{navy_and_white}\n{colors}\nbackground W\nfix N 4 5 9\n{line}",
    5,
    expected,
  )
}

test "a fix is told before a count, in a plan with Windows line ends" with scenarios {
  plan_text = """
    {braid_of_16}
    color N 8 navy blue
    color K 0 black
    color W 16 #ffffff
    background W
    fix N 17 4 // two dots
    swap W N

    """
  expected = """
    16 threads, 8 stitches around the cord

    Your setup
      N blue (2 of 8): 4 17
      W #ffffff (14 of 16): 1 5 8 9 12 13 16 20 21 24 25 28 29 32

    No swap of W and N: it would change the fixed thread in slot 4

    """
  expect_output(plan_text.replace("\n", "\r\n"), 5, expected)
}

test "swapping two unused colors gives a plain cord again" with scenarios {
  plan_text = """
    {braid_of_8}
    color N 8 navy
    color R 2 red
    color G 2 gold
    background N
    swap R G
    """
  expected = """
    8 threads, 4 stitches around the cord

    Your setup
      N navy (8 of 8): 1 8 9 16 17 24 25 32

    No swap of R and G: it would make the same cord as your setup

    """
  expect_output(plan_text, 5, expected)
}

fn paragraphs_for(plan_file: Str) -> List<Text> {
  printed = run_command("{plan_file} out.svg --top 3").stdout
  printed.trim().split_text("\n\n").map(part => copy part)
}

type ThreeToEight = Size where 3 <= it <= 8

test "a swap line adds a paragraph after each setup, and changes no other" (
  counts: [ThreeToEight; 3],
  drawing: [ThreeColors; 4],
  background: ThreeColors?,
  fix: ThreeColors?,
) with scenarios {
  symbols = ["A", "B", "C"]
  var plan_text = "{small_braid}\n"
  for color, count in counts { plan_text.add("color {symbols[color]} {count} navy\n") }
  if background is some(color) { plan_text.add("background {symbols[color]}\n") }
  if fix is some(color) { plan_text.add("fix {symbols[color]} 4\n") }
  plan_text.add("sketch\n{drawing.map(color => symbols[color]).join(" ")}")
  with_tool(() => {
    write_file("without.plan", plan_text)
    write_file("with.plan", "swap C A\n{plan_text}")
    without = paragraphs_for("without.plan")
    printed = paragraphs_for("with.plan")
    expect without.size == 4 and printed.size == 7 and printed[0] == without[0]
    for rank in 1..=3 {
      expect printed[2 * rank - 1] == without[rank]
      expect printed[2 * rank].starts_with("Setup {rank} with C and A swapped\n")
        or printed[2 * rank].starts_with("No swap of C and A: ")
    }
  })
}
