// These tests run the real main on a simulated machine.
import sim
import server/scenarios {
  CommandResult, check_all_or_nothing, check_concurrent, read_file, run_command, write_file,
}
import ./sample_plans {
  best_daisy, braid_of_16, braid_of_8, daisy, daisy_rows, disk_of_16, disk_of_8, mirrored_moves,
  navy_and_white, round_moves, small_braid, spiral,
}

fn with_tool(scene: fn()) {
  scenarios.run(main, autostart: false, files: [("spiral.plan", spiral)], scene)
}

test "the best setups are printed, with the slots for each color" with scenarios {
  expected = """
    8 threads, 4 stitches around the cord, 16 in the sketch

    Setup 1: 0 mismatches
      N navy (4 of 4): 1 8 9 16
      W snow white (4 of 5): 4 5 12 13

    Setup 2: 1 mismatch
      N navy (3 of 4): 1 8 16
      W snow white (5 of 5): 4 5 9 12 13

    """
  with_tool(() => {
    expect run_command("spiral.plan out.svg --top 2") == CommandResult { stdout: expected }
  })
}

test "a wrong plan exits with 1, and names the line" with scenarios {
  with_tool(() => {
    write_file("bad.plan", spiral.replace("1>7", "1>8"))
    expect run_command("bad.plan out.svg") == CommandResult {
      exit_code: 1,
      stderr: "cordplan: bad.plan:3: in repeat 1, slot 8 would hold two threads\n",
    }

    expect read_file("out.svg") is none
  })
}

test "a missing plan or a wrong option exits with 2" with scenarios {
  with_tool(() => {
    expect run_command("x out.svg")
      == CommandResult { exit_code: 2, stderr: "cordplan: \"x\": no such file or folder\n" }
    expect run_command("spiral.plan out.svg --top 0").exit_code == 2
  })
}

test "the SVG has a disk and a cord for each setup, and escapes the colors' names" with scenarios {
  with_tool(() => {
    write_file("odd.plan", spiral.replace("snow white", "<salt> & pepper"))
    expect run_command("odd.plan out.svg --top 3").stdout.contains("Setup 3: 2 mismatches")
    svg = read_file("out.svg") else panic("nothing was saved")
    expect svg.count(`class="disk"`) == 3
    expect svg.count(`class="cord"`) == 3
    expect svg.count(`class="mismatch"`) == 0 + 1 + 2
    expect svg.count(`class="thread"`) == 3 * 8
    expect svg.contains("&lt;salt&gt; &amp; pepper: 4 of 5")
  })
}

test "the plan is never overwritten" with scenarios {
  with_tool(() => {
    expect run_command("spiral.plan ./spiral.plan")
      == CommandResult { exit_code: 2, stderr: "cordplan: the SVG file would replace the plan\n" }
    expect read_file("spiral.plan") == spiral
  })
}

test "an SVG that can't be saved exits with 3" with scenarios {
  with_tool(() => {
    expect run_command("spiral.plan missing/out.svg").exit_code == 3
  })
}

test "whatever fails, the SVG is the old one or the whole new one" with scenarios {
  with_tool(() => {
    write_file("out.svg", "old")
    check_all_or_nothing("spiral.plan {each("out.svg", "new")} --top 1")
  })
}

fn expect_best_setup(plan_text: Str, expected: Str) { expect_output(plan_text, 1, expected) }

fn expect_output(plan_text: Str, top: Int, expected: Str) {
  with_tool(() => {
    write_file("cord.plan", plan_text)
    expect run_command("cord.plan cord.svg --top {top}") == CommandResult { stdout: expected }
  })
}

test "the round braid gets one setup, whichever way the disk is turned" with scenarios {
  moves = each(
    "{round_moves}\nturn 8",
    "{round_moves}\nturn -8",
    "cross 1>15 17>31\nturn -8\ncross 1>15 17>31\nturn -9",
  )
  plan_text = """
    {disk_of_8}
    {moves}
    color N 4 navy
    color R 2 red
    color W 4 white
    sketch
    R W N W
     R R W N
    W N R R
     N W N R
    """
  expected = """
    8 threads, 4 stitches around the cord, 16 in the sketch

    Setup 1: 0 mismatches
      N navy (3 of 4): 16 17 32
      R red (2 of 2): 1 8
      W white (3 of 4): 9 24 25

    """
  expect_best_setup(plan_text, expected)
}

test "the flowers get one setup, whichever of the next two pairs comes to the top" with scenarios {
  plan_text = """
    {disk_of_16}
    {round_moves}
    turn {each(4, -12)}
    color G 10 #2f6b4f leaf green
    color P 6 #f2a7bd pink
    color Y 2 #f6c945 yellow

    sketch
    . G G G .
     G P P G .
    G P Y P G
     G P P G .
    . G G G .
    """
  expected = """
    16 threads, 8 stitches around the cord, 19 in the sketch

    Setup 1: 0 mismatches
      G leaf green (9 of 10): 1 4 5 9 13 16 20 21 24
      P pink (6 of 6): 8 12 17 25 28 32
      Y yellow (1 of 2): 29

    """
  expect_best_setup(plan_text, expected)
}

test "mirrored moves make the spiral lean the other way" with scenarios {
  plan_text = """
    {disk_of_8}
    {mirrored_moves}
    turn -8
    color N 6 navy
    color W 6 white
    sketch
    N W N W
     N W N W
    W N W N
     W N W N
    """
  expected = """
    8 threads, 4 stitches around the cord, 16 in the sketch

    Setup 1: 0 mismatches
      N navy (4 of 6): 1 16 17 32
      W white (4 of 6): 8 9 24 25

    """
  expect_best_setup(plan_text, expected)
}

test "mirrored moves are left-handed, whichever way the disk is turned" with scenarios {
  plan_text = """
    {disk_of_8}
    {mirrored_moves}
    turn {each(8, -8)}
    color N 4 navy
    color R 2 red
    color W 4 white
    sketch
    R R N W
     N W N W
    W N W N
     W N W R
    """
  expected = """
    8 threads, 4 stitches around the cord, 16 in the sketch

    Setup 1: 0 mismatches
      N navy (3 of 4): 1 16 17
      R red (2 of 2): 25 32
      W white (3 of 4): 8 9 24

    """
  expect_best_setup(plan_text, expected)
}

test "the 16-thread round braid can be worked left-handed" with scenarios {
  plan_text = """
    {disk_of_16}
    {mirrored_moves}
    turn -4
    color N 10 navy
    color W 10 white
    sketch
    N W W N N W
     N W W N N W
    N N W W N N
     N N W W N N
    """
  expected = """
    16 threads, 8 stitches around the cord, 24 in the sketch

    Setup 1: 0 mismatches
      N navy (8 of 10): 1 12 13 16 17 28 29 32
      W white (8 of 10): 4 5 8 9 20 21 24 25

    """
  expect_best_setup(plan_text, expected)
}

test "a braid with one spiral can be worked left-handed" with scenarios {
  plan_text = """
    slots 8
    threads 1 2 3 4 5 6 7
    cross 5>8
    turn -3
    around 3
    color R 6 red
    color K 1 black
    color Y 1 gold
    sketch
    R R R
     Y R K
    R R R
     Y R K
    """
  expected = """
    7 threads, 3 stitches around the cord, 12 in the sketch

    Setup 1: 0 mismatches
      R red (5 of 6): 1 3 5 6 7
      K black (1 of 1): 2
      Y gold (1 of 1): 4

    """
  expect_best_setup(plan_text, expected)
}

test "one dot on a background takes one thread" with scenarios {
  plan_text = """
    {braid_of_16}
    color R 8 red
    color W 16 white
    background W
    sketch
    . W W
     W R W
    . W W
    """
  expected = """
    16 threads, 8 stitches around the cord, 7 in the sketch

    Setup 1: 0 mismatches, 0 strays
      R red (1 of 8): 8
      W white (15 of 16): 1 4 5 9 12 13 16 17 20 21 24 25 28 29 32

    """
  expect_best_setup(plan_text, expected)
}

test "other colors fill in for a scarce background, and stray" with scenarios {
  plan_text = """
    slots 9
    threads 3 2 8 5 1
    cross 3>9 1>7 2>6
    turn -3
    slide 9>5
    around 9
    color R 5 red
    color W 1 white
    background W
    sketch
    R R
     W W
    """
  expected = """
    5 threads, 9 stitches around the cord, 4 in the sketch

    Setup 1: 0 mismatches, 2 strays
      R red (4 of 5): 2 3 5 8
      W white (1 of 1): 1

    """
  expect_best_setup(plan_text, expected)
}

test "a title counts the strays, in print and on the sheet" with scenarios {
  with_tool(() => {
    write_file(
      "dot.plan",
      "{small_braid}\ncolor N 8 navy\ncolor W 8 white\nbackground W\nsketch\nN",
    )
    printed = run_command("dot.plan out.svg --top 6").stdout
    svg = read_file("out.svg") else panic("nothing was saved")
    for title in [
      "Setup 1: 0 mismatches, 0 strays",
      "Setup 2: 0 mismatches, 1 stray",
      "Setup 6: 0 mismatches, 2 strays",
    ] {
      expect printed.lines().has(title) and svg.contains(">{title}<")
    }
  })
}

test "a flower is placed around its fixed center" with scenarios {
  plan_text = """
    {braid_of_16}
    color P 6 pink
    color Y 2 yellow
    color G 10 green
    background G
    fix Y 1
    sketch
    . P P
     P Y P
    . P P
    """
  expected = """
    16 threads, 8 stitches around the cord, 7 in the sketch

    Setup 1: 0 mismatches, 0 strays
      P pink (6 of 6): 4 5 12 13 16 32
      Y yellow (1 of 2): 1
      G green (9 of 10): 8 9 17 20 21 24 25 28 29

    """
  expect_best_setup(plan_text, expected)
}

test "fixes leave fewer cords than were asked for" with scenarios {
  plan_text = """
    {braid_of_8}
    fix N 1 17 32
    fix W 9 16
    color N 4 navy
    color W 5 white
    sketch
    N N W W
     N N N W
    W W N N
     W W W N
    """
  expected = """
    8 threads, 4 stitches around the cord, 16 in the sketch

    Setup 1: 1 mismatch
      N navy (4 of 4): 1 17 25 32
      W white (4 of 5): 8 9 16 24

    Setup 2: 2 mismatches
      N navy (4 of 4): 1 8 17 32
      W white (4 of 5): 9 16 24 25

    Setup 3: 4 mismatches
      N navy (3 of 4): 1 17 32
      W white (5 of 5): 8 9 16 24 25

    Setup 4: 5 mismatches
      N navy (4 of 4): 1 17 24 32
      W white (4 of 5): 8 9 16 25

    """
  expect_output(plan_text, 5, expected)
}

test "a fixed thread mismatches or strays like any other" with scenarios {
  plan_text = """
    {disk_of_8}
    {mirrored_moves}
    turn -8
    color R 2 red
    color N 3 navy
    color W 4 white
    background W
    fix R 8
    fix N 24 32
    sketch
    W R R
     R R W
    W R W
    """
  expected = """
    8 threads, 4 stitches around the cord, 9 in the sketch

    Setup 1: 2 mismatches, 2 strays
      R red (2 of 2): 1 8
      N navy (2 of 3): 24 32
      W white (4 of 4): 9 16 17 25

    Setup 2: 3 mismatches, 1 stray
      R red (2 of 2): 8 16
      N navy (2 of 3): 24 32
      W white (4 of 4): 1 9 17 25

    """
  expect_output(plan_text, 2, expected)
}

fn expect_refusal(plan_text: Str, message: Str) {
  with_tool(() => {
    write_file("cord.plan", plan_text)
    expect run_command("cord.plan cord.svg --top 5")
      == CommandResult { exit_code: 1, stderr: "cordplan: {message}\n" }
    expect read_file("cord.svg") is none
  })
}

test "fixing more threads than there are exits with 1" with scenarios {
  plan_text = """
    {braid_of_8}
    color R 2 red
    color W 8 white
    fix R 1 8
    fix R 17
    sketch
    R W
    """
  expect_refusal(plan_text, "cord.plan:9: the fixes need 3 threads of R, but you have 2")
}

test "with no sketch, the braider's own setup is shown" with scenarios {
  plan_text = """
    {braid_of_16}
    color R 4 red
    color K 2 black
    color W 12 white
    background W
    fix R 1 17
    fix K 8
    fix R 4 20
    """
  expected = """
    16 threads, 8 stitches around the cord

    Your setup
      R red (4 of 4): 1 4 17 20
      K black (1 of 2): 8
      W white (11 of 12): 5 9 12 13 16 21 24 25 28 29 32

    """
  expect_output(plan_text, 5, expected)
}

test "an own setup with too few background threads exits with 1" with scenarios {
  plan_text = """
    {braid_of_16}
    color R 8 red
    color W 12 white
    background W
    fix R 1 17
    """
  expect_refusal(plan_text, "cord.plan:8: your setup needs 14 threads of W, but you have 12")
}

test "an own setup's sheet has one card, and nothing about a sketch or a score" with scenarios {
  with_tool(() => {
    write_file("own.plan", "{small_braid}\n{navy_and_white}\nbackground W\nfix N 1 4 9")
    expect run_command("own.plan out.svg --top 3").exit_code == 0
    svg = read_file("out.svg") else panic("nothing was saved")
    for name in ["setup", "disk", "cord", "unrolled"] { expect svg.count("class=\"{name}\"") == 1 }
    for text in ["Your setup", "navy: 3 of 4", "snow white: 5 of 5"] {
      expect svg.contains(">{text}<")
    }

    for word in ["sketch", "mismatch", "stray", "border"] { expect not svg.contains(word) }
  })
}

test "red dots on white are followed by white dots on red" with scenarios {
  plan_text = """
    {braid_of_16}
    color R 16 #c8372d red
    color W 16 #ffffff white
    background W
    swap R W
    sketch
    . W W
     W R W
    . W W
    """
  expected = """
    16 threads, 8 stitches around the cord, 7 in the sketch

    Setup 1: 0 mismatches, 0 strays
      R red (1 of 16): 8
      W white (15 of 16): 1 4 5 9 12 13 16 17 20 21 24 25 28 29 32

    Setup 1 with R and W swapped
      R red (15 of 16): 1 4 5 9 12 13 16 17 20 21 24 25 28 29 32
      W white (1 of 16): 8

    """
  expect_output(plan_text, 1, expected)
}

test "a swap's title has the symbols as written, and other colors stay" with scenarios {
  plan_text = """
    {braid_of_16}
    swap G P
    color P 12 #f2a7bd pink
    color Y 2 #f6c945 yellow
    color G 10 #2f6b4f green
    background G
    fix Y 1
    sketch
    . P P
     P Y P
    . P P
    """
  expected = """
    16 threads, 8 stitches around the cord, 7 in the sketch

    Setup 1: 0 mismatches, 0 strays
      P pink (6 of 12): 4 5 12 13 16 32
      Y yellow (1 of 2): 1
      G green (9 of 10): 8 9 17 20 21 24 25 28 29

    Setup 1 with G and P swapped
      P pink (9 of 12): 8 9 17 20 21 24 25 28 29
      Y yellow (1 of 2): 1
      G green (6 of 10): 4 5 12 13 16 32

    """
  expect_output(plan_text, 1, expected)
}

test "each setup is followed by its swap, which doesn't count toward --top" with scenarios {
  plan_text = """
    {braid_of_8}
    color N 8 navy
    color G 8 gold
    swap N G
    sketch
    G N N N
     G N N N
    N N N N
     N N N N
    """
  expected = """
    8 threads, 4 stitches around the cord, 16 in the sketch

    Setup 1: 2 mismatches
      N navy (8 of 8): 1 8 9 16 17 24 25 32

    Setup 1 with N and G swapped
      G gold (8 of 8): 1 8 9 16 17 24 25 32

    Setup 2: 3 mismatches
      N navy (7 of 8): 1 8 9 16 17 25 32
      G gold (1 of 8): 24

    Setup 2 with N and G swapped
      N navy (1 of 8): 24
      G gold (7 of 8): 1 8 9 16 17 25 32

    """
  expect_output(plan_text, 2, expected)
}

test "the braider's own setup can be swapped with a color that it doesn't use" with scenarios {
  plan_text = """
    {braid_of_16}
    color K 4 #1d1b1a black
    color W 12 #ffffff white
    color T 14 teal
    background W
    fix K 1 4 17 20
    swap W T
    """
  expected = """
    16 threads, 8 stitches around the cord

    Your setup
      K black (4 of 4): 1 4 17 20
      W white (12 of 12): 5 8 9 12 13 16 21 24 25 28 29 32

    Your setup with W and T swapped
      K black (4 of 4): 1 4 17 20
      T teal (12 of 14): 5 8 9 12 13 16 21 24 25 28 29 32

    """
  expect_output(plan_text, 5, expected)
}

test "a wrong swap exits with 1, and names its line" with scenarios {
  (lines, message) = each(
    ("swap R Z", `8: no color has the symbol "Z"`),
    ("swap R R", `8: "R" can't be swapped with itself`),
    ("swap R", "8: expected two colors' symbols, as in: swap R W"),
    ("swap R W\nswap W R", `9: "swap" is given twice`),
  )
  plan_text = """
    {braid_of_16}
    color R 16 red
    color W 16 white
    {lines}
    sketch
    R W
    """
  expect_refusal(plan_text, "cord.plan:{message}")
}

test "a swap is left out if it repeats a cord or needs too many threads" with scenarios {
  expected = """
    8 threads, 4 stitches around the cord, 16 in the sketch

    Setup 1: 0 mismatches
      N navy (4 of 4): 1 8 9 16
      W snow white (4 of 5): 4 5 12 13

    No swap of N and W: it would make the same cord as setup 1

    Setup 2: 1 mismatch
      N navy (3 of 4): 1 8 16
      W snow white (5 of 5): 4 5 9 12 13

    No swap of N and W: it would need 5 threads of N, but you have 4

    """
  expect_output("swap N W\n{spiral}", 2, expected)
}

test "a swap is left out if its cord is ranked, above or below" with scenarios {
  with_tool(() => {
    write_file("cord.plan", "{small_braid}\ncolor N 7 navy\ncolor W 7 white\nswap N W\nsketch\nN")
    lines = run_command("cord.plan out.svg --top 100").stdout
    expect not lines.contains("swapped")
    expect lines.count("it would make the same cord as setup") == lines.count("\nSetup")
  })
}

test "an own setup's swap is left out if it breaks a fix or changes nothing" with scenarios {
  (line, reason) = each(
    ("swap W N", "W and N: it would change the fixed thread in slot 4"),
    ("swap W R", "W and R: it would need 5 threads of R, but you have 4"),
    ("swap R G", "R and G: it would make the same cord as your setup"),
  )
  expected = """
    8 threads, 4 stitches around the cord

    Your setup
      N navy (3 of 4): 4 5 9
      W snow white (5 of 5): 1 8 12 13 16

    No swap of {reason}

    """
  colors = "color R 4 red\ncolor G 8 green"
  expect_output(
    "{small_braid}\n{navy_and_white}\n{colors}\nbackground W\nfix N 4 5 9\n{line}",
    5,
    expected,
  )
}

fn paragraphs_for(plan_file: Str) -> List<Text> {
  printed = run_command("{plan_file} out.svg --top 3").stdout
  printed.trim().split_text("\n\n").map(part => copy part)
}

type ThreeColors = Size where it < 3
type ThreeToEight = Size where 3 <= it <= 8

test "a swap line adds a paragraph after each setup, and changes no other" (
  counts: [ThreeToEight; 3],
  drawing: [ThreeColors; 4],
  background: ThreeColors?,
  fix: ThreeColors?,
) with scenarios {
  symbols = ["A", "B", "C"]
  var plan_text = "{small_braid}\n"
  for color, count in counts { plan_text.add("color {symbols[color]} {count} navy\n") }
  if background is some(color) { plan_text.add("background {symbols[color]}\n") }
  if fix is some(color) { plan_text.add("fix {symbols[color]} 4\n") }
  plan_text.add("sketch\n{drawing.map(color => symbols[color]).join(" ")}")
  with_tool(() => {
    write_file("without.plan", plan_text)
    write_file("with.plan", "swap C A\n{plan_text}")
    without = paragraphs_for("without.plan")
    printed = paragraphs_for("with.plan")
    expect without.size == 4 and printed.size == 7 and printed[0] == without[0]
    for rank in 1..=3 {
      expect printed[2 * rank - 1] == without[rank]
      expect printed[2 * rank].starts_with("Setup {rank} with C and A swapped\n")
        or printed[2 * rank].starts_with("No swap of C and A: ")
    }
  })
}

fn refusal_to_replace(name: Str) -> CommandResult {
  CommandResult {
    exit_code: 2,
    stderr: "cordplan: {name} wasn't replaced, since it isn't empty and its name doesn't end in .svg\n",
  }
}

test "a second plan isn't replaced by the sheet, but an old sheet is" with scenarios {
  with_tool(() => {
    write_file("b.plan", daisy)
    write_file("OLD.SVG", "an old sheet\n")
    expect run_command("spiral.plan b.plan") == refusal_to_replace("b.plan")
    expect read_file("b.plan") == daisy
    expect run_command("b.plan OLD.SVG --top 1") == CommandResult { stdout: best_daisy }
    expect read_file("OLD.SVG")?.starts_with("<svg") == true
  })
}

test "a file is replaced just if it's empty or its name ends in .svg" with scenarios {
  (name, is_svg) = each(
    ("out.svg", true),
    ("b.plan.SvG", true),
    (".svg", true),
    ("notes", false),
    ("svg", false),
    ("outsvg", false),
    ("out.svgz", false),
    ("out.svg.plan", false),
  )
  before: Str? = each(none, "", "\n", "<svg/>")
  with_tool(() => {
    write_file("daisy.plan", daisy)
    if before is some(contents) { write_file(name, contents) }
    outcome = run_command("daisy.plan {name} --top 1")
    if is_svg or before is none or before == "" {
      expect outcome == CommandResult { stdout: best_daisy }
      expect read_file(name)?.contains("Setup 1") == true
    } else {
      expect outcome == refusal_to_replace(name)
      expect read_file(name) == before
    }
  })
}

test "a file that's made during the run is kept, whenever that happens" with scenarios {
  operation = each(1..=30)
  with_tool(() => {
    (_, written) = sim.pause_at_file_operation(
      operation,
      1m,
      () => run_command("spiral.plan notes --top 1"),
      _ => write_file("notes", "hours of work"),
    )

    if operation == 30 { expect written is none }  // So no operation was left out.
    if written is not none { expect read_file("notes") == "hours of work" }
  })
}

test "two runs that save under one new name act as if they took turns" with scenarios {
  name = each("out", "out.svg")
  with_tool(() => check_concurrent("spiral.plan {name} --top 1", "spiral.plan {name} --top 2"))
}

const stagger_rule = "the second, fourth, sixth... rows sit to the right, so this row can't be indented further than the one above or below it"

test "a daisy with the other rows indented is refused" with scenarios {
  (rows, message) = each(
    (" P P .\nP Y P\n P P .\n", "12: {stagger_rule}. A row of dots above it will do"),
    (". P P\n P Y P\n\n// the lower petals\n  P P .\n", "16: {stagger_rule}"),
  )
  expect_refusal(daisy.replace(daisy_rows, rows), "cord.plan:{message}")
}

test "with a row of dots above it, that daisy gets the usual setup" with scenarios {
  expect_best_setup(daisy.replace(daisy_rows, ". . .\n P P .\nP Y P\n P P .\n"), best_daisy)
}

test "opposite moves on two cross lines are refused" with scenarios {
  (lines, line) = each(("cross 1>15\ncross 17>31", 4), ("cross 1>15\nturn 16\ncross 1>15", 5))
  expect_refusal(
    daisy.replace("cross 1>15 17>31", lines),
    "cord.plan:{line}: the second cross starts straight across the disk from the first, and opposite moves belong on one \"cross\" line",
  )
}

test "full-width, no-break and thin spaces count as plain ones" with scenarios {
  plan_text = daisy
    .replace("15 17", "15\u{2009}17")
    .replace("turn 4", "turn\u{3000}4")
    .replace("leaf green", "leaf\u{a0}green")
    .replace("sketch", "sketch\u{a0}")
    .replace(
      daisy_rows,
      "\u{a0}\u{a0}.\u{a0}P\u{a0}P\n\u{3000}\n  \u{3000}P\u{3000}Y\u{3000}P\n\u{202f} .\u{a0}P P\u{3000}\n",
    )
  expect_best_setup(plan_text, best_daisy)
}
