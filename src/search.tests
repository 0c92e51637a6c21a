import ./disk { Thread }
import ./ranking { Entry }
import ./samples { ThreeColors, problem_of, round_braid, sketch_of }
import ./sketch { Cell, Sketch }
import ./surface { Hand, Surface }

// The model draws a cord on squared paper and tries every setup. It shares no code with the search.
// A square is `(column, height)`, and holds a stitch's thread or is empty. The columns of a
// left-handed cord are counted from the right.
data Paper {
  hand: Hand,
  around: Int,
  row_height: Int,
  length: Int,
  stitches: Map<(Int, Int), Thread>,
  setup: List<Color>,
}

fn draw(surface: Surface, setup: [Color]) -> Paper {
  around = surface.spiral_count * surface.steps_per_row

  // After this length, the spirals are back in the columns where they started.
  length = surface.steps.size * around
  var stitches = Map<(Int, Int), Thread>()
  for height in 0..length {
    for spiral, thread in surface.steps[height % surface.steps.size] {
      stitches[((height + spiral * surface.steps_per_row) % around, height)] = thread
    }
  }

  Paper { hand: surface.hand, around, row_height: surface.steps_per_row, length, stitches, setup }
}

fn Paper.thread(self, column: Int, height: Int) -> Thread {
  @stitches.get((column % @around, height % @length)) else panic("no stitch is there")
}

fn Paper.color(self, column: Int, height: Int) -> Color { @setup[@thread(column, height)] }

// The mismatches and the strays, with the sketch's corner on this square.
fn Paper.score_at(self, wanted: Sketch, column: Int, height: Int) -> (Int, Int) {
  var mismatches = 0
  var is_stray = @setup.map(color => wanted.background is some(plain) and color != plain)
  for cell in wanted.cells {
    // The paper's columns lean with the cord's twist, by half a stitch in each row.
    from_left = 2 * cell.column + cell.row % 2
    from_edge = if @hand is :right { from_left } else { 2 * wanted.width - from_left }
    along = (from_edge + cell.row) / 2
    thread = @thread(column + along, height + along + cell.row * @row_height)
    if @setup[thread] != cell.color { mismatches += 1 }
    is_stray[thread] = false
  }

  (mismatches, is_stray.count(strays => strays))
}

fn Paper.score(self, wanted: Sketch) -> (Int, Int) {
  scores = @stitches.keys().map(((column, height)) => @score_at(wanted, column, height))
  scores.min() else panic("a cord has stitches")
}

// The same for two cords just when one is the other, rolled and slid.
fn Paper.look(self) -> List<Color> {
  squares = @stitches.keys()
  views = squares.map(((right, down)) => {
    squares.map(((column, height)) => @color(column + right, height + down))
  })

  views.sorted()[0]
}

fn every_setup(thread_count: Size, stock: [Size]) -> List<List<Color>> {
  if thread_count == 0 { return [[]] }
  var setups = List<List<Color>>()
  for start in every_setup(thread_count - 1, stock) {
    for color, count in stock {
      if start.count(used => used == color) < count { setups.push(start + [Color(color)]) }
    }
  }

  setups
}

fn allowed_setups(problem: Problem) -> List<List<Color>> {
  var setups = every_setup(problem.surface.thread_count, problem.stock)
  for thread, fixed in problem.fixed {
    if fixed is some(color) { setups.retain(setup => setup[thread] == color) }
  }

  setups
}

// The best score of any allowed setup, for each look that a cord can have.
fn scores_of_cords(problem: Problem) -> Map<List<Color>, (Int, Int)> {
  var scores = Map<List<Color>, (Int, Int)>()
  for setup in allowed_setups(problem) {
    paper = draw(problem.surface, setup)
    score = paper.score(problem.sketch)
    edit best = scores.get_or_insert(paper.look(), score)
    if score < best { best = score }
  }

  scores
}

fn expect_same_as_model(problem: Problem, wanted: Size) {
  allowed = allowed_setups(problem)
  var scores = scores_of_cords(problem)
  entries = best_setups(problem, wanted).entries
  expect entries.map(entry => entry.fit.score()) == scores.values().sorted().first_items(wanted)
  for entry in entries {
    paper = draw(problem.surface, entry.setup)
    expect allowed.has(entry.setup)
    expect paper.score(problem.sketch) == (entry.fit.mismatches, entry.fit.strays)

    // Removing each cord also shows that none is listed twice.
    expect scores.swap_remove(paper.look()) == entry.fit.score()
  }
}

type OneOrTwo = Size where 1 <= it <= 2
type FourThreads = Size where it < 4
type Wanted = Size where 1 <= it <= 20
type StepCount = Size where 1 <= it <= 4

data SmallProblem {
  threads: [[FourThreads; 2]; 4],
  step_count: StepCount,
  spiral_count: OneOrTwo,
  steps_per_row: OneOrTwo,
  hand: Hand,
  drawing: [[ThreeColors?; 3]; 3],
  counts: [FourThreads; 3],
  background: ThreeColors?,
  fixes: [ThreeColors?; 4],
}

// Only the first `fix_count` threads may be fixed.
fn SmallProblem.problem(self, fix_count: Int) -> Problem {
  steps = @threads[..@step_count].map(step => step[..@spiral_count].map(thread => Size(thread)))
  var cells = List<Cell>()
  for row, colors in @drawing {
    for column, drawn in colors {
      if drawn is some(color) { cells.push(Cell { row, column, color }) }
    }
  }

  Problem {
    surface: Frozen.of(Surface(4, @steps_per_row, steps, @hand)),
    sketch: Sketch {
      height: 3,
      width: 3,
      cells,
      background: @background.map(color => Color(color)),
    },
    stock: @counts.map(count => Size(count)),
    fixed: List.filled_by(4, thread => if thread < fix_count {
      @fixes[thread].map(color => Color(color))
    } else {
      none
    }),
  }
}

test "the ranking is the model's, on any small surface" (small: SmallProblem, wanted: Wanted) {
  set_time_limit(120s)
  expect_same_as_model(small.problem(each(0, 1, 2, 4)), wanted)
}

test "the ranking is the model's, for every cord of an 8-thread round braid" {
  stock: List<Size> = each([8, 8, 0], [5, 2, 2], [3, 3, 2])
  drawing = sketch_of(["0110", "2.01", "1102"])
  expect_same_as_model(problem_of(round_braid(8), drawing, stock), 1000)
}

test "the ranking is the model's, for a small sketch on a background" {
  stock: List<Size> = each([8, 8, 0], [5, 2, 2])
  drawing = Sketch { ..sketch_of(["01", "1."]), background: each(0, 2) }
  expect_same_as_model(problem_of(round_braid(8), drawing, stock), 1000)
}

test "a cord is shown by the setup with the fewest strays of those that make it" {
  // Every second stitch is thread 0's, so stripes take either that thread or both of the others.
  surface = Surface(3, 1, [[0], [1], [0], [2]])
  blank = Sketch { ..sketch_of(["."]), background: 0 }
  entries = best_setups(problem_of(surface, blank, [3, 3]), 8).entries
  expect entries.map(entry => entry.setup)
    == [[0, 0, 0], [0, 0, 1], [1, 0, 0], [1, 0, 1], [1, 1, 1]]
}

test "the ranking is the model's, with fixed threads on the 8-thread round braid" {
  drawing = Sketch { ..sketch_of(["01", "12"]), background: each(none, 0) }
  var problem = problem_of(round_braid(8), drawing, [5, 2, 2])
  problem.fixed[5] = 2
  problem.fixed[each(0, 1, 7)] = each(1, 2)
  expect_same_as_model(problem, 1000)
}

test "fixes that use up a color, or leave few cords, don't slow the search" {
  var problem = problem_of(round_braid(32), sketch_of(["00"]), [31, 32])
  for thread in 2..32 { problem.fixed[thread] = 0 }
  entries = best_setups(problem, 100).entries
  expect entries.map(entry => entry.setup.count(color => color == 1)).sorted() == [1, 2]
}

test "a scarce color and a vast number of ties don't slow the search" {
  drawing = sketch_of(List.filled(4, "1".repeat(16)))
  problem = problem_of(round_braid(32), drawing, [12, 8, 12, 12])

  // Of the sketch's 64 stitches, two threads make three each, and none of the rest more than two.
  least = Size(64 - 2 * 3 - 6 * 2)
  expect best_setups(problem, 3).entries.map(entry => entry.fit.mismatches) == [least, least, least]
}

// In the first setup of each score, no thread that the sketch leaves free could have a color that's
// listed earlier, and still make a cord with that score.
fn expect_first_colors_on_free_threads(problem: Problem) {
  Problem { surface, sketch: drawing, stock, fixed } = problem
  entries = best_setups(problem, 1000).entries
  scores = scores_of_cords(problem)
  for tied in entries.chunks_by(entry => entry.fit.score()) {
    Entry { setup, fit } = tied[0]
    sketched = drawing.cells.map(cell => surface.thread_at(cell.place(surface, fit.origin)))
    for thread, color in setup {
      // Any color in place of the background would add a stray.
      if sketched.has(thread) or fixed[thread] is not none or drawing.background == color {
        continue
      }

      for earlier in 0..color {
        has_run_out = setup.count(used => used == earlier) == stock[earlier]
        var recolored = copy setup
        recolored[thread] = earlier
        expect has_run_out
          or (scores.get(draw(surface, recolored).look()) is some(score) and score < fit.score())
      }
    }
  }
}

test "free threads get the first colors, on any small surface" (small: SmallProblem) {
  // A sketch with few stitches leaves more threads free.
  var problem = small.problem(each(0, 2))
  problem.sketch.cells.truncate(each(1, 2, 9))
  expect_first_colors_on_free_threads(problem)
}

test "free threads get the first colors, on the 8-thread round braid" {
  stock: List<Size> = each([8, 8, 0], [0, 5, 4], [2, 3, 4])
  drawing = sketch_of(each(["2"], ["01"], ["2.", ".1"], ["."]))
  expect_first_colors_on_free_threads(problem_of(round_braid(8), drawing, stock))
}

test "free threads move on to the next color when one runs out" {
  problem = problem_of(round_braid(8), sketch_of(["3"]), [2, 0, 3, 8])
  expect best_setups(problem, 1).entries[0].setup == [3, 0, 0, 2, 2, 2, 3, 3]
}

test "a free thread can't have the first color if that would give the setup a better score" {
  problem = problem_of(Surface(2, 1, [[0], [1]]), sketch_of(["0"]), [2, 2])
  expect best_setups(problem, 5).entries.map(entry => (entry.setup, entry.fit.mismatches))
    == [([0, 0], 0), ([0, 1], 0), ([1, 1], 1)]
}
