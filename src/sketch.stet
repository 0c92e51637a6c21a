// The surface that the braider wants, and how closely a cord comes to it.
part proofs/sketch

import ./cord { Color, color_at, stitch }
import ./disk { Thread }
import ./surface { Place, Surface, Way }

// A row runs along the spiral. Rows are staggered, with the odd ones half a stitch to the right.
pub data Cell { row: Size, column: Size, color: Color }

// `cells` leaves out the stitches where any color will do. `background` is the color that's wanted
// for the rest of the cord.
pub data Sketch { height: Size, width: Size, cells: List<Cell>, background: Color? = none }

// `origin` is the stitch under the sketch's top left corner.
pub data Fit { origin: Place, mismatches: Size, strays: Size = 0 }

// Lower is better. Pairs compare by their first number, so strays only ever break a tie.
pub fn Fit.score(self) -> (Int, Int) { (@mismatches, @strays) }

// Whether the cord has another color than the cell, with the sketch's corner on the given stitch.
// The claims about scores rest on this, so it mustn't call the code that does the counting.
pub spec fn Cell.differs(self, surface: Surface, setup: [Color], step: Int, spiral: Int) -> Bool {
  way = surface.way_to(@row, @column)
  stitch(surface, setup, step + way.steps, spiral + way.spirals) != @color
}

pub spec fn Sketch.differences(
  self,
  surface: Surface,
  setup: [Color],
  step: Int,
  spiral: Int,
) -> Int {
  @cells.count(cell => cell.differs(surface, setup, step, spiral))
}

pub spec fn Cell.thread(self, surface: Surface, origin: Place) -> Int {
  way = surface.way_to(@row, @column)
  surface.thread_of(origin.step + way.steps, origin.spiral + way.spirals)
}

// Whether the thread makes a stitch under one of the colored cells.
pub spec fn Sketch.covers(self, surface: Surface, origin: Place, thread: Int) -> Bool {
  any cell in @cells { cell.thread(surface, origin) == thread }
}

pub spec fn Sketch.is_stray(
  self,
  surface: Surface,
  setup: [Color],
  origin: Place,
  thread: Int,
) -> Bool {
  background = @background else return false
  setup.get(thread) != background and not @covers(surface, origin, thread)
}

pub spec fn Sketch.stray_count(self, surface: Surface, setup: [Color], origin: Place) -> Int {
  range_list(0, setup.size).count(thread => @is_stray(surface, setup, origin, thread))
}

pub spec fn Sketch.score_at(self, surface: Surface, setup: [Color], origin: Place) -> (Int, Int) {
  (@differences(surface, setup, origin.step, origin.spiral), @stray_count(surface, setup, origin))
}

// Both counts are exact where the sketch is said to lie, and the score is no better anywhere on the
// cord.
pub spec fn Sketch.fits_best(self, surface: Surface, setup: [Color], fit: Fit) -> Bool {
  (fit.mismatches, fit.strays) == @score_at(surface, setup, fit.origin) and every place: Place {
    (fit.mismatches, fit.strays) <= @score_at(surface, setup, place)
  }
}

pub fn Cell.place(self, surface: Surface, origin: Place) -> Place {
  surface.offset(origin, @row, @column)
}

pub fn Cell.is_mismatched(self, surface: Surface, setup: [Color], origin: Place) -> Bool {
  claim result == @differs(surface, setup, origin.step, origin.spiral)

  color_at(surface, setup, @place(surface, origin)) != @color
}

pub fn Sketch.mismatches(self, surface: Surface, setup: [Color], origin: Place) -> Size {
  claim result == @differences(surface, setup, origin.step, origin.spiral)

  @cells.count(cell => cell.is_mismatched(surface, setup, origin))
}

// Says for each thread whether it makes a stitch under one of the colored cells.
pub fn Sketch.coverage(self, surface: Surface, origin: Place) -> List<Bool> {
  claim result.size == surface.thread_count
  claim every thread, is_covered in result { is_covered == @covers(surface, origin, thread) }

  var covered = List.filled(surface.thread_count, false)
  for cell in @cells {
    covered[surface.thread_at(cell.place(surface, origin))] = true
  }

  covered
}

// Whether a thread of this color is a stray, unless the sketch covers it.
pub fn Sketch.stands_out(self, color: Color) -> Bool {
  @background is some(background) and color != background
}

pub fn Sketch.strays(self, surface: Surface, setup: [Color], origin: Place) -> List<Thread> {
  claim result.size == @stray_count(surface, setup, origin)
  claim every thread in 0..setup.size {
    result.has(thread) == @is_stray(surface, setup, origin, thread)
  }

  if @background is none { return [] }
  covered = @coverage(surface, origin)
  var threads = List<Thread>()
  for thread, color in setup {
    if @stands_out(color) and not covered[thread] { threads.push(thread) }
  }

  threads
}

fn Sketch.fit_at(self, surface: Surface, setup: [Color], origin: Place) -> Fit {
  claim result.origin == origin
  claim (result.mismatches, result.strays) == @score_at(surface, setup, origin)

  Fit {
    origin,
    mismatches: @mismatches(surface, setup, origin),
    strays: @strays(surface, setup, origin).size,
  }
}

// Tries every alignment, and returns the first of the best.
pub fn Sketch.best_fit(self, surface: Surface, setup: [Color]) -> Fit {
  require setup.size == surface.thread_count
  claim @fits_best(surface, setup, result)

  origin = surface.places().min_by(place => @fit_at(surface, setup, place).score())
    else panic("a surface has stitches")
  fit = @fit_at(surface, setup, origin)
  prove every step in 0..surface.steps.size {
    every spiral in 0..surface.spiral_count {
      fit.score() <= @score_at(surface, setup, Place { step, spiral })
    }
  }

  prove every place: Place { fit.score() <= @score_at(surface, setup, place) } by {
    @scores_repeat(surface, setup, place)
  }

  fit
}
