// The surface that the braider wants, and how closely a cord comes to it.
import ./cord { Color, color_at, stitch }
import ./surface { Place, Surface }

// A row runs along the spiral. Rows are staggered, with the odd ones half a stitch to the right.
pub data Cell { row: Size, column: Size, color: Color }

// `cells` leaves out the stitches where any color will do.
pub data Sketch { height: Size, width: Size, cells: List<Cell> }

// `origin` is the stitch under the sketch's top left corner.
pub data Fit { origin: Place, mismatches: Size }

// Whether the cord has another color than the cell, with the sketch's corner on the given stitch.
// The claims about scores rest on this, so it mustn't call the code that does the counting.
pub spec fn Cell.differs(self, surface: Surface, setup: [Color], step: Int, spiral: Int) -> Bool {
  way = surface.way_to(@row, @column)
  stitch(surface, setup, step + way.steps, spiral + way.spirals) != @color
}

pub spec fn Sketch.differences(
  self,
  surface: Surface,
  setup: [Color],
  step: Int,
  spiral: Int,
) -> Int {
  @cells.count(cell => cell.differs(surface, setup, step, spiral))
}

// The count is exact where the sketch is said to lie, and it's no lower anywhere on the cord.
pub spec fn Sketch.fits_best(self, surface: Surface, setup: [Color], fit: Fit) -> Bool {
  fit.mismatches == @differences(surface, setup, fit.origin.step, fit.origin.spiral)
    and every place: Place {
      fit.mismatches <= @differences(surface, setup, place.step, place.spiral)
    }
}

pub fn Cell.place(self, surface: Surface, origin: Place) -> Place {
  surface.offset(origin, @row, @column)
}

pub fn Cell.is_mismatched(self, surface: Surface, setup: [Color], origin: Place) -> Bool {
  claim result == @differs(surface, setup, origin.step, origin.spiral)

  color_at(surface, setup, @place(surface, origin)) != @color
}

pub fn Sketch.mismatches(self, surface: Surface, setup: [Color], origin: Place) -> Size {
  claim result == @differences(surface, setup, origin.step, origin.spiral)

  @cells.count(cell => cell.is_mismatched(surface, setup, origin))
}

proof fn Sketch.differences_repeat(self, surface: Surface, setup: [Color], place: Place) {
  spec step = place.step.floor_mod(surface.steps.size)
  spec spiral = place.spiral.floor_mod(surface.spiral_count)
  claim @differences(surface, setup, step, spiral)
    == @differences(surface, setup, place.step, place.spiral)

  prove every cell in @cells {
    cell.differs(surface, setup, step, spiral)
      == cell.differs(surface, setup, place.step, place.spiral)
  } by {
    way = surface.way_to(cell.row, cell.column)
    surface.repeats(place.step, place.spiral, way.steps, way.spirals)
  }
}

// Tries every alignment, and returns the first of the best.
pub fn Sketch.best_fit(self, surface: Surface, setup: [Color]) -> Fit {
  require setup.size == surface.thread_count
  claim @fits_best(surface, setup, result)

  origin = surface.places().min_by(place => @mismatches(surface, setup, place))
    else panic("a surface has stitches")
  mismatches = @mismatches(surface, setup, origin)
  prove every step in 0..surface.steps.size {
    every spiral in 0..surface.spiral_count {
      mismatches <= @differences(surface, setup, step, spiral)
    }
  }

  prove every place: Place {
    mismatches <= @differences(surface, setup, place.step, place.spiral)
  } by {
    @differences_repeat(surface, setup, place)
  }

  Fit { origin, mismatches }
}
