// The surface that the braider wants, and how closely a cord comes to it.
import ./cord { Color, color_at }
import ./surface { Place, Surface }

// A row runs along the spiral. Rows are staggered, with the odd ones half a stitch to the right.
pub data Cell { row: Size, column: Size, color: Color }

// `cells` leaves out the stitches where any color will do.
pub data Sketch { height: Size, width: Size, cells: List<Cell> }

// `origin` is the stitch under the sketch's top left corner.
pub data Fit { origin: Place, mismatches: Size }

pub fn Cell.place(self, surface: Surface, origin: Place) -> Place {
  surface.offset(origin, @row, @column)
}

pub fn Cell.is_mismatched(self, surface: Surface, setup: [Color], origin: Place) -> Bool {
  color_at(surface, setup, @place(surface, origin)) != @color
}

pub fn Sketch.mismatches(self, surface: Surface, setup: [Color], origin: Place) -> Size {
  @cells.count(cell => cell.is_mismatched(surface, setup, origin))
}

// The count is exact where the sketch is said to lie, and no alignment has a lower one.
pub spec fn Sketch.fits_best(self, surface: Surface, setup: [Color], fit: Fit) -> Bool {
  fit.mismatches == @mismatches(surface, setup, fit.origin)
    and every step in 0..surface.steps.size {
      every spiral in 0..surface.spiral_count {
        fit.mismatches <= @mismatches(surface, setup, Place { step, spiral })
      }
    }
}

// Tries every alignment, and returns the first of the best.
pub fn Sketch.best_fit(self, surface: Surface, setup: [Color]) -> Fit {
  require setup.size == surface.thread_count
  claim @fits_best(surface, setup, result)

  origin = surface.places().min_by(place => @mismatches(surface, setup, place))
    else panic("a surface has stitches")
  Fit { origin, mismatches: @mismatches(surface, setup, origin) }
}
