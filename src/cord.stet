// A cord is a braid's surface together with a setup, which gives each thread its color.
part proofs/cord

import ./surface { Place, Surface, Way }

// A color is named by its position in the braider's list of colors.
pub type Color = Size

// A setup is a list with one color for each thread. Stitches have no color of their own, so a
// thread can't change its color along the cord.
pub fn color_at(surface: Surface, setup: [Color], place: Place) -> Color {
  require setup.size == surface.thread_count
  claim stitch(surface, setup, place.step, place.spiral) == result

  setup[surface.thread_at(place)]
}

// `stock` is the number of threads that the braider has of each color.
pub spec fn is_within_stock(setup: [Color], stock: [Size]) -> Bool {
  (every color in setup { color < stock.size })
    and every color in 0..stock.size { setup.count(used => used == color) <= stock[color] }
}

pub spec fn keeps_fixes(setup: [Color], fixed: [Color?]) -> Bool {
  every thread, color in fixed { color is none or setup.get(thread) == color }
}

// Each thread has one color, the setup needs no more threads of a color than the braider has, and
// it keeps her fixes.
pub spec fn is_allowed(surface: Surface, stock: [Size], fixed: [Color?], setup: [Color]) -> Bool {
  setup.size == surface.thread_count and is_within_stock(setup, stock) and keeps_fixes(setup, fixed)
}

// `spare` is what's left of the stock once these colors are used.
pub spec fn leaves(stock: [Size], used: [Color], spare: [Size]) -> Bool {
  spare.size == stock.size
    and (every color in used { color < stock.size })
    and every color in 0..stock.size {
      spare[color] + used.count(each => each == color) == stock[color]
    }
}

// The color of a stitch, for claims, which have to make sense for a setup of any size.
pub spec fn stitch(surface: Surface, setup: [Color], step: Int, spiral: Int) -> Color? {
  setup.get(surface.thread_of(step, spiral))
}

// The second cord is the first one, moved this many steps along and this many spirals around.
spec fn is_shifted(
  surface: Surface,
  first: [Color],
  second: [Color],
  steps: Int,
  spirals: Int,
) -> Bool {
  every step in 0..surface.steps.size {
    every spiral in 0..surface.spiral_count {
      stitch(surface, first, step + steps, spiral + spirals)
        == stitch(surface, second, step, spiral)
    }
  }
}

pub spec fn looks_the_same(surface: Surface, first: [Color], second: [Color]) -> Bool {
  any steps in 0..surface.steps.size {
    any spirals in 0..surface.spiral_count { is_shifted(surface, first, second, steps, spirals) }
  }
}

fn matches_when_shifted(surface: Surface, first: [Color], second: [Color], shift: Place) -> Bool {
  require first.size == surface.thread_count, second.size == surface.thread_count
  claim result == is_shifted(surface, first, second, shift.step, shift.spiral)

  for step in 0..surface.steps.size {
    for spiral in 0..surface.spiral_count {
      shifted = Place { step: step + shift.step, spiral: spiral + shift.spiral }
      if color_at(surface, first, shifted) != color_at(surface, second, Place { step, spiral }) {
        return false
      }
    }
  }

  true
}

// Whether one cord can be rolled and slid until it matches the other at every stitch.
pub fn is_same_cord(surface: Surface, first: [Color], second: [Color]) -> Bool {
  require first.size == surface.thread_count, second.size == surface.thread_count
  claim result == looks_the_same(surface, first, second)

  for step in 0..surface.steps.size {
    for spiral in 0..surface.spiral_count {
      if matches_when_shifted(surface, first, second, Place { step, spiral }) { return true }
    }
  }

  false
}
