// Draws a cord, both round and unrolled, with the end that was braided first at the top.
//
// Lengths are in stitches until they're written out. Places are counted from the stitch under the
// sketch's top left corner, so they may be negative.
import colors
import markup
import math { pi, tau }
import ./cord { Color, color_at }
import ./figure { Figure, dark_ink, ink_on, number }
import ./plan { Plan }
import ./sketch { Cell, Sketch }
import ./surface { Hand, Place, Surface }

const pixels_per_stitch = 22.0
const min_length = 14.0
const corner_of_sketch = Place { step: 0, spiral: 0 }

// The sheet includes these once.
pub const gradients: Html = """
  <defs>
  <radialGradient id="sheen" cx="0.45" cy="0.4" r="0.65">
  <stop offset="0" stop-color="#fff" stop-opacity="0.28"/><stop offset="0.55" stop-color="#fff" stop-opacity="0"/>
  <stop offset="0.56" stop-opacity="0"/><stop offset="1" stop-opacity="0.3"/>
  </radialGradient>
  <linearGradient id="roundness">
  <stop offset="0" stop-opacity="0.4"/><stop offset="0.25" stop-opacity="0"/>
  <stop offset="0.6" stop-opacity="0"/><stop offset="1" stop-opacity="0.5"/>
  </linearGradient>
  </defs>
  """

// A setup's cord, seen with the sketch's top left corner on the stitch at `origin`. A plan with no
// sketch has that stitch in the middle.
pub data View { setup: [Color], origin: Place, scored_against: read Sketch? }

data Point { x: F64, y: F64 }
data Stitch { place: Place, shade: colors.Color }

// A stitch is a hexagon, and each corner lies midway between it and two of its neighbors. Corners
// are given in thirds of the way to the next stitch in the row, and to the one below and behind.
const hexagon = [(2.0, 1.0), (1.0, 2.0), (-1.0, 1.0), (-2.0, -1.0), (-1.0, -2.0), (1.0, -1.0)]

// Where each stitch lies once the whole surface is unrolled.
data Layout { hand: Hand, steps_per_row: F64 }

fn Layout.new(surface: Surface) -> Layout {
  Layout { hand: surface.hand, steps_per_row: F64(surface.steps_per_row) }
}

// Each step goes one stitch around the cord and part of a row down it, and the twist then pulls it
// back by half a stitch for each row.
fn Layout.point(self, step: F64, spiral: F64) -> Point {
  down = step / @steps_per_row
  around = step + spiral * @steps_per_row - down / 2.0
  Point { x: F64(@hand.sign) * around, y: down }
}

fn Layout.corner(self, place: Place, thirds: (F64, F64)) -> Point {
  (along, down) = thirds
  @point(F64(place.step) + (along + down * @steps_per_row) / 3.0, F64(place.spiral) - down / 3.0)
}

// The part of the unrolled surface that's shown. Its points are measured from its own top left.
data Window { layout: Layout, left: F64, top: F64, width: F64, length: F64 }

fn Window.inside(self, point: Point) -> Point { Point { x: point.x - @left, y: point.y - @top } }

fn Window.center(self, place: Place) -> Point {
  @inside(@layout.point(F64(place.step), F64(place.spiral)))
}

fn Window.corners(self, place: Place) -> List<Point> {
  hexagon.map(thirds => @inside(@layout.corner(place, thirds)))
}

// Keeps the same point in the middle.
fn Window.resized(self, width: F64, length: F64) -> Window {
  Window {
    ..self,
    left: @left + (@width - width) / 2.0,
    top: @top + (@length - length) / 2.0,
    width,
    length,
  }
}

// The window that shows the sketch with a little room around it.
fn Window.of_sketch(surface: Surface, sketch: Sketch) -> Window {
  layout = Layout(surface)
  var low = Point { x: 0.0, y: 0.0 }, high = Point { x: 0.0, y: 0.0 }
  for row in 0..sketch.height {
    for column in [0, sketch.width - 1] {
      for thirds in hexagon {
        corner = layout.corner(surface.offset(corner_of_sketch, row, column), thirds)
        low = Point { x: min(low.x, corner.x), y: min(low.y, corner.y) }
        high = Point { x: max(high.x, corner.x), y: max(high.y, corner.y) }
      }
    }
  }

  tight = Window { layout, left: low.x, top: low.y, width: high.x - low.x, length: high.y - low.y }
  tight.resized(tight.width + 0.5, tight.length + 0.5)
}

// The stretch of cord that both previews show, with the sketch in the middle. They differ only in
// their width, which `width_for` chooses from the width that the sketch needs.
fn Window.of_cord(plan: Plan, width_for: fn(F64) -> F64) -> Window {
  sketch = plan.sketch() else {
    width = width_for(0.0)
    return Window {
      layout: Layout(plan.surface),
      left: -width / 2.0,
      top: -min_length / 2.0,
      width,
      length: min_length,
    }
  }

  least = Window.of_sketch(plan.surface, sketch)
  least.resized(width_for(least.width), max(least.length, min_length))
}

fn View.on_cord(self, place: Place) -> Place {
  Place { step: @origin.step + place.step, spiral: @origin.spiral + place.spiral }
}

fn stitch_at(plan: Plan, view: View, place: Place) -> Stitch {
  color = color_at(plan.surface, view.setup, view.on_cord(place))
  Stitch { place, shade: plan.yarns[color].shade }
}

fn round_up(value: F64) -> Int {
  value.ceil().to_int() else panic("a window is of a modest size")
}

// The stitches that may reach into the window. None reaches more than half a stitch to the side of
// its center, or more than one up or down.
fn Window.stitches(self, plan: Plan, view: View) -> List<Stitch> {
  Layout { hand, steps_per_row } = @layout
  first_step = round_up((@top - 1.0) * steps_per_row)
  end_step = round_up((@top + @length + 1.0) * steps_per_row)
  var stitches = List<Stitch>()
  for step in first_step..end_step {
    x = @center(Place { step, spiral: 0 }).x
    leftmost = round_up((-0.5 - x) / steps_per_row)
    for rightward in leftmost..round_up((@width + 0.5 - x) / steps_per_row) {
      stitches.push(stitch_at(plan, view, Place { step, spiral: hand.sign * rightward }))
    }
  }

  stitches
}

fn pixels(stitches: F64) -> Text { number(stitches * pixels_per_stitch) }

fn outline(corners: [Point]) -> Text {
  corners.map(corner => "{pixels(corner.x)},{pixels(corner.y)}").join(" ")
}

// An inner svg element cuts off whatever sticks out of it.
fn frame(name: Str, width: F64, length: F64, shapes: [Html]) -> Figure {
  Figure {
    width: width * pixels_per_stitch,
    height: length * pixels_per_stitch,
    shapes: """
      <svg class="{name}" width="{pixels(width)}" height="{pixels(length)}">
      {shapes}</svg>
      """,
  }
}

// The half of the cord that faces the viewer, with the sketch in front.
pub fn round(plan: Plan, view: View) -> Figure {
  around = F64(plan.surface.around())
  window = Window.of_cord(plan, _ => around / 2.0)

  // A cord with very few stitches around would be too thin to see.
  radius = max(around / tau, 0.8)
  var shapes = List<Html>()
  for stitch in window.stitches(plan, view) {
    points = outline(window.corners(stitch.place).map(corner => {
      // A corner that's out of sight is drawn at the cord's edge.
      angle = (pi * corner.x / window.width).clamp(0.0, pi)
      Point { x: radius * (1.0 - angle.cos()), y: corner.y }
    }))

    shade = "{stitch.shade}"
    shapes.push("""
      <polygon class="stitch" points="{points}" fill="{shade}"/><polygon points="{points}" fill="url(#sheen)"/>

      """)
  }

  shapes.push("""
    <rect width="100%" height="100%" fill="url(#roundness)"/>
    """)
  frame("cord", 2.0 * radius, window.length, shapes)
}

fn Window.flat_stitch(self, stitch: Stitch) -> Html {
  points = outline(@corners(stitch.place))
  shade = "{stitch.shade}"
  """
    <polygon class="stitch" points="{points}" fill="{shade}" stroke="#808080" stroke-opacity="0.45"/>

    """
}

// Draws the stitches with one border around them all. Each gets a wide border, and then the
// stitches themselves cover every part of it that isn't on the outside.
fn Window.bordered(self, stitches: [Stitch]) -> List<Html> {
  var shapes = List<Html>()
  for (ink, width) in [("#ffffff", 8), (dark_ink, 4)] {
    for stitch in stitches {
      points = outline(@corners(stitch.place))
      shapes.push("""
        <polygon points="{points}" stroke="{ink}" stroke-width="{width}" stroke-linejoin="round"/>

        """)
    }
  }

  shapes + stitches.map(stitch => @flat_stitch(stitch))
}

fn Window.cross_out(self, stitch: Stitch) -> Html {
  Point { x, y } = @center(stitch.place)
  """
    <path class="mismatch" transform="translate({pixels(x)} {pixels(y)})" d="M-4 -4L4 4M-4 4L4 -4" stroke="{ink_on(stitch.shade)}" stroke-width="2" stroke-linecap="round"/>

    """
}

// The ring is small and open, since a stray has many stitches, and their color should still show.
fn Window.ring(self, stitch: Stitch) -> Html {
  Point { x, y } = @center(stitch.place)
  """
    <circle class="stray" cx="{pixels(x)}" cy="{pixels(y)}" r="3" fill="none" stroke="{ink_on(stitch.shade)}" stroke-width="1.4"/>

    """
}

fn place_of(plan: Plan, cell: Cell) -> Place { cell.place(plan.surface, corner_of_sketch) }

// A border around the sketch, a cross on each mismatch, and a ring on each of `stitches` that a
// stray makes.
fn Window.marks(self, plan: Plan, view: View, sketch: Sketch, stitches: [Stitch]) -> List<Html> {
  var shapes = @bordered(sketch.cells.map(cell => stitch_at(plan, view, place_of(plan, cell))))
  for cell in sketch.cells {
    if cell.is_mismatched(plan.surface, view.setup, view.origin) {
      shapes.push(@cross_out(stitch_at(plan, view, place_of(plan, cell))))
    }
  }

  strays = sketch.strays(plan.surface, view.setup, view.origin)
  for stitch in stitches {
    if strays.has(plan.surface.thread_at(view.on_cord(stitch.place))) { shapes.push(@ring(stitch)) }
  }

  shapes
}

// The whole surface laid flat, with marks if it's scored.
pub fn unrolled(plan: Plan, view: View) -> Figure {
  around = F64(plan.surface.around())
  window = Window.of_cord(plan, sketch_width => max(sketch_width, around))
  stitches = window.stitches(plan, view)
  var shapes = stitches.map(stitch => window.flat_stitch(stitch))
  if view.scored_against is some(sketch) { shapes += window.marks(plan, view, sketch, stitches) }
  frame("unrolled", window.width, window.length, shapes)
}

// The sketch by itself, leaning as it would on the cord.
pub fn wanted(plan: Plan, sketch: Sketch) -> Figure {
  window = Window.of_sketch(plan.surface, sketch)
  stitches = sketch.cells.map(cell => {
    Stitch { place: place_of(plan, cell), shade: plan.yarns[cell.color].shade }
  })

  frame("sketch", window.width, window.length, window.bordered(stitches))
}
