// Draws a cord, both round and unrolled, with the end that was braided first at the top.
//
// Lengths are in stitches until they're written out. Rows and columns are counted from the
// sketch's top left corner, so they may be negative.
import colors
import markup
import math { pi, tau }
import ./cord { color_at }
import ./figure { Figure, ink_on, number }
import ./plan { Plan }
import ./ranking { Entry }

const pixels_per_stitch = 22.0
const min_length = 14.0

// How far a stitch's side corners are from its center. They poke between the next column's
// stitches.
const reach = 0.66

// The sheet includes these once.
pub const gradients: Html = """
  <defs>
  <radialGradient id="sheen" cx="0.45" cy="0.4" r="0.65">
  <stop offset="0" stop-color="#fff" stop-opacity="0.28"/><stop offset="0.55" stop-color="#fff" stop-opacity="0"/>
  <stop offset="0.56" stop-opacity="0"/><stop offset="1" stop-opacity="0.3"/>
  </radialGradient>
  <linearGradient id="roundness">
  <stop offset="0" stop-opacity="0.4"/><stop offset="0.25" stop-opacity="0"/>
  <stop offset="0.6" stop-opacity="0"/><stop offset="1" stop-opacity="0.5"/>
  </linearGradient>
  </defs>
  """

data Point { x: F64, y: F64 }
data Stitch { row: Int, column: Int, shade: colors.Color }

// The stretch of the surface that's shown, which has the sketch in its middle.
data Window { left: Int, around: Int, top: F64, length: F64, slope: F64 }

// A row drops by this much at each stitch, as it follows the spiral.
fn slope(plan: Plan) -> F64 { 1.0 / F64(plan.problem.surface.steps_per_row) }

fn sketch_length(plan: Plan) -> F64 {
  F64(plan.problem.sketch.height) + F64(plan.problem.sketch.width - 1) * slope(plan)
}

fn Window.new(plan: Plan) -> Window {
  around = plan.problem.surface.around()
  length = max(min_length, sketch_length(plan) + 2.0)
  Window {
    left: -((around - plan.problem.sketch.width) / 2),
    around,
    top: (sketch_length(plan) - length) / 2.0,
    length,
    slope: slope(plan),
  }
}

fn Window.center(self, row: Int, column: Int) -> Point {
  Point { x: F64(column - @left) + 1.0, y: F64(row) + F64(column) * @slope + 0.5 - @top }
}

// Stitches are leaning hexagons, which fill the surface at any slope.
fn Window.corners(self, row: Int, column: Int) -> List<Point> {
  Point { x, y } = @center(row, column)
  near = 1.0 - reach
  [
    Point { x: x - near, y: y - 0.5 },
    Point { x: x + near, y: y - 0.5 },
    Point { x: x + reach, y: y - 0.5 + @slope },
    Point { x: x + near, y: y + 0.5 },
    Point { x: x - near, y: y + 0.5 },
    Point { x: x - reach, y: y + 0.5 - @slope },
  ]
}

fn stitch_at(plan: Plan, entry: Entry, row: Int, column: Int) -> Stitch {
  surface = plan.problem.surface
  color = color_at(surface, entry.setup, surface.offset(entry.fit.origin, row, column))
  Stitch { row, column, shade: plan.yarns[color].shade }
}

// The stitches of one column that reach into the window.
fn Window.stitches(self, plan: Plan, entry: Entry, column: Int) -> List<Stitch> {
  var row = (-0.5 - @center(0, column).y).ceil().to_int() else panic("a window is of a modest size")
  var stitches = List<Stitch>()
  while @center(row, column).y < @length + 0.5 {
    stitches.push(stitch_at(plan, entry, row, column))
    row += 1
  }

  stitches
}

fn pixels(stitches: F64) -> Text { number(stitches * pixels_per_stitch) }

fn outline(corners: [Point]) -> Text {
  corners.map(corner => "{pixels(corner.x)},{pixels(corner.y)}").join(" ")
}

// An inner svg element cuts off whatever sticks out of it.
fn Window.frame(self, name: Str, width: F64, shapes: [Html]) -> Figure {
  Figure {
    width: width * pixels_per_stitch,
    height: @length * pixels_per_stitch,
    shapes: """
      <svg class="{name}" width="{pixels(width)}" height="{pixels(@length)}">
      {shapes}</svg>
      """,
  }
}

// The half of the cord that faces the viewer, with the sketch in front.
pub fn round(plan: Plan, entry: Entry) -> Figure {
  window = Window(plan)
  around = F64(window.around)
  front = F64(plan.problem.sketch.width) / 2.0 - F64(window.left) + 0.5

  // A cord with very few stitches around would be too thin to see.
  radius = max(around / tau, 0.8)
  var shapes = List<Html>()
  for column in window.left - 1..=window.left + window.around {
    if (window.center(0, column).x - front).abs() >= around / 4.0 + reach { continue }
    for stitch in window.stitches(plan, entry, column) {
      points = outline(window.corners(stitch.row, column).map(corner => {
        // A corner that's out of sight is drawn at the cord's edge.
        angle = (tau * (corner.x - front) / around).clamp(-pi / 2.0, pi / 2.0)
        Point { x: radius * (1.0 + angle.sin()), y: corner.y }
      }))

      shade = "{stitch.shade}"
      shapes.push("""
        <polygon class="stitch" points="{points}" fill="{shade}"/><polygon points="{points}" fill="url(#sheen)"/>

        """)
    }
  }

  shapes.push("""
    <rect width="100%" height="100%" fill="url(#roundness)"/>
    """)
  window.frame("cord", 2.0 * radius, shapes)
}

fn Window.flat_stitch(self, stitch: Stitch) -> Html {
  points = outline(@corners(stitch.row, stitch.column))
  shade = "{stitch.shade}"
  """
    <polygon class="stitch" points="{points}" fill="{shade}" stroke="#808080" stroke-opacity="0.45"/>

    """
}

// Draws the stitches with one border around them all. Each gets a wide border, and then the
// stitches themselves cover every part of it that isn't on the outside.
fn Window.bordered(self, stitches: [Stitch]) -> List<Html> {
  var shapes = List<Html>()
  for (ink, width) in [("#ffffff", 8), ("#26221d", 4)] {
    for stitch in stitches {
      points = outline(@corners(stitch.row, stitch.column))
      shapes.push("""
        <polygon points="{points}" stroke="{ink}" stroke-width="{width}" stroke-linejoin="round"/>

        """)
    }
  }

  shapes + stitches.map(stitch => @flat_stitch(stitch))
}

fn Window.cross_out(self, stitch: Stitch) -> Html {
  Point { x, y } = @center(stitch.row, stitch.column)
  """
    <path class="mismatch" transform="translate({pixels(x)} {pixels(y)})" d="M-4 -4L4 4M-4 4L4 -4" stroke="{ink_on(stitch.shade)}" stroke-width="2" stroke-linecap="round"/>

    """
}

// The whole surface laid flat, with a border around the sketch and a cross on each mismatch.
pub fn unrolled(plan: Plan, entry: Entry) -> Figure {
  window = Window(plan)
  cells = plan.problem.sketch.cells

  // Half a column is repeated on each side, which leaves room for the border.
  var shapes = List<Html>()
  for column in window.left - 1..=window.left + window.around {
    for stitch in window.stitches(plan, entry, column) { shapes.push(window.flat_stitch(stitch)) }
  }

  shapes += window.bordered(cells.map(cell => stitch_at(plan, entry, cell.row, cell.column)))
  for cell in cells {
    if cell.is_mismatched(plan.problem.surface, entry.setup, entry.fit.origin) {
      shapes.push(window.cross_out(stitch_at(plan, entry, cell.row, cell.column)))
    }
  }

  window.frame("unrolled", F64(window.around + 1), shapes)
}

// The sketch by itself, leaning as it would on the cord.
pub fn sketch(plan: Plan) -> Figure {
  wanted = plan.problem.sketch
  window = Window { ..Window(plan), left: 0, top: -0.5, length: sketch_length(plan) + 1.0 }
  stitches = wanted.cells.map(cell => {
    Stitch { row: cell.row, column: cell.column, shade: plan.yarns[cell.color].shade }
  })

  window.frame("sketch", F64(wanted.width + 1), window.bordered(stitches))
}
