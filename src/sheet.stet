// Lays out the SVG file: what was asked for, and then a card for each setup.
import markup
import ./cord { Color }
import ./cord_picture { View }
import ./disk_picture
import ./figure { Figure, column, dark_ink, ink_on, label, number, row }
import ./lineup { Listing }
import ./plan { Plan, Yarn }
import ./report
import ./surface { Place }

const padding = 20.0

// Without these marks, a name that's written from right to left would pull the colon and the count
// round to its left. Plain ASCII needs none, and a name can't have such marks of its own.
fn isolated(name: Str) -> Text {
  if name.is_ascii() { name } else { "\u{2068}{name}\u{2069}" }
}

fn swatch(yarn: Yarn, used: Size) -> Figure {
  shade = "{yarn.shade}"
  symbol = "{yarn.symbol}"
  dot = Figure {
    width: 20.0,
    height: 20.0,
    shapes: """
      <circle cx="10" cy="9" r="10" fill="{shade}" stroke="#4a443b"/>
      <text x="10" y="13" font-size="11" font-weight="bold" text-anchor="middle" fill="{ink_on(yarn.shade)}">{symbol}</text>
      """,
  }

  row([dot, label("{isolated(yarn.name)}: {used} of {yarn.count}", 13.0)], 8.0)
}

fn threads_to_cut(plan: Plan, setup: [Color]) -> Figure {
  var swatches = List<Figure>()
  for color, yarn in plan.yarns {
    used = setup.count(each => each == color)
    if used > 0 { swatches.push(swatch(yarn, used)) }
  }

  column(swatches, 7.0)
}

fn card_contents(plan: Plan, title: Str, view: View) -> Figure {
  pictures = [
    disk_picture.draw(plan, view.setup).captioned("starting disk, from above"),
    cord_picture.round(plan, view).captioned("cord"),
    cord_picture.unrolled(plan, view).captioned("unrolled"),
    threads_to_cut(plan, view.setup),
  ]
  column([label(title, 18.0, "bold"), row(pictures, 30.0)], 10.0)
}

fn view_of(plan: Plan, listing: Listing) -> View {
  setup = listing.setup
  match listing.standing {
    :own => View { setup, origin: Place { step: 0, spiral: 0 }, scored_against: none }
    :ranked(_, fit) => View { setup, origin: fit.origin, scored_against: plan.sketch() }
  }
}

// What's on a setup's card, and on its swap's. If the swap is left out, the one card ends with the
// reason.
fn contents_for(plan: Plan, listing: Listing) -> List<Figure> {
  view = view_of(plan, listing)
  original = card_contents(plan, report.title(plan, listing.standing), view)
  swapped = listing.swapped else return [original]
  swap_title = report.swap_title(plan, listing.standing, swapped)
  match swapped.outcome {
    :shown(setup) => {
      same_stretch = View { setup, origin: view.origin, scored_against: none }
      [original, card_contents(plan, swap_title, same_stretch)]
    }
    :left_out(_) => [column([original, label(swap_title, 13.0)], 10.0)]
  }
}

fn card(contents: Figure, inner_width: F64) -> Figure {
  width = inner_width + 2.0 * padding
  height = contents.height + 2.0 * padding
  Figure {
    width,
    height,
    shapes: """
      <g class="setup"><rect width="{number(width)}" height="{number(height)}" rx="10" fill="#ffffff" stroke="#ddd5c6"/>
      {contents.at(padding, padding)}</g>
      """,
  }
}

// Explains each mark that this plan's pictures can have.
fn legend(plan: Plan) -> List<Text> {
  var lines = List<Text>()
  if plan.goal is :sketch(_) {
    lines.push(
      "On each unrolled cord, the border shows where the sketch fits best, and × marks a mismatch."
    )
    if plan.counts_strays() {
      lines.push(
        "A small ring marks each stitch of a stray: a thread that isn't the background color,"
      )
      lines.push("and makes no stitch inside the border.")
    }

    if plan.swap is not none {
      lines.push("A swapped setup has no score, so nothing is marked on its cord.")
    }
  }

  if plan.fixed.any(color => color is not none) {
    lines.push("On each disk, a padlock marks a thread whose color you fixed.")
  }

  lines
}

fn heading(plan: Plan) -> Figure {
  var lines: List<Figure> = [
    label("Round cord color plan", 24.0, "bold"),
    label(report.summary(plan), 13.0),
  ]
  lines += legend(plan).map(line => label(line, 13.0))
  words = column(lines, 6.0)
  sketch = plan.sketch() else return words
  row([cord_picture.wanted(plan, sketch).captioned("sketch"), words], 30.0)
}

pub fn svg(plan: Plan, listings: [Listing]) -> Text {
  contents = listings.flat_map(listing => contents_for(plan, listing))
  var card_width = 0.0
  for each in contents { card_width = max(card_width, each.width) }
  page = column([heading(plan)] + contents.map(each => card(each, card_width)), padding)

  width = number(page.width + 2.0 * padding)
  height = number(page.height + 2.0 * padding)
  document: Html = """
    <svg xmlns="http://www.w3.org/2000/svg" width="{width}" height="{height}" viewBox="0 0 {width} {height}" font-family="sans-serif" fill="{dark_ink}">
    {cord_picture.gradients}
    <rect width="{width}" height="{height}" fill="#f7f3ea"/>
    {page.at(padding, padding)}</svg>

    """
  document.xml()
}
