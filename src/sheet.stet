// Lays out the SVG file: what was asked for, and then a card for each setup.
import markup
import ./cord_picture
import ./disk_picture
import ./figure { Figure, column, ink_on, label, number, row }
import ./plan { Plan, Yarn }
import ./ranking { Entry }
import ./report

const padding = 20.0

fn swatch(yarn: Yarn, used: Size) -> Figure {
  shade = "{yarn.shade}"
  symbol = "{yarn.symbol}"
  dot = Figure {
    width: 20.0,
    height: 20.0,
    shapes: """
      <circle cx="10" cy="9" r="10" fill="{shade}" stroke="#4a443b"/>
      <text x="10" y="13" font-size="11" font-weight="bold" text-anchor="middle" fill="{ink_on(yarn.shade)}">{symbol}</text>
      """,
  }

  row([dot, label("{yarn.name}: {used} of {yarn.count}", 13.0)], 8.0)
}

fn threads_to_cut(plan: Plan, entry: Entry) -> Figure {
  var swatches = List<Figure>()
  for color, yarn in plan.yarns {
    used = entry.setup.count(each => each == color)
    if used > 0 { swatches.push(swatch(yarn, used)) }
  }

  column(swatches, 7.0)
}

fn card_contents(plan: Plan, rank: Int, entry: Entry) -> Figure {
  pictures = [
    disk_picture.draw(plan, entry.setup).captioned("starting disk, from above"),
    cord_picture.round(plan, entry).captioned("cord"),
    cord_picture.unrolled(plan, entry).captioned("unrolled"),
    threads_to_cut(plan, entry),
  ]
  column([label(report.title(plan, rank, entry), 18.0, "bold"), row(pictures, 30.0)], 10.0)
}

fn card(contents: Figure, inner_width: F64) -> Figure {
  width = inner_width + 2.0 * padding
  height = contents.height + 2.0 * padding
  Figure {
    width,
    height,
    shapes: """
      <g class="setup"><rect width="{number(width)}" height="{number(height)}" rx="10" fill="#ffffff" stroke="#ddd5c6"/>
      {contents.at(padding, padding)}</g>
      """,
  }
}

fn heading(plan: Plan) -> Figure {
  lines = [
    label("Round cord color plan", 24.0, "bold"),
    label(report.summary(plan), 13.0),
    label(
      "On each unrolled cord, the border shows where the sketch fits best, and × marks a mismatch.",
      13.0,
    ),
  ]
  row([cord_picture.wanted(plan).captioned("sketch"), column(lines, 6.0)], 30.0)
}

pub fn svg(plan: Plan, entries: [Entry]) -> Text {
  contents = List.filled_by(entries.size, index => card_contents(plan, index + 1, entries[index]))
  var card_width = 0.0
  for each in contents { card_width = max(card_width, each.width) }
  page = column([heading(plan)] + contents.map(each => card(each, card_width)), padding)

  width = number(page.width + 2.0 * padding)
  height = number(page.height + 2.0 * padding)
  document: Html = """
    <svg xmlns="http://www.w3.org/2000/svg" width="{width}" height="{height}" viewBox="0 0 {width} {height}" font-family="sans-serif" fill="#26221d">
    {cord_picture.gradients}
    <rect width="{width}" height="{height}" fill="#f7f3ea"/>
    {page.at(padding, padding)}</svg>

    """
  document.xml()
}
