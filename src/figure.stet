// Pieces of SVG that know their own size, so that they can be laid out side by side.
import colors
import markup
import unicode

// The color of text and outlines.
pub const dark_ink = "#26221d"

pub data Figure { width: F64, height: F64, shapes: Html }

pub fn number(value: F64) -> Text { value.to_fixed(1) }

// A color for marks that can be read on top of `shade`.
pub fn ink_on(shade: colors.Color) -> Text {
  (lightness, _, _) = shade.to_oklab()
  if lightness > 0.62 { dark_ink } else { "#ffffff" }
}

pub fn Figure.at(self, x: F64, y: F64) -> Html {
  """
    <g transform="translate({number(x)} {number(y)})">{@shapes}</g>

    """
}

// One line of text. Its width is an estimate, since the viewer chooses the font.
pub fn label(text: Str, size: F64, weight: Str = "normal") -> Figure {
  Figure {
    width: 0.62 * size * F64(unicode.display_width(text)),
    height: 1.3 * size,
    shapes: """
      <text y="{number(size)}" font-size="{number(size)}" font-weight="{weight}">{text}</text>
      """,
  }
}

pub fn row(figures: [Figure], gap: F64) -> Figure {
  var parts = List<Html>(), x = 0.0, height = 0.0
  for index, figure in figures {
    if index > 0 { x += gap }
    parts.push(figure.at(x, 0.0))
    x += figure.width
    height = max(height, figure.height)
  }

  Figure { width: x, height, shapes: "{parts}" }
}

pub fn column(figures: [Figure], gap: F64) -> Figure {
  var parts = List<Html>(), y = 0.0, width = 0.0
  for index, figure in figures {
    if index > 0 { y += gap }
    parts.push(figure.at(0.0, y))
    y += figure.height
    width = max(width, figure.width)
  }

  Figure { width, height: y, shapes: "{parts}" }
}

pub fn Figure.captioned(self, caption: Str) -> Figure {
  middle = number(@width / 2.0)
  Figure {
    width: @width,
    height: @height + 22.0,
    shapes: """
      {@shapes}<text x="{middle}" y="{number(@height + 18.0)}" font-size="12" text-anchor="middle" fill="#6d655a">{caption}</text>
      """,
  }
}
