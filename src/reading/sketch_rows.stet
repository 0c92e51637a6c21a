// Makes a sketch of the rows below the line "sketch".
import ../cord { Color }
import ../plan { Yarn }
import ../sketch { Cell, Sketch }
import ../surface { Surface }
import ./coloring { color_for }
import ./draft { Numbered, Row }
import ./mistakes { PlanError }

// A sketch that's drawn with the other rows to the right would be read as another shape.
fn check_stagger(rows: [Numbered<Row>]) {
  for index in 0..rows.size by 2 {
    Numbered { line, value: row } = rows[index]
    neighbors = [rows.get(index - 1), rows.get(index + 1)]
    if neighbors.any(neighbor => neighbor is some(other) and row.indent > other.value.indent) {
      fail PlanError {
        line,
        mistake: if index == 0 { :first_row_indented } else { :later_row_indented },
      }
    }
  }
}

pub fn to_sketch(
  rows: [Numbered<Row>],
  yarns: [Yarn],
  surface: Surface,
  background: Color?,
) -> Sketch {
  first = rows.first() else fail PlanError { line: none, mistake: :no_rows }
  check_stagger(rows)
  width = first.value.symbols.size

  // A wider sketch would wrap onto itself, and count some stitches twice.
  if width > surface.around() {
    fail PlanError { line: first.line, mistake: :too_wide(width, surface.around()) }
  }

  var cells = List<Cell>()
  for row, Numbered { line, value: Row { symbols, .. } } in rows {
    if symbols.size != width { fail PlanError { line, mistake: :uneven_row(width) } }
    for column, symbol in symbols {
      if symbol == '.' { continue }
      cells.push(Cell { row, column, color: color_for(yarns, "{symbol}", line) })
    }
  }

  Sketch { height: rows.size, width, cells, background }
}
