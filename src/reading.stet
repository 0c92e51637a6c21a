// Turns the text of a plan into a Plan, or finds the mistake to tell. README.md describes the
// format.
import ./braid { BraidError }
import ./cord { Color, is_within_stock }
import ./disk { Disk }
import ./plan { Goal, Plan, Swap, Yarn }
import ./reading/draft { Draft, Numbered, Row, read_lines }
import ./reading/mistakes { Mistake, PlanError }
import ./sketch { Cell, Sketch }
import ./surface { Surface }

fn locate(draft: Draft, error: BraidError) -> PlanError {
  (line, mistake): (Int?, Mistake) = match error {
    :bad_move(action, repeat, reason) => (draft.actions[action].line, :bad_move(repeat, reason))
    :uneven_cross(action, count) => (draft.actions[action].line, :uneven_cross(count))
    :no_stitches => (none, :no_stitches)
    :never_crosses(slot) => (none, :never_crosses(slot))
    :uneven_around(count) => (draft.around?.line, :uneven_around(count))
    :split_cross(action) => (draft.actions[action].line, :split_cross)
  }

  PlanError { line, mistake }
}

fn color_for(draft: Draft, symbol: Str, line: Int) -> Color {
  draft.yarns.find_where(yarn => "{yarn.symbol}" == symbol)
    else fail PlanError { line, mistake: :unknown_symbol(symbol) }
}

fn background_color(draft: Draft) -> Color? {
  Numbered { line, value: symbol } = try draft.background
  color_for(draft, symbol, line)
}

fn swapped_colors(draft: Draft) -> Swap? {
  Numbered { line, value: (first, second) } = try draft.swap
  Swap { first: color_for(draft, first, line), second: color_for(draft, second, line) }
}

spec fn fits_stock(fixed: [Color?], yarns: [Yarn]) -> Bool {
  (every each in fixed {
    if each is some(color) { color < yarns.size }
  }) and every color, yarn in yarns { fixed.count(each => each == color) <= yarn.count }
}

fn fixed_colors(draft: Draft, start: Disk) -> List<Color?> {
  claim if succeeds {
    result.size == start.slots.size and fits_stock(result, draft.yarns)
  }

  var fixed: List<Color?> = List.filled(start.thread_count(), none)
  for Numbered { line, value: fix } in draft.fixes {
    invariant fits_stock(fixed, draft.yarns)

    color = color_for(draft, fix.symbol, line)
    for slot in fix.slots {
      invariant every each in fixed {
        if each is some(other) { other < draft.yarns.size }
      }

      invariant every other, yarn in draft.yarns {
        other == color or fixed.count(each => each == other) <= yarn.count
      }

      thread = start.slots.find(slot) else fail PlanError { line, mistake: :nothing_to_fix(slot) }
      if fixed[thread] is not none { fail PlanError { line, mistake: :fixed_twice(slot) } }
      fixed[thread] = color
    }

    if draft.yarns[color].shortage(fixed.count(each => each == color)) is some(shortage) {
      fail PlanError { line, mistake: :too_few_for_fixes(shortage) }
    }
  }

  fixed
}

fn own_setup(draft: Draft, start: Disk, fixed: [Color?], background: Color?) -> List<Color> {
  proved require fits_stock(fixed, draft.yarns)
  claim if succeeds {
    result.size == fixed.size
      and every thread, chosen in fixed { result[thread] == (chosen else background) }
  }

  claim if succeeds { is_within_stock(result, draft.yarns.map(yarn => yarn.count)) }

  var setup = List<Color>()
  for thread, chosen in fixed {
    color = (chosen else background)
      else fail PlanError { line: none, mistake: :thread_without_color(start.slots[thread]) }
    setup.push(color)
  }

  if background is some(color)
      and draft.yarns[color].shortage(setup.count(used => used == color)) is some(shortage) {
    fail PlanError { line: draft.background?.line, mistake: :too_few_for_own_setup(shortage) }
  }

  setup
}

// A sketch that's drawn with the other rows to the right would be read as another shape.
fn check_stagger(rows: [Numbered<Row>]) {
  for index in 0..rows.size by 2 {
    Numbered { line, value: row } = rows[index]
    neighbors = [rows.get(index - 1), rows.get(index + 1)]
    if neighbors.any(neighbor => neighbor is some(other) and row.indent > other.value.indent) {
      fail PlanError {
        line,
        mistake: if index == 0 { :first_row_indented } else { :later_row_indented },
      }
    }
  }
}

fn sketch_from(
  draft: Draft,
  rows: [Numbered<Row>],
  surface: Surface,
  background: Color?,
) -> Sketch {
  first = rows.first() else fail PlanError { line: none, mistake: :no_rows }
  check_stagger(rows)
  width = first.value.symbols.size

  // A wider sketch would wrap onto itself, and count some stitches twice.
  if width > surface.around() {
    fail PlanError { line: first.line, mistake: :too_wide(width, surface.around()) }
  }

  var cells = List<Cell>()
  for row, Numbered { line, value: Row { symbols, .. } } in rows {
    if symbols.size != width { fail PlanError { line, mistake: :uneven_row(width) } }
    for column, symbol in symbols {
      if symbol == '.' { continue }
      cells.push(Cell { row, column, color: color_for(draft, "{symbol}", line) })
    }
  }

  Sketch { height: rows.size, width, cells, background }
}

fn check_total(draft: Draft, needed: Size) {
  total = draft.yarns.map(yarn => yarn.count).sum()
  if total < needed {
    fail PlanError { line: none, mistake: :too_few_in_all(needed, total) }
  }
}

fn finish(draft: Draft) -> Plan {
  start = draft.start else fail PlanError { line: none, mistake: :no_slots_line }
  actions = draft.actions.map(action => action.value)
  surface = braid.checked_surface(start, actions, draft.around?.value) catch e {
    fail locate(draft, e)
  }

  background = background_color(draft)
  fixed = fixed_colors(draft, start)
  swap = swapped_colors(draft)
  goal: Goal = if draft.rows is some(rows) {
    // This comes after the counts above, whose errors can name a line.
    check_total(draft, start.thread_count())
    :sketch(sketch_from(draft, rows, surface, background))
  } else {
    setup = own_setup(draft, start, fixed, background)
    proof cord.total_is_enough(setup, draft.yarns.map(yarn => yarn.count))
    :own_setup(setup)
  }

  Plan { start, surface, yarns: draft.yarns, fixed, goal, swap }
}

pub fn parse(text: Str) -> Plan {
  // The surface has the braider's own threads, and she has enough to load them all.
  claim if succeeds {
    result.surface.thread_count == result.start.slots.size
      and result.stock().sum() >= result.start.slots.size
  }

  // Her own setup keeps her fixes, and keeps to her counts.
  claim if succeeds and result.goal is :own_setup(setup) { result.allows(setup) }

  // The colors to swap are two of hers.
  claim if succeeds and result.swap is some(swap) {
    swap.first < result.yarns.size and swap.second < result.yarns.size
  }

  finish(read_lines(text))
}
