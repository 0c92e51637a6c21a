// Turns the text of a plan into a Plan, or finds the mistake to tell. README.md describes the
// format.
import ./braid { BraidError }
import ./cord
import ./plan { Goal, Plan }
import ./reading/coloring
import ./reading/draft { Draft, read_lines }
import ./reading/mistakes { Mistake, PlanError }
import ./reading/sketch_rows

fn locate(draft: Draft, error: BraidError) -> PlanError {
  (line, mistake): (Int?, Mistake) = match error {
    :bad_move(action, repeat, reason) => (draft.actions[action].line, :bad_move(repeat, reason))
    :uneven_cross(action, count) => (draft.actions[action].line, :uneven_cross(count))
    :no_stitches => (none, :no_stitches)
    :never_crosses(slot) => (none, :never_crosses(slot))
    :uneven_around(count) => (draft.around?.line, :uneven_around(count))
    :split_cross(action) => (draft.actions[action].line, :split_cross)
  }

  PlanError { line, mistake }
}

// Only the first mistake that's found is told, so the braider would notice if these steps changed
// places.
pub fn parse(text: Str) -> Plan {
  // The surface has the braider's own threads, and she has enough to load them all.
  claim if succeeds {
    result.surface.thread_count == result.start.slots.size
      and result.stock().sum() >= result.start.slots.size
  }

  // It's her own setup that she wants just if she wrote no "sketch" line.
  claim if succeeds {
    any read_lines(_) returned lines { (result.goal is :own_setup(_)) == (lines.rows is none) }
  }

  // Her own setup keeps her fixes, and keeps to her counts.
  claim if succeeds and result.goal is :own_setup(setup) { result.allows(setup) }

  // The colors to swap are two of hers.
  claim if succeeds and result.swap is some(swap) {
    swap.first < result.yarns.size and swap.second < result.yarns.size
  }

  // First comes any line that can't be read, from the top, since the rest need them all.
  draft = read_lines(text)

  // Then the braid, whose threads the fixes name, and which the sketch has to fit.
  start = draft.start else fail PlanError { line: none, mistake: :no_slots_line }
  actions = draft.actions.map(action => action.value)
  surface = braid.checked_surface(start, actions, draft.around?.value) catch e {
    fail locate(draft, e)
  }

  // Then the lines that choose colors, in this order wherever they stand.
  background = coloring.background_color(draft)
  fixed = coloring.fixed_colors(draft, start)
  swap = coloring.swapped_colors(draft)

  goal: Goal = if draft.rows is some(rows) {
    // Too few threads in all is told after those, since it can't name a line. The sketch is last.
    coloring.check_total(draft.yarns, start.thread_count())
    :sketch(sketch_rows.to_sketch(rows, draft.yarns, surface, background))
  } else {
    // An own setup is checked color by color, which leaves no total to check.
    setup = coloring.own_setup(draft, start, fixed, background)
    proof cord.total_is_enough(setup, draft.yarns.map(yarn => yarn.count))
    :own_setup(setup)
  }

  Plan { start, surface: Frozen.of(surface), yarns: draft.yarns, fixed, goal, swap }
}
