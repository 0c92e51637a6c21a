// Why the search leaves no better setup out.
part of search

spec fn thread_under(cell: Cell, surface: Surface, origin: Place) -> Int {
  way = surface.way_to(cell.row, cell.column)
  surface.thread_of(origin.step + way.steps, origin.spiral + way.spirals)
}

// How many of these cells lie on the thread, and ask for another color.
spec fn tally(surface: Surface, origin: Place, cells: [Cell], thread: Int, color: Int) -> Int {
  cells.count(cell => thread_under(cell, surface, origin) == thread and cell.color != color)
}

spec fn tallies(costs: Costs, problem: Problem, origin: Place, cells: [Cell]) -> Bool {
  costs.size == problem.surface.thread_count and every thread, row in costs {
    row.size == problem.stock.size
      and every color, cost in row { cost == tally(problem.surface, origin, cells, thread, color) }
  }
}

// Each cell lies on just one thread.
proof fn tallies_add_up(
  surface: Surface,
  origin: Place,
  cells: [Cell],
  setup: [Color],
  count: Int,
) {
  require 0 <= count <= setup.size
  decreases count
  claim range_list(0, count).sum(thread => tally(surface, origin, cells, thread, setup[thread]))
    == cells.count(
      cell => thread_under(cell, surface, origin) < count
        and cell.differs(surface, setup, origin.step, origin.spiral)
    )

  if count > 0 { tallies_add_up(surface, origin, cells, setup, count - 1) }
}

proof fn tallies_are_costs(costs: Costs, problem: Problem, origin: Place) {
  require tallies(costs, problem, origin, problem.sketch.cells)
  claim are_costs_at(costs, problem, origin)

  prove every setup: List<Color> {
    if problem.allows(setup) {
      total_cost(costs, setup)
        == problem.sketch.differences(problem.surface, setup, origin.step, origin.spiral)
    }
  } by {
    tallies_add_up(problem.surface, origin, problem.sketch.cells, setup, setup.size)
  }
}
