// Why the search leaves no better setup out.
part of search

spec fn cost_of_score(problem: Problem, score: (Int, Int)) -> Int {
  score.0 * mismatch_cost(problem) + score.1
}

spec fn thread_under(cell: Cell, surface: Surface, origin: Place) -> Int {
  way = surface.way_to(cell.row, cell.column)
  surface.thread_of(origin.step + way.steps, origin.spiral + way.spirals)
}

// How many of these cells lie on the thread, and ask for another color.
spec fn tally(surface: Surface, origin: Place, cells: [Cell], thread: Int, color: Int) -> Int {
  cells.count(cell => thread_under(cell, surface, origin) == thread and cell.color != color)
}

spec fn tallies(costs: Costs, problem: Problem, origin: Place, cells: [Cell]) -> Bool {
  costs.size == problem.surface.thread_count and every thread, row in costs {
    row.size == problem.stock.size
      and every color, cost in row { cost == tally(problem.surface, origin, cells, thread, color) }
  }
}

// Each cell lies on just one thread.
proof fn tallies_add_up(
  surface: Surface,
  origin: Place,
  cells: [Cell],
  setup: [Color],
  count: Int,
) {
  require 0 <= count <= setup.size
  decreases count
  claim range_list(0, count).sum(thread => tally(surface, origin, cells, thread, setup[thread]))
    == cells.count(
      cell => thread_under(cell, surface, origin) < count
        and cell.differs(surface, setup, origin.step, origin.spiral)
    )

  if count > 0 { tallies_add_up(surface, origin, cells, setup, count - 1) }
}

proof fn tallies_are_costs(costs: Costs, problem: Problem, origin: Place) {
  require tallies(costs, problem, origin, problem.sketch.cells)
  claim are_costs_at(costs, problem, origin)

  prove every setup: List<Color> {
    if problem.allows(setup) {
      total_cost(costs, setup)
        == problem.sketch.differences(problem.surface, setup, origin.step, origin.spiral)
    }
  } by {
    tallies_add_up(problem.surface, origin, problem.sketch.cells, setup, setup.size)
  }
}

proof fn order_is_valid(queue: [Partial]) { claim is_strict_weak_order(queue, is_before) }

// It keeps to the stock, and once it's finished, its score is exact.
spec fn Partial.is_sound(self, alignments: [Costs], stock: [Size]) -> Bool {
  costs = alignments.get(@alignment) else return false
  is_within_stock(@colors, stock)
    and (@colors.size != costs.size or @best_score == total_cost(costs, @colors))
}

spec fn is_sound(queue: [Partial], alignments: [Costs], stock: [Size]) -> Bool {
  is_heap(queue, is_before) and every partial in queue { partial.is_sound(alignments, stock) }
}

// The search will get from here to `setup` before it finishes any that scores worse.
spec fn Partial.leads_to(self, setup: [Color], alignment: Int, costs: Costs) -> Bool {
  @alignment == alignment
    and @colors.is_prefix_of(setup)
    and @best_score <= total_cost(costs, setup)
}

spec fn leads_to(queue: [Partial], setup: [Color], alignment: Int, costs: Costs) -> Bool {
  any partial in queue { partial.leads_to(setup, alignment, costs) }
}

spec fn leads_to_every_setup(queue: [Partial], alignments: [Costs], stock: [Size]) -> Bool {
  every alignment, costs in alignments {
    every setup: List<Color> {
      if setup.size == costs.size and is_within_stock(setup, stock) {
        leads_to(queue, setup, alignment, costs)
      }
    }
  }
}

// The queue leads to each setup that goes on from `partial` with one of the first `color_count`
// colors.
spec fn stands_in_for(
  queue: [Partial],
  partial: Partial,
  costs: Costs,
  stock: [Size],
  color_count: Int,
) -> Bool {
  every setup: List<Color> {
    if setup.size == costs.size
        and is_within_stock(setup, stock)
        and partial.colors.is_prefix_of(setup)
        and setup.get(partial.colors.size) is some(color)
        and color < color_count {
      leads_to(queue, setup, partial.alignment, costs)
    }
  }
}

// Every cord that isn't listed yet is still to come, and is no better than those that are.
spec fn misses_nothing(found: Ranking, queue: [Partial], alignments: [Costs]) -> Bool {
  opaque

  every alignment, costs in alignments {
    every setup: List<Color> {
      if found.problem.allows(setup) and not found.lists(setup) {
        leads_to(queue, setup, alignment, costs)
          and every entry in found.entries { entry.fit.mismatches <= total_cost(costs, setup) }
      }
    }
  }
}

spec fn is_first_of(first: Partial, rest: [Partial], queue: [Partial]) -> Bool {
  every partial in queue {
    first.best_score <= partial.best_score and (partial == first or rest.has(partial))
  }
}

proof fn listing_misses_nothing(
  before: Ranking,
  after: Ranking,
  first: Partial,
  rest: [Partial],
  queue: [Partial],
  alignments: [Costs],
  origin: Place,
) {
  spec problem = before.problem

  require misses_nothing(before, queue, alignments), is_first_of(first, rest, queue)
  require first.colors.size == problem.surface.thread_count
  require first.best_score
    == problem.sketch.differences(problem.surface, first.colors, origin.step, origin.spiral)
  require identical(after.problem, problem), after.lists(first.colors)
  require every entry in before.entries { after.entries.has(entry) }
  require every entry in after.entries { entry.setup == first.colors or before.entries.has(entry) }

  claim misses_nothing(after, rest, alignments)

  unfold misses_nothing(before, queue, alignments)
}

proof fn extending_misses_nothing(
  found: Ranking,
  first: Partial,
  rest: [Partial],
  before: [Partial],
  after: [Partial],
  alignments: [Costs],
) {
  require misses_nothing(found, before, alignments), is_first_of(first, rest, before)
  require every partial in rest { after.has(partial) }
  require alignments.get(first.alignment) is some(costs)
    and costs.size == found.problem.surface.thread_count
    and first.colors.size != costs.size
    and stands_in_for(after, first, costs, found.problem.stock, found.problem.stock.size)
  claim misses_nothing(found, after, alignments)
}

// Wherever the sketch lies on a cord, another setup makes the same cord with that place at one of
// the origins.
proof fn alignments_are_enough(
  found: Ranking,
  queue: [Partial],
  alignments: [Costs],
  origins: [Place],
) {
  spec problem = found.problem
  spec surface = problem.surface

  require misses_nothing(found, queue, alignments)
  require every place: Place {
    surface.is_seen_from(problem.fixed, origins, place.step, place.spiral)
  }

  require alignments.size == origins.size
  require every at, origin in origins { are_costs_at(alignments[at], problem, origin) }

  claim every setup: List<Color> {
    every place: Place {
      if problem.allows(setup) and not found.lists(setup) {
        queue.size > 0 and every entry in found.entries {
          entry.fit.mismatches
            <= problem.sketch.differences(surface, setup, place.step, place.spiral)
        }
      }
    }
  } by {
    if origins.find_where(
      from => surface.is_tagged_symmetry(
        problem.fixed,
        place.step - from.step,
        place.spiral - from.spiral,
      )
    ) is some(at) {
      origin = origins[at]
      shift = Way { steps: place.step - origin.step, spirals: place.spiral - origin.spiral }
      shifted = cord.shifted_setup(surface, setup, shift)
      cord.shifted_setup_is_within_stock(surface, setup, problem.stock, shift)
      prove every entry in found.entries {
        not cord.looks_the_same(surface, entry.setup, shifted)
      } by {
        cord.shifted_setup_looks_the_same(surface, entry.setup, setup, shift)
      }

      prove every cell in problem.sketch.cells {
        cell.differs(surface, shifted, origin.step, origin.spiral)
          == cell.differs(surface, setup, place.step, place.spiral)
      } by {
        way = surface.way_to(cell.row, cell.column)
        cord.shifted_setup_has_stitch(
          surface,
          setup,
          shift,
          origin.step + way.steps,
          origin.spiral + way.spirals,
        )
      }

      prove problem.sketch.differences(surface, shifted, origin.step, origin.spiral)
        == problem.sketch.differences(surface, setup, place.step, place.spiral)
      prove total_cost(alignments[at], shifted)
        == problem.sketch.differences(surface, shifted, origin.step, origin.spiral)
    }
  }
}
