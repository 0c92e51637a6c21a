// Why the search leaves no better setup out.
part of search

// How many of these cells lie on the thread, and ask for another color.
spec fn tally(surface: Surface, origin: Place, cells: [Cell], thread: Int, color: Int) -> Int {
  cells.count(cell => cell.thread(surface, origin) == thread and cell.color != color)
}

spec fn tallies(costs: Costs, problem: Problem, origin: Place, cells: [Cell]) -> Bool {
  costs.size == problem.surface.thread_count and every thread, row in costs {
    row.size == problem.stock.size
      and every color, cost in row { cost == tally(problem.surface, origin, cells, thread, color) }
  }
}

// Each cell lies on just one thread.
proof fn tallies_add_up(
  surface: Surface,
  origin: Place,
  cells: [Cell],
  setup: [Color],
  count: Int,
) {
  require 0 <= count <= setup.size
  decreases count
  claim range_list(0, count).sum(thread => tally(surface, origin, cells, thread, setup[thread]))
    == cells.count(
      cell => cell.thread(surface, origin) < count
        and cell.differs(surface, setup, origin.step, origin.spiral)
    )

  if count > 0 { tallies_add_up(surface, origin, cells, setup, count - 1) }
}

spec fn cost_of_score(problem: Problem, score: (Int, Int)) -> Int {
  score.0 * mismatch_weight(problem) + score.1
}

// These are `mismatch_cost` and `broken_fix_cost`, in arithmetic that can't overflow.
spec fn mismatch_weight(problem: Problem) -> Int { problem.surface.thread_count + 1 }

spec fn fix_weight(problem: Problem) -> Int {
  (problem.sketch.cells.size + 1) * mismatch_weight(problem)
}

spec fn is_possible(problem: Problem, score: (Int, Int)) -> Bool {
  0 <= score.0 <= problem.sketch.cells.size and 0 <= score.1 <= problem.surface.thread_count
}

proof fn costs_keep_order(problem: Problem, a: (Int, Int), b: (Int, Int)) {
  require is_possible(problem, a), is_possible(problem, b)
  claim (a <= b) == (cost_of_score(problem, a) <= cost_of_score(problem, b))
}

proof fn fixes_outweigh(problem: Problem, score: (Int, Int)) {
  require is_possible(problem, score)
  claim 0 <= cost_of_score(problem, score) < fix_weight(problem)
}

spec fn is_ruled_out(problem: Problem, thread: Int, color: Int) -> Bool {
  problem.fixed.get(thread) is some(some(fixed)) and fixed != color
}

spec fn would_stray(problem: Problem, origin: Place, thread: Int, color: Int) -> Bool {
  problem.sketch.background is some(background)
    and color != background
    and not problem.sketch.covers(problem.surface, origin, thread)
}

spec fn weight(problem: Problem, origin: Place, thread: Int, color: Int) -> Int {
  (if is_ruled_out(problem, thread, color) { fix_weight(problem) } else { 0 })
    + tally(problem.surface, origin, problem.sketch.cells, thread, color) * mismatch_weight(problem)
    + Int(would_stray(problem, origin, thread, color))
}

proof fn weights_add_up(problem: Problem, origin: Place, setup: [Color], count: Int) {
  require 0 <= count <= setup.size
  decreases count

  spec threads = range_list(0, count)
  spec total = threads.sum(thread => weight(problem, origin, thread, setup[thread]))
  spec mismatches = threads.sum(
    thread => tally(problem.surface, origin, problem.sketch.cells, thread, setup[thread])
  )
  spec strays =
    threads.count(thread => problem.sketch.is_stray(problem.surface, setup, origin, thread))
  claim if any thread in 0..count { is_ruled_out(problem, thread, setup[thread]) } {
    total >= fix_weight(problem) + cost_of_score(problem, (mismatches, strays))
  } else {
    total == cost_of_score(problem, (mismatches, strays))
  }

  if count > 0 { weights_add_up(problem, origin, setup, count - 1) }
}

proof fn weights_are_costs(costs: Costs, problem: Problem, origin: Place) {
  require costs.size == problem.surface.thread_count and every thread, row in costs {
    row.size == problem.stock.size
      and every color, cost in row { cost == weight(problem, origin, thread, color) }
  }

  claim are_costs_at(costs, problem, origin)

  prove every setup: List<Color> {
    if setup.size == costs.size and is_within_stock(setup, problem.stock) {
      is_cost_at(total_cost(costs, setup), problem, setup, origin)
    }
  } by {
    prove total_cost(costs, setup)
      == range_list(0, setup.size).sum(thread => weight(problem, origin, thread, setup[thread]))
    prove keeps_fixes(setup, problem.fixed)
      == not any thread in 0..setup.size { is_ruled_out(problem, thread, setup[thread]) }
    tallies_add_up(problem.surface, origin, problem.sketch.cells, setup, setup.size)
    weights_add_up(problem, origin, setup, setup.size)
    fixes_outweigh(problem, problem.sketch.score_at(problem.surface, setup, origin))
  }
}

proof fn order_is_valid(queue: [Partial]) { claim is_strict_weak_order(queue, is_before) }

// It keeps to the stock, and once it's finished, its score is exact.
spec fn Partial.is_sound(self, alignments: [Costs], stock: [Size]) -> Bool {
  costs = alignments.get(@alignment) else return false
  is_within_stock(@colors, stock)
    and (@colors.size != costs.size or @best_score == total_cost(costs, @colors))
}

spec fn is_sound(queue: [Partial], alignments: [Costs], stock: [Size]) -> Bool {
  is_heap(queue, is_before) and every partial in queue { partial.is_sound(alignments, stock) }
}

// The search will get from here to `setup` before it finishes any that scores worse.
spec fn Partial.leads_to(self, setup: [Color], alignment: Int, costs: Costs) -> Bool {
  @alignment == alignment
    and @colors.is_prefix_of(setup)
    and @best_score <= total_cost(costs, setup)
}

spec fn leads_to(queue: [Partial], setup: [Color], alignment: Int, costs: Costs) -> Bool {
  any partial in queue { partial.leads_to(setup, alignment, costs) }
}

spec fn leads_to_every_setup(queue: [Partial], alignments: [Costs], stock: [Size]) -> Bool {
  every alignment, costs in alignments {
    every setup: List<Color> {
      if setup.size == costs.size and is_within_stock(setup, stock) {
        leads_to(queue, setup, alignment, costs)
      }
    }
  }
}

// The queue leads to each setup that goes on from `partial` with one of the first `color_count`
// colors.
spec fn stands_in_for(
  queue: [Partial],
  partial: Partial,
  costs: Costs,
  stock: [Size],
  color_count: Int,
) -> Bool {
  every setup: List<Color> {
    if setup.size == costs.size
        and is_within_stock(setup, stock)
        and partial.colors.is_prefix_of(setup)
        and setup.get(partial.colors.size) is some(color)
        and color < color_count {
      leads_to(queue, setup, partial.alignment, costs)
    }
  }
}

// The entry has to be as good as the setup, if it stands for the same cord or that cord is left
// out.
spec fn is_rival(found: Ranking, entry: Entry, setup: [Color]) -> Bool {
  looks_the_same(found.problem.surface, entry.setup, setup) or not found.lists(setup)
}

spec fn cost_of_entry(problem: Problem, entry: Entry) -> Int {
  opaque

  cost_of_score(problem, (entry.fit.mismatches, entry.fit.strays))
}

// Every cord that isn't listed yet is still to come, and no entry costs more than a rival does.
spec fn misses_nothing(found: Ranking, queue: [Partial], alignments: [Costs]) -> Bool {
  opaque

  every alignment, costs in alignments {
    every setup: List<Color> {
      if found.problem.allows(setup) {
        (found.lists(setup) or leads_to(queue, setup, alignment, costs))
          and every entry in found.entries {
            if is_rival(found, entry, setup) {
              cost_of_entry(found.problem, entry) <= total_cost(costs, setup)
            }
          }
      }
    }
  }
}

// An entry's cost compares with a setup's just as their scores do.
proof fn entry_compares(problem: Problem, entry: Entry, setup: [Color], origin: Place) {
  require problem.allows(entry.setup),
    problem.sketch.fits_best(problem.surface, entry.setup, entry.fit)
  require setup.size == problem.surface.thread_count

  spec score = problem.sketch.score_at(problem.surface, setup, origin)
  claim (entry.fit.score() <= score)
    == (cost_of_entry(problem, entry) <= cost_of_score(problem, score))

  // There are never enough strays to cost as much as a mismatch.
  costs_keep_order(problem, (entry.fit.mismatches, entry.fit.strays), score)
}

spec fn is_first_of(first: Partial, rest: [Partial], queue: [Partial]) -> Bool {
  every partial in queue {
    first.best_score <= partial.best_score and (partial == first or rest.has(partial))
  }
}

proof fn listing_misses_nothing(
  before: Ranking,
  after: Ranking,
  first: Partial,
  rest: [Partial],
  queue: [Partial],
  alignments: [Costs],
  origin: Place,
) {
  spec problem = before.problem

  require misses_nothing(before, queue, alignments), is_first_of(first, rest, queue)
  require first.colors.size == problem.surface.thread_count
  require first.best_score
    == cost_of_score(problem, problem.sketch.score_at(problem.surface, first.colors, origin))
  require identical(after.problem, problem), after.lists(first.colors)
  require every entry in before.entries { after.entries.has(entry) }
  require every entry in after.entries {
    before.entries.has(entry) or (entry.setup == first.colors and not before.lists(first.colors))
  }

  claim misses_nothing(after, rest, alignments)

  prove every entry in after.entries {
    if entry.setup == first.colors { cost_of_entry(problem, entry) <= first.best_score }
  }

  // A new entry stands for no cord that was listed before.
  prove every setup: List<Color> {
    if before.lists(setup) and looks_the_same(problem.surface, first.colors, setup) {
      before.lists(first.colors)
    }
  } by {
    if before.entries.first_where(entry => looks_the_same(problem.surface, entry.setup, setup))
        is some(entry) {
      cord.sameness_is_mutual(problem.surface, first.colors, setup)
      cord.sameness_carries_over(problem.surface, entry.setup, setup, first.colors)
    }
  }

  prove every setup: List<Color> {
    if before.lists(setup) { after.lists(setup) }
  }

  unfold misses_nothing(before, queue, alignments)
}

proof fn stopping_misses_nothing(
  found: Ranking,
  first: Partial,
  rest: [Partial],
  queue: [Partial],
  alignments: [Costs],
  origins: [Place],
) {
  require misses_nothing(found, queue, alignments), is_first_of(first, rest, queue)
  require first.best_score >= fix_weight(found.problem), alignments.size == origins.size
  require every at, origin in origins { are_costs_at(alignments[at], found.problem, origin) }
  claim misses_nothing(found, [], alignments)
}

proof fn extending_misses_nothing(
  found: Ranking,
  first: Partial,
  rest: [Partial],
  before: [Partial],
  after: [Partial],
  alignments: [Costs],
) {
  require misses_nothing(found, before, alignments), is_first_of(first, rest, before)
  require every partial in rest { after.has(partial) }
  require alignments.get(first.alignment) is some(costs)
    and costs.size == found.problem.surface.thread_count
    and first.colors.size != costs.size
    and stands_in_for(after, first, costs, found.problem.stock, found.problem.stock.size)
  claim misses_nothing(found, after, alignments)
}

// Wherever the sketch lies on a cord, another setup makes the same cord with that place at one of
// the origins.
proof fn alignments_are_enough(
  found: Ranking,
  queue: [Partial],
  alignments: [Costs],
  origins: [Place],
) {
  spec problem = found.problem
  spec surface = problem.surface

  require misses_nothing(found, queue, alignments)
  require every place: Place {
    surface.is_seen_from(problem.fixed, origins, place.step, place.spiral)
  }

  require alignments.size == origins.size
  require every at, origin in origins { are_costs_at(alignments[at], problem, origin) }

  claim every setup: List<Color> {
    every place: Place {
      if problem.allows(setup) {
        (found.lists(setup) or queue.size > 0) and every entry in found.entries {
          if is_rival(found, entry, setup) {
            entry.fit.score() <= problem.sketch.score_at(surface, setup, place)
          }
        }
      }
    }
  } by {
    if origins.find_where(
      from => surface.is_tagged_symmetry(
        problem.fixed,
        place.step - from.step,
        place.spiral - from.spiral,
      )
    ) is some(at) {
      origin = origins[at]
      shift = Way { steps: place.step - origin.step, spirals: place.spiral - origin.spiral }
      shifted = cord.shifted_setup(surface, setup, shift)
      cord.shifted_setup_is_within_stock(surface, setup, problem.stock, shift)
      cord.shifted_setup_keeps_fixes(surface, setup, problem.fixed, shift)
      prove every entry in found.entries {
        looks_the_same(surface, entry.setup, shifted) == looks_the_same(surface, entry.setup, setup)
      } by {
        cord.shifted_setup_looks_the_same(surface, entry.setup, setup, shift)
      }

      problem.sketch.shifted_setup_scores_the_same(surface, setup, origin, place)
      prove total_cost(alignments[at], shifted)
        == cost_of_score(problem, problem.sketch.score_at(surface, shifted, origin))
      prove every entry in found.entries {
        if is_rival(found, entry, shifted) {
          entry.fit.score() <= problem.sketch.score_at(surface, shifted, origin)
        }
      } by {
        entry_compares(problem, entry, shifted, origin)
      }
    }
  }
}
