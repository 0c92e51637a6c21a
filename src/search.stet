// Finds the best setups without trying them all.
//
// Once the sketch's alignment is fixed, each thread's color adds its own number of mismatches, so
// the best way to finish a half-colored disk can be worked out exactly. The search always extends
// the most promising one, over all alignments. So finished setups appear best first, and no time
// goes on a dead end.
part proofs/search

import ./assignment { cost_of, least_cost, total_cost }
import ./cord { Color, is_within_stock, leaves }
import ./ranking { Problem, Ranking }
import ./sketch { Cell }
import ./surface { Place, Surface }

// The mismatches that each thread would make in each color, at one alignment.
type Costs = List<List<Size>>

// `colors` are those of the first threads, and `best_score` is the fewest mismatches that any setup
// which starts with them has at this alignment.
data Partial { best_score: Int, alignment: Size, colors: List<Color> }

// Ties go to the colors that are listed first. That order also finishes one setup before it starts
// on another, which keeps the queue short when there are very many ties.
fn is_before(a: Partial, b: Partial) -> Bool {
  (a.best_score, a.alignment, a.colors[..]) < (b.best_score, b.alignment, b.colors[..])
}

// With the sketch at `origin`, every setup costs just as much as it has mismatches.
spec fn are_costs_at(costs: Costs, problem: Problem, origin: Place) -> Bool {
  costs.size == problem.surface.thread_count
    and (every row in costs { row.size == problem.stock.size })
    and every setup: List<Color> {
      if problem.allows(setup) {
        total_cost(costs, setup)
          == problem.sketch.differences(problem.surface, setup, origin.step, origin.spiral)
      }
    }
}

fn costs_at(problem: Problem, origin: Place) -> Costs {
  claim are_costs_at(result, problem, origin)

  surface = problem.surface
  var costs: Costs = List.filled(surface.thread_count, List.filled(problem.stock.size, Size(0)))
  for done, cell in problem.sketch.cells {
    invariant tallies(costs, problem, origin, problem.sketch.cells[..done])

    thread = surface.thread_at(cell.place(surface, origin))
    spec before = costs
    for color in 0..problem.stock.size {
      invariant costs.size == before.size and every row in costs { row.size == problem.stock.size }
      invariant every each in 0..costs.size {
        every other in 0..problem.stock.size {
          costs[each][other]
            == before[each][other] + Int(each == thread and other < color and other != cell.color)
        }
      }

      if color != cell.color { costs[thread][color] += 1 }
    }
  }

  proof tallies_are_costs(costs, problem, origin)
  costs
}

fn spare_threads(stock: [Size], used: [Color]) -> List<Size> {
  claim leaves(stock, used, result)

  var spare = copy stock
  for color in used { spare[color] -= 1 }
  spare
}

// Returns none if too few threads are left to finish the setup.
fn best_score(costs: Costs, stock: [Size], colors: [Color]) -> Int? {
  proved require every row in costs { row.size == stock.size }
  claim every setup: List<Color> {
    if setup.size == costs.size and is_within_stock(setup, stock) and colors.is_prefix_of(setup) {
      result is some(best) and best <= total_cost(costs, setup)
    }
  }

  claim if colors.size == costs.size and result is some(best) { best == total_cost(costs, colors) }

  spare = spare_threads(stock, colors)
  rest = least_cost(costs[colors.size..], spare)
  prove every setup: List<Color> {
    if setup.size == costs.size and is_within_stock(setup, stock) and colors.is_prefix_of(setup) {
      rest is some(least) and least + total_cost(costs, colors) <= total_cost(costs, setup)
    }
  } by {
    prove setup == colors + setup[colors.size..]
    prove is_within_stock(setup[colors.size..], spare)
    assignment.costs_add_up(costs, setup, colors.size)
  }

  var score = try rest
  for thread, color in colors {
    invariant score == (rest else 0) + total_cost(costs, colors[..thread])

    score += costs[thread][color]
  }

  score
}

// Returns the best `wanted` setups, or all of them if fewer different cords can be made.
pub fn best_setups(problem: Problem, wanted: Int) -> Ranking {
  require wanted >= 0
  claim identical(result.problem, problem) and result.entries.size <= wanted

  stock = problem.stock
  alignments = problem.surface.distinct_places().map(origin => costs_at(problem, origin))
  var queue = Heap<Partial>()
  for alignment, costs in alignments {
    score = best_score(costs, stock, []) else continue
    queue.push(Partial { best_score: score, alignment, colors: [] }, is_before)
  }

  var found = Ranking(problem)
  while found.entries.size < wanted {
    invariant every partial in queue.items() { is_within_stock(partial.colors, stock) }

    next = queue.pop(is_before) else break
    if next.colors.size == problem.surface.thread_count {
      found.add(next.colors)
      continue
    }

    for color, count in stock {
      if next.colors.count(used => used == color) >= count { continue }
      colors = next.colors + [Color(color)]
      score = best_score(alignments[next.alignment], stock, colors) else continue
      queue.push(Partial { best_score: score, alignment: next.alignment, colors }, is_before)
    }
  }

  found
}
