// Finds the best setups without trying them all.
//
// Once the sketch's alignment is chosen, each thread's color adds its own cost, so the best way to
// finish a half-colored disk can be worked out exactly. The search always extends the most
// promising one, over all alignments. So finished setups appear best first, and no time goes on a
// dead end.
part proofs/search

import ./assignment { cost_of, least_cost, total_cost }
import ./cord { Color, is_within_stock, keeps_fixes, leaves, looks_the_same }
import ./ranking { Entry, Problem, Ranking }
import ./sketch { Cell }
import ./surface { Place, Surface, Way }

// What each thread would cost in each color, at one alignment.
type Costs = List<List<Size>>

// `colors` are those of the first threads, and `best_score` is the least that any setup which
// starts with them costs at this alignment.
data Partial { best_score: Int, alignment: Size, colors: List<Color> }

// Ties go to the colors that are listed first. That order also finishes one setup before it starts
// on another, which keeps the queue short when there are very many ties.
fn is_before(a: Partial, b: Partial) -> Bool {
  (a.best_score, a.alignment, a.colors[..]) < (b.best_score, b.alignment, b.colors[..])
}

// A stray costs 1, so one mismatch costs more than it would for every thread to stray.
fn mismatch_cost(problem: Problem) -> Int { problem.surface.thread_count + 1 }

// Breaking a fix costs more than the worst score does.
fn broken_fix_cost(problem: Problem) -> Int {
  (problem.sketch.cells.size + 1) * mismatch_cost(problem)
}

// With the sketch at `origin`, a setup costs just what its score does, unless it breaks a fix.
spec fn is_cost_at(cost: Int, problem: Problem, setup: [Color], origin: Place) -> Bool {
  if not keeps_fixes(setup, problem.fixed) { return cost >= fix_weight(problem) }
  cost < fix_weight(problem)
    and cost == cost_of_score(problem, problem.sketch.score_at(problem.surface, setup, origin))
}

spec fn are_costs_at(costs: Costs, problem: Problem, origin: Place) -> Bool {
  costs.size == problem.surface.thread_count
    and (every row in costs { row.size == problem.stock.size })
    and every setup: List<Color> {
      if setup.size == costs.size and is_within_stock(setup, problem.stock) {
        is_cost_at(total_cost(costs, setup), problem, setup, origin)
      }
    }
}

// The mismatches that each thread would make in each color.
fn mismatches_at(problem: Problem, origin: Place) -> Costs {
  claim tallies(result, problem, origin, problem.sketch.cells)

  surface = problem.surface
  var costs: Costs = List.filled(surface.thread_count, List.filled(problem.stock.size, Size(0)))
  for done, cell in problem.sketch.cells {
    // Each cost counts the cells so far that lie on its thread and ask for another color.
    invariant tallies(costs, problem, origin, problem.sketch.cells[..done])

    thread = surface.thread_at(cell.place(surface, origin))
    spec before = costs
    for color in 0..problem.stock.size {
      invariant every each in 0..costs.size {
        every other in 0..problem.stock.size {
          costs[each][other]
            == before[each][other] + Int(each == thread and other < color and other != cell.color)
        }
      }

      if color != cell.color { costs[thread][color] += 1 }
    }
  }

  costs
}

fn costs_at(problem: Problem, origin: Place) -> Costs {
  claim are_costs_at(result, problem, origin)

  mismatches = mismatches_at(problem, origin)
  covered = problem.sketch.coverage(problem.surface, origin)
  costs = List.filled_by(problem.surface.thread_count, thread => {
    List.filled_by(problem.stock.size, color => {
      is_stray = problem.sketch.stands_out(color) and not covered[thread]
      breaks_fix = problem.fixed[thread] is some(fixed) and fixed != color
      penalty = if breaks_fix { broken_fix_cost(problem) } else { 0 }
      Size(penalty + mismatches[thread][color] * mismatch_cost(problem) + Int(is_stray))
    })
  })

  proof weights_are_costs(costs, problem, origin)
  costs
}

fn spare_threads(stock: [Size], used: [Color]) -> List<Size> {
  claim leaves(stock, used, result)

  var spare = copy stock
  for color in used { spare[color] -= 1 }
  spare
}

// Returns none if too few threads are left to finish the setup.
fn best_score(costs: Costs, stock: [Size], colors: [Color]) -> Int? {
  proved require every row in costs { row.size == stock.size }
  claim every setup: List<Color> {
    if setup.size == costs.size and is_within_stock(setup, stock) and colors.is_prefix_of(setup) {
      result is some(best) and best <= total_cost(costs, setup)
    }
  }

  claim if colors.size == costs.size and result is some(best) { best == total_cost(costs, colors) }

  spare = spare_threads(stock, colors)
  rest = least_cost(costs[colors.size..], spare)
  prove every setup: List<Color> {
    if setup.size == costs.size and is_within_stock(setup, stock) and colors.is_prefix_of(setup) {
      rest is some(least) and least + total_cost(costs, colors) <= total_cost(costs, setup)
    }
  } by {
    assignment.costs_add_up(costs, setup, colors.size)
  }

  var score = try rest
  for thread, color in colors {
    invariant score == (rest else 0) + total_cost(costs, colors[..thread])

    score += costs[thread][color]
  }

  score
}

// A disk with no colors yet, at each alignment.
fn first_partials(alignments: [Costs], stock: [Size]) -> Heap<Partial> {
  proved require every costs in alignments {
    every row in costs { row.size == stock.size }
  }

  claim is_sound(result.items(), alignments, stock)
  claim leads_to_every_setup(result.items(), alignments, stock)

  var queue = Heap<Partial>()
  for alignment, costs in alignments {
    invariant leads_to_every_setup(queue.items(), alignments[..alignment], stock)

    score = best_score(costs, stock, []) else continue
    enqueue(edit queue, Partial { best_score: score, alignment, colors: [] })
  }

  queue
}

fn enqueue(edit queue: Heap<Partial>, take partial: Partial) {
  proved require is_heap(queue.items(), is_before)
  claim is_heap(queue.items(), is_before)
  claim queue.items().has(old partial)
  claim every each in old queue.items() { queue.items().has(each) }
  claim every each in queue.items() { each == old partial or (old queue.items()).has(each) }

  proof order_is_valid(queue.items() + [partial])
  queue.push(partial, is_before)
}

// Queues each way to color one more thread.
fn extend(edit queue: Heap<Partial>, partial: Partial, alignments: [Costs], stock: [Size]) {
  proved require every costs in alignments {
    every row in costs { row.size == stock.size }
  }

  proved require partial.is_sound(alignments, stock) and is_sound(queue.items(), alignments, stock)
  claim is_sound(queue.items(), alignments, stock)
  claim every each in old queue.items() { queue.items().has(each) }
  claim stands_in_for(queue.items(), partial, alignments[partial.alignment], stock, stock.size)

  for color, count in stock {
    invariant is_sound(queue.items(), alignments, stock)
    invariant every each in old queue.items() { queue.items().has(each) }
    invariant stands_in_for(queue.items(), partial, alignments[partial.alignment], stock, color)

    if partial.colors.count(used => used == color) >= count { continue }
    colors = partial.colors + [Color(color)]
    score = best_score(alignments[partial.alignment], stock, colors) else continue
    enqueue(edit queue, Partial { best_score: score, alignment: partial.alignment, colors })
  }
}

// Returns the best `wanted` setups, or all of them if fewer different cords can be made.
pub fn best_setups(problem: Problem, wanted: Int) -> Ranking {
  require wanted >= 0
  claim identical(result.problem, problem) and result.entries.size <= wanted

  // A cord that the braider could make is left out only if the list is full, and nowhere does the
  // sketch fit that cord better than it fits one that's listed.
  claim every setup: List<Color> {
    every place: Place {
      if problem.allows(setup) and not result.lists(setup) {
        result.entries.size == wanted and every entry in result.entries {
          entry.fit.score() <= problem.sketch.score_at(problem.surface, setup, place)
        }
      }
    }
  }

  // Of the allowed setups that make a cord, none has a better score than the one that's listed.
  claim every setup: List<Color> {
    every place: Place {
      every entry in result.entries {
        if problem.allows(setup) and looks_the_same(problem.surface, entry.setup, setup) {
          entry.fit.score() <= problem.sketch.score_at(problem.surface, setup, place)
        }
      }
    }
  }

  stock = problem.stock
  origins = problem.surface.distinct_places(problem.fixed)
  alignments = origins.map(origin => costs_at(problem, origin))
  var queue = first_partials(alignments, stock), found = Ranking(problem)
  while found.entries.size < wanted {
    // The ranking is for this problem, and the queue leads to every setup that it still lacks.
    invariant identical(found.problem, problem) and found.entries.size <= wanted
    invariant is_sound(queue.items(), alignments, stock)
    invariant misses_nothing(found, queue.items(), alignments)

    spec waiting = queue.items()
    proof order_is_valid(waiting)
    next = queue.pop(is_before) else break
    prove is_first_of(next, queue.items(), waiting)

    // Every setup that's left breaks a fix.
    if next.best_score >= broken_fix_cost(problem) {
      proof stopping_misses_nothing(found, next, queue.items(), waiting, alignments, origins)
      break
    }

    if next.colors.size == problem.surface.thread_count {
      spec before = found
      spec finished = next
      found.add(next.colors)
      proof listing_misses_nothing(
        before,
        found,
        finished,
        queue.items(),
        waiting,
        alignments,
        origins[finished.alignment],
      )
    } else {
      spec rest = queue.items()
      extend(edit queue, next, alignments, stock)
      proof extending_misses_nothing(found, next, rest, waiting, queue.items(), alignments)
    }
  }

  spec to_come = if found.entries.size == wanted { queue.items() } else { [] }
  proof alignments_are_enough(found, to_come, alignments, origins)
  found
}
