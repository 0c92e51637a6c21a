// The cheapest way to give each thread a color when there are only so many threads of each.
//
// This is a minimum-cost flow. Threads are added one at a time, each by the cheapest chain of
// changes: the new thread takes a color, a thread that had it takes another, and so on until one
// takes a color that has a thread to spare.
part proofs/assignment

import ./cord { Color, is_within_stock, leaves }
import ./disk { Thread }

pub spec fn cost_of(costs: [List<Size>], thread: Int, color: Int) -> Int {
  row = costs.get(thread) else return 0
  row.get(color) else 0
}

// The cost of giving the first threads these colors.
pub spec fn total_cost(costs: [List<Size>], colors: [Color]) -> Int {
  range_list(0, colors.size).sum(thread => cost_of(costs, thread, colors[thread]))
}

// The cheapest known chain that uses up one more thread of some color. `last_changed` is the thread
// that takes that color, or none if it's the new thread.
data Chain { cost: Int, last_changed: Thread? }

// Returns the cheapest chain that ends at each color, for the first thread that isn't in `chosen`.
fn cheapest_chains(costs: [List<Size>], chosen: [Color]) -> List<Chain> {
  proved require chosen.size < costs.size
  proved require every row in costs { row.size == costs[chosen.size].size }
  claim result.size == costs[chosen.size].size
  claim are_possible(costs, chosen, result)
  claim every thread in 0..chosen.size {
    gives_no_shortcut(costs, chosen, result, thread, result.size)
  }

  var chains = costs[chosen.size].map(cost => Chain { cost, last_changed: none })

  // `chosen` is as cheap as it can be, so no cycle of changes saves anything, and this ends.
  var has_improved = true
  while has_improved {
    has_improved = false
    for thread, current in chosen {
      invariant has_improved or every earlier in 0..thread {
        gives_no_shortcut(costs, chosen, chains, earlier, chains.size)
      }

      cost_to_release = chains[current].cost - costs[thread][current]
      for color, cost in costs[thread] {
        if cost_to_release + cost < chains[color].cost {
          chains[color] = Chain { cost: cost_to_release + cost, last_changed: thread }
          has_improved = true
        }
      }
    }
  }

  chains
}

// `costs[thread][color]` is the cost of giving that thread that color. Returns the least total, or
// none if there are too few threads in stock.
pub fn least_cost(costs: [List<Size>], stock: [Size]) -> Int? {
  proved require every row in costs { row.size == stock.size }
  claim every choice: List<Color> {
    if choice.size == costs.size and is_within_stock(choice, stock) {
      result is some(least) and least <= total_cost(costs, choice)
    }
  }

  claim if result is some(least) {
    any choice: List<Color> {
      choice.size == costs.size
        and is_within_stock(choice, stock)
        and least == total_cost(costs, choice)
    }
  }

  var chosen = List<Color>(), spare = copy stock, total = 0
  spec var prices: List<Int> = stock.map(_ => 0)
  while chosen.size < costs.size {
    invariant chosen.size <= costs.size and total == total_cost(costs, chosen)
    invariant are_fair(prices, spare) and are_content(costs, chosen, prices)

    // No chain can beat the thread's own cheapest color, if there's one of those to spare.
    row = costs[chosen.size]
    if row.find_min_by(cost => cost) is some(cheapest) and spare[cheapest] > 0 {
      total += row[cheapest]
      spare[cheapest] -= 1
      proof adding_one_color(costs, chosen, cheapest)
      chosen.push(cheapest)
      continue
    }

    chains = cheapest_chains(costs, chosen)
    available = List.filled_by(spare.size, color => Color(color)).filter(color => spare[color] > 0)
    proof if available.is_empty() { stock_runs_out(stock, chosen, spare) }
    var color = try available.min_by(each => chains[each].cost)
    spec extra = chains[color].cost
    prove every other in 0..spare.size { spare[other] == 0 or extra <= chains[other].cost }
    spec prices = raised(prices, chains, extra)
    total += chains[color].cost
    spare[color] -= 1
    spec before = chosen
    while chains[color].last_changed is some(thread) {
      invariant chosen.size == before.size and color < stock.size
      invariant total == total_cost(costs, chosen) + chains[color].cost
      invariant leaves(stock, chosen + [color], spare)
      invariant prices[color] == extra - chains[color].cost and are_content(costs, chosen, prices)

      proof changing_one_color(costs, chosen, thread, color)
      color = replace(edit chosen[thread], color)
    }

    // At the new prices, no other color would be cheaper for the new thread.
    prove every other in 0..prices.size {
      cost_of(costs, chosen.size, color) + prices[color]
        <= cost_of(costs, chosen.size, other) + prices[other]
    }

    proof adding_one_color(costs, chosen, color)
    chosen.push(color)
  }

  prove every choice: List<Color> {
    if choice.size == costs.size and is_within_stock(choice, stock) {
      total <= total_cost(costs, choice)
    }
  } by {
    content_is_cheapest(costs, stock, chosen, spare, prices, choice)
  }

  total
}
