// The cheapest way to give each thread a color when there are only so many threads of each.
//
// This is a minimum-cost flow. Threads are added one at a time, each by the cheapest chain of
// changes: the new thread takes a color, a thread that had it takes another, and so on until one
// takes a color that has a thread to spare.
import ./cord { Color }
import ./disk { Thread }

// The cheapest known chain that uses up one more thread of some color. `last_changed` is the thread
// that takes that color, or none if it's the new thread.
data Chain { cost: Int, last_changed: Thread? }

// Returns the cheapest chain that ends at each color, for the first thread that isn't in `chosen`.
fn cheapest_chains(costs: [List<Size>], chosen: [Color]) -> List<Chain> {
  var chains = costs[chosen.size].map(cost => Chain { cost, last_changed: none })

  // `chosen` is as cheap as it can be, so no cycle of changes saves anything, and this ends.
  var has_improved = true
  while has_improved {
    has_improved = false
    for thread, current in chosen {
      cost_to_release = chains[current].cost - costs[thread][current]
      for color, cost in costs[thread] {
        if cost_to_release + cost < chains[color].cost {
          chains[color] = Chain { cost: cost_to_release + cost, last_changed: thread }
          has_improved = true
        }
      }
    }
  }

  chains
}

// `costs[thread][color]` is the cost of giving that thread that color. Returns the least total, or
// none if there are too few threads in stock.
pub fn least_cost(costs: [List<Size>], stock: [Size]) -> Int? {
  var chosen = List<Color>(), spare = copy stock, total = 0
  while chosen.size < costs.size {
    chains = cheapest_chains(costs, chosen)
    available = List.filled_by(spare.size, color => Color(color)).filter(color => spare[color] > 0)
    var color = try available.min_by(each => chains[each].cost)
    total += chains[color].cost
    spare[color] -= 1
    while chains[color].last_changed is some(thread) { color = replace(edit chosen[thread], color) }
    chosen.push(color)
  }

  total
}
