// Why `least_cost` finds the least.
//
// Suppose that each color had a price, which is 0 unless it's used up, and that each thread is
// content: no other color is cheaper for it once prices are added. No choice could pay more in
// prices than this one, so none can have lower costs. Each new thread raises the prices just enough
// to keep every thread content.
part of assignment

spec fn are_fair(prices: [Int], spare: [Size]) -> Bool {
  prices.size == spare.size and every color in 0..prices.size {
    prices[color] >= 0 and (prices[color] == 0 or spare[color] == 0)
  }
}

spec fn are_content(costs: [List<Size>], chosen: [Color], prices: [Int]) -> Bool {
  every thread, own in chosen {
    own < prices.size and every other in 0..prices.size {
      cost_of(costs, thread, own) + prices[own] <= cost_of(costs, thread, other) + prices[other]
    }
  }
}

// No chain is said to cost less than its changes do, or more than just taking its color does.
spec fn are_possible(costs: [List<Size>], chosen: [Color], chains: [Chain]) -> Bool {
  every color, chain in chains {
    chain.cost <= cost_of(costs, chosen.size, color)
      and if chain.last_changed is some(thread) {
        thread < chosen.size
          and chosen[thread] < chains.size
          and chain.cost - cost_of(costs, thread, color)
            >= chains[chosen[thread]].cost - cost_of(costs, thread, chosen[thread])
      } else {
        chain.cost == cost_of(costs, chosen.size, color)
      }
  }
}

// Changing this thread to any of the first `color_count` colors makes no cheaper chain.
spec fn gives_no_shortcut(
  costs: [List<Size>],
  chosen: [Color],
  chains: [Chain],
  thread: Int,
  color_count: Int,
) -> Bool {
  own = chosen.get(thread) else return false
  own < chains.size and color_count <= chains.size and every color in 0..color_count {
    chains[color].cost - cost_of(costs, thread, color)
      <= chains[own].cost - cost_of(costs, thread, own)
  }
}

// A color is worth at least what one more thread of it would have saved.
spec fn raised(prices: [Int], chains: [Chain], extra: Int) -> List<Int> {
  opaque

  require prices.size == chains.size
  claim result.size == prices.size
  claim every color in 0..prices.size {
    result[color] == max(prices[color], extra - chains[color].cost)
  }

  range_list(0, prices.size).map(color => max(prices[color], extra - chains[color].cost))
}

proof fn changing_one_color(costs: [List<Size>], chosen: [Color], thread: Int, color: Color) {
  require 0 <= thread < chosen.size
  claim total_cost(costs, chosen.with_item_at(thread, color))
    == total_cost(costs, chosen)
      - cost_of(costs, thread, chosen[thread])
      + cost_of(costs, thread, color)
}

proof fn adding_one_color(costs: [List<Size>], chosen: [Color], color: Color) {
  claim total_cost(costs, chosen + [color])
    == total_cost(costs, chosen) + cost_of(costs, chosen.size, color)
}

spec fn paid(prices: [Int], colors: [Color]) -> Int {
  colors.sum(color => prices.get(color) else 0)
}

proof fn fewer_pay_less(prices: [Int], fewer: [Color], more: [Color]) {
  require every color, price in prices {
    price == 0
      or (price > 0 and fewer.count(each => each == color) <= more.count(each => each == color))
  }

  decreases fewer.size
  claim paid(prices, fewer) <= paid(prices, more)

  if fewer.size > 0 {
    if more.find_where(each => each == fewer[0]) is some(at) {
      fewer_pay_less(prices, fewer.without(0), more.without(at))
    } else {
      fewer_pay_less(prices, fewer.without(0), more)
    }
  }
}

proof fn stock_runs_out(stock: [Size], chosen: [Color], spare: [Size]) {
  require leaves(stock, chosen, spare), every count in spare { count == 0 }
  claim every choice: List<Color> {
    if is_within_stock(choice, stock) { choice.size <= chosen.size }
  } by {
    ones = stock.map(_ => 1)
    fewer_pay_less(ones, choice, chosen)
    prove paid(ones, choice) == choice.size
  }
}

proof fn content_is_cheapest(
  costs: [List<Size>],
  stock: [Size],
  chosen: [Color],
  spare: [Size],
  prices: [Int],
  choice: [Color],
) {
  require leaves(stock, chosen, spare), are_fair(prices, spare), are_content(costs, chosen, prices)
  require choice.size == chosen.size, is_within_stock(choice, stock)
  claim total_cost(costs, chosen) <= total_cost(costs, choice)

  fewer_pay_less(prices, choice, chosen)
  content_is_cheapest_with_prices(costs, chosen, prices, choice)
}

proof fn content_is_cheapest_with_prices(
  costs: [List<Size>],
  chosen: [Color],
  prices: [Int],
  choice: [Color],
) {
  require are_content(costs, chosen, prices)
  require choice.size == chosen.size, every color in choice { color < prices.size }
  claim total_cost(costs, chosen) + paid(prices, chosen)
    <= total_cost(costs, choice) + paid(prices, choice)

  if chosen.size > 0 {
    last = chosen.size - 1
    content_is_cheapest_with_prices(costs, chosen[..last], prices, choice[..last])
    adding_one_color(costs, choice[..last], choice[last])
  }
}

pub proof fn costs_add_up(costs: [List<Size>], colors: [Color], count: Int) {
  require 0 <= count <= colors.size <= costs.size
  claim total_cost(costs, colors)
    == total_cost(costs, colors[..count]) + total_cost(costs[count..], colors[count..])

  if count < colors.size {
    last = colors.size - 1
    costs_add_up(costs, colors[..last], count)
  }
}
