type ZeroToFour = Size where it <= 4

fn try_every_choice(costs: [List<Size>], stock: [Size]) -> Int? {
  if costs.is_empty() { return 0 }
  var totals = List<Int>()
  for color, count in stock {
    if count == 0 { continue }
    var rest = copy stock
    rest[color] -= 1
    if try_every_choice(costs[1..], rest) is some(total) { totals.push(costs[0][color] + total) }
  }

  totals.min()
}

test "a thread gives up a scarce color to one that needs it more" {
  expect least_cost([[0, 1, 9], [9, 0, 1], [0, 9, 9]], [1, 1, 1]) == 2
}

test "there's no answer with too few threads" {
  expect least_cost([[0, 0], [0, 0]], [1, 0]) is none
}

test "the least cost is the least of every choice" (
  rows: [[ZeroToFour; 4]; 6],
  counts: [ZeroToFour; 4],
) {
  costs = rows.map(row => row.map(cost => Size(cost)))
  stock = counts.map(count => Size(count))
  expect least_cost(costs, stock) == try_every_choice(costs, stock)
}
