import ./samples { round_braid }

// The same colors, on a disk that has been turned by this many threads.
fn turned(setup: [Color], distance: Size) -> List<Color> {
  List.filled_by(setup.size, thread => setup[(thread + distance) % setup.size])
}

fn all_different() -> List<Color> { List.filled_by(16, thread => Color(thread)) }

test "half a turn of the starting disk gives the same cord" {
  expect is_same_cord(round_braid(16), all_different(), turned(all_different(), 8))
}

test "an eighth of a turn gives another cord, since the pairs are worked in another order" {
  expect not is_same_cord(round_braid(16), all_different(), turned(all_different(), 2))
}

test "a single spot is the same cord whichever thread makes it" {
  spot: List<Color> = [1, 0, 0, 0, 0, 0, 0, 0]
  expect is_same_cord(round_braid(8), spot, turned(spot, each(0..8)))
}

test "a mirror image is another cord" {
  expect not is_same_cord(Surface(3, 1, [[0], [1], [2]]), [0, 1, 2], [2, 1, 0])
}
