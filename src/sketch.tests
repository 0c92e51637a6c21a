import ./samples { round_braid, sketch_of }

test "a sketch is found wherever it lies on the cord" {
  // Thread 3 makes the third stitch of the first spiral.
  spot = sketch_of(["1"])
  expect spot.best_fit(round_braid(8), [0, 0, 0, 1, 0, 0, 0, 0])
    == Fit { origin: Place { step: 2, spiral: 0 }, mismatches: 0 }
}

test "a sketch may lie across the end of the repeat" {
  surface = Surface(4, 2, [[0], [1], [2], [3]])
  expect sketch_of(["12"]).best_fit(surface, [2, 0, 0, 1])
    == Fit { origin: Place { step: 3, spiral: 0 }, mismatches: 0 }
}

test "a dot never counts, and a thread counts once for each of its wrong stitches" {
  surface = Surface(2, 2, [[0], [1]])
  expect sketch_of(["1.", ".1", "01"]).best_fit(surface, [0, 0]).mismatches == 3
  expect sketch_of(["..", ".."]).best_fit(surface, [0, 0]).mismatches == 0
}
