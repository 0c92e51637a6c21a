import ./samples { round_braid, sketch_of }

test "a sketch is found wherever it lies on the cord" {
  // Thread 3 makes the third stitch of the first spiral.
  spot = sketch_of(["1"])
  expect spot.best_fit(round_braid(8), [0, 0, 0, 1, 0, 0, 0, 0])
    == Fit { origin: Place { step: 2, spiral: 0 }, mismatches: 0 }
}

test "a sketch may lie across the end of the repeat" {
  surface = Surface(4, 2, [[0], [1], [2], [3]])
  expect sketch_of(["12"]).best_fit(surface, [2, 0, 0, 1])
    == Fit { origin: Place { step: 3, spiral: 0 }, mismatches: 0 }
}

test "a dot never counts, and a thread counts once for each of its wrong stitches" {
  surface = Surface(2, 2, [[0], [1]])
  expect sketch_of(["1.", ".1", "01"]).best_fit(surface, [0, 0]).mismatches == 3
  expect sketch_of(["..", ".."]).best_fit(surface, [0, 0]).mismatches == 0
}

fn on_background(rows: [Text]) -> Sketch { Sketch { ..sketch_of(rows), background: 0 } }

test "a thread under a dot can stray, and one under a colored cell can't, even if it mismatches" {
  surface = Surface(4, 4, [[0], [1], [2], [3]])
  origin = Place { step: 0, spiral: 0 }
  expect on_background(["1.0"]).strays(surface, [1, 2, 2, 0], origin) == [1]
  expect on_background(["..."]).strays(surface, [1, 2, 2, 0], origin) == [0, 1, 2]
  expect sketch_of(["1.0"]).strays(surface, [1, 2, 2, 0], origin).is_empty()
}

test "strays decide among the alignments with the fewest mismatches" {
  surface = Surface(4, 4, [[0], [1], [2], [3]])
  expect on_background(["1"]).best_fit(surface, [0, 0, 2, 0])
    == Fit { origin: Place { step: 2, spiral: 0 }, mismatches: 1, strays: 0 }
}

test "no saving in strays outweighs a mismatch" {
  // At the first stitch, there would be one mismatch and one stray.
  surface = Surface(4, 3, [[0], [1], [2], [3], [3], [3]])
  expect on_background(["111"]).best_fit(surface, [1, 2, 1, 1])
    == Fit { origin: Place { step: 2, spiral: 0 }, mismatches: 0, strays: 2 }
}
