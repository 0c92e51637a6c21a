import ./samples { problem_of, sketch_of }

test "setups are sorted by mismatches, ties keep their order, and a rotation is dropped" {
  surface = Surface(4, 4, [[0], [1], [2], [3]])
  var ranking = Ranking(problem_of(surface, sketch_of(["1100"]), [4, 4]))
  ranking.add([0, 0, 0, 0])
  ranking.add([0, 1, 1, 0])
  ranking.add([1, 0, 1, 0])
  ranking.add([1, 1, 0, 0])
  ranking.add([0, 0, 0, 1])
  expect ranking.entries.map(entry => entry.setup)
    == [[0, 1, 1, 0], [0, 0, 0, 1], [0, 0, 0, 0], [1, 0, 1, 0]]
  expect ranking.entries.map(entry => entry.fit.mismatches) == [0, 1, 2, 2]
}

test "setups with as many mismatches are sorted by strays" {
  surface = Surface(4, 4, [[0], [1], [2], [3]])
  spot = Sketch { ..sketch_of(["1"]), background: 0 }
  var ranking = Ranking(problem_of(surface, spot, [4, 4]))
  ranking.add([0, 0, 0, 0])
  ranking.add([1, 1, 1, 1])
  ranking.add([0, 1, 0, 0])
  expect ranking.entries.map(entry => entry.fit.score()) == [(0, 0), (0, 3), (1, 0)]
}
