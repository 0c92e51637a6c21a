// Lemmas about counting round a circle, for the proofs about the disk and the cord.

pub proof fn wraps_at_any_time(start: Int, distance: Int, size: Int) {
  require size > 0
  claim (start.floor_mod(size) + distance).floor_mod(size) == (start + distance).floor_mod(size)
}

// Numbers that rise by at least `size` each time.
proof fn rises_add_up(values: [Int], size: Int, from: Int, to: Int) {
  require 0 <= from <= to < values.size
  require every at in 1..values.size { values[at] - values[at - 1] >= size }
  decreases to
  claim values[to] - values[from] >= (to - from) * size

  if from < to { rises_add_up(values, size, from, to - 1) }
}

// Rising numbers that are whole laps apart, and span fewer laps than there are numbers, skip no
// lap.
pub proof fn no_lap_is_skipped(values: [Int], size: Int) {
  require size > 0, every value in values { 0 <= value < values.size * size }
  require every at in 1..values.size {
    values[at] > values[at - 1] and (values[at] - values[at - 1]).floor_mod(size) == 0
  }

  claim every at in 1..values.size { values[at] - values[at - 1] == size } by {
    rises_add_up(values, size, 0, at - 1)
    rises_add_up(values, size, at, values.size - 1)
  }
}

pub proof fn whole_laps(laps: Int, size: Int, rest: Int) {
  require size > 0, laps >= 0, rest >= 0
  claim (laps * size + rest) / size == laps + rest / size
  claim (laps * size + rest).floor_mod(size) == rest.floor_mod(size)
}

pub proof fn laps_add_up(a: Int, b: Int, size: Int) {
  require size > 0, a.floor_mod(size) == 0, b.floor_mod(size) == 0
  claim (a - b).floor_mod(size) == 0 and (b - a).floor_mod(size) == 0
}

pub proof fn laps_apart(a: Int, b: Int, size: Int) {
  require size > 0
  claim (a.floor_mod(size) == b.floor_mod(size)) == ((a - b).floor_mod(size) == 0)
}
