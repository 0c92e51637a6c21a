// Lemmas about where moves start on the real disk.
part of spirals

proof fn even_means_equal_gaps(slot_count: Count, sorted: [Int]) {
  require every index in 1..sorted.size { sorted[index - 1] <= sorted[index] }

  spec has_equal_gaps = every index in 1..sorted.size {
    (sorted[index] - sorted[index - 1]) * sorted.size == slot_count
  }

  claim if every start in sorted { 0 <= start < slot_count } {
    is_even(slot_count, sorted) == has_equal_gaps
  }

  scaled = sorted.map(start => start * sorted.size)
  if has_equal_gaps {
    prove every index in 0..sorted.size { scaled[index] == scaled[0] + index * slot_count } by {
      remainders.equal_rises_add_up(scaled, slot_count, index)
    }

    prove every a in 0..sorted.size {
      every b in 0..sorted.size {
        (a == b or sorted[a] != sorted[b])
          and are_sectors_apart(slot_count, sorted.size, sorted[a], sorted[b])
      }
    } by {
      prove scaled[a] - scaled[b] == (a - b) * slot_count
    }
  } else {
    if is_even(slot_count, sorted) and every start in sorted { 0 <= start < slot_count } {
      remainders.no_lap_is_skipped(scaled, slot_count)
    }
  }
}
