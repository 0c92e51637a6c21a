// Lemmas about counting round a circle, for the proofs about the disk and the cord.

pub proof fn wraps_at_any_time(start: Int, distance: Int, size: Int) {
  require size > 0
  claim (start.floor_mod(size) + distance).floor_mod(size) == (start + distance).floor_mod(size)
}
