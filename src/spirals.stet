// Decides which spiral each stitch belongs to, by where its move starts on the real disk.
import ./disk { Thread }
import ./surface { Count }

// `start` is the slot of the real disk that the thread was taken from.
pub data Stitch { thread: Thread, start: Int }

// The crosses that are made until every thread is back in its own slot, as the braider holds the
// disk. By then she has turned it by `turned` slots, so the next cycle's moves start that much
// further clockwise.
pub data Cycle { slot_count: Count, crosses: List<List<Stitch>>, turned: Int }

fn clockwise(slot_count: Count, from: Int, to: Int) -> Int { (to - from).floor_mod(slot_count) }

fn starts_of(cross: [Stitch]) -> List<Int> { cross.map(stitch => stitch.start) }

fn is_evenly_spaced(slot_count: Count, starts: [Int]) -> Bool {
  sorted = starts.sorted()
  every index in 1..sorted.size {
    (sorted[index] - sorted[index - 1]) * sorted.size == slot_count
  }
}

// The start that's nearest to `from` along the rim. A tie goes clockwise.
fn nearest(slot_count: Count, from: Int, starts: [Int]) -> Int {
  starts.min_by(start => {
    ahead = clockwise(slot_count, from, start)
    (min(ahead, slot_count - ahead), ahead)
  }) else panic("a cross has moves")
}

// The thread on each spiral at each step, until the pattern repeats. That can take several cycles,
// since a cycle may leave the first spiral on another move. No two spirals ever take the same move,
// so it comes back to the first one.
fn Cycle.follow_spirals(self) -> List<List<Thread>> {
  first_starts = starts_of(@crosses[0])
  var steps = List<List<Thread>>(), last_start = first_starts[0]
  loop {
    for cross in @crosses {
      last_start = nearest(@slot_count, last_start, starts_of(cross))
      in_order = cross.sorted_by(stitch => clockwise(@slot_count, last_start, stitch.start))
      steps.push(in_order.map(stitch => stitch.thread))
    }

    // Moving this start back is the same as moving all of the next cycle's on.
    last_start -= @turned
    if nearest(@slot_count, last_start, first_starts) == first_starts[0] { return steps }
  }
}

// If any cross is unevenly spaced, the moves go to the spirals in the order that they're listed.
pub fn Cycle.steps(self) -> List<List<Thread>> {
  if @crosses.all(cross => is_evenly_spaced(@slot_count, starts_of(cross))) {
    @follow_spirals()
  } else {
    @crosses.map(cross => cross.map(stitch => stitch.thread))
  }
}
