// Finds a cord's hand, and each stitch's spiral, by where the moves start on the real disk.
part proofs/spirals, proofs/like_cycles

import ./disk { SlotCount, Thread }
import ./remainders
import ./surface { Hand }

// One move of a cross, as it was made. `start` and `end` are the slots of the real disk that the
// thread moved between.
pub data Crossing { thread: Thread, start: Int, end: Int }

// The crosses that are made until every thread is back in its own slot, as the braider holds the
// disk. By then she has turned it by `turned` slots, so the next cycle's moves start that much
// further clockwise.
pub data Cycle { slot_count: SlotCount, crosses: List<List<Crossing>>, turned: Int }
  where crosses.size > 0 and every cross in crosses {
    cross.size > 0 and every crossing in cross { 0 <= crossing.start < slot_count }
  }

// The cross that's made at any step of the endless cord.
pub spec fn Cycle.cross(self, step: Int) -> [Crossing] { @crosses[step.floor_mod(@crosses.size)] }

// How much further round the real disk it's made than it was in the first cycle.
pub spec fn Cycle.drift(self, step: Int) -> Int { step / @crosses.size * @turned }

// Where its moves start on the real disk, give or take whole turns.
spec fn Cycle.starts(self, step: Int) -> List<Int> {
  @cross(step).map(crossing => crossing.start + @drift(step))
}

// How far it is along the rim, going clockwise for the right hand and counterclockwise for the
// left.
spec fn along(slot_count: SlotCount, way: Hand, from: Int, to: Int) -> Int {
  if way == :right { (to - from).floor_mod(slot_count) } else { (from - to).floor_mod(slot_count) }
}

fn distance(slot_count: SlotCount, way: Hand, from: Int, to: Int) -> Int {
  claim result == along(slot_count, way, from, to)

  (way.sign * (to - from)).floor_mod(slot_count)
}

fn starts_of(cross: [Crossing]) -> List<Int> { cross.map(crossing => crossing.start) }

// If the rim is cut into an equal sector for each start, no two starts are in one slot, and any two
// are a whole number of sectors apart.
spec fn is_even(slot_count: SlotCount, starts: [Int]) -> Bool {
  starts.all_distinct(start => start) and every a in starts {
    every b in starts { are_sectors_apart(slot_count, starts.size, a, b) }
  }
}

spec fn are_sectors_apart(slot_count: SlotCount, sector_count: Int, a: Int, b: Int) -> Bool {
  opaque

  (a * sector_count - b * sector_count).floor_mod(slot_count) == 0
}

fn is_evenly_spaced(slot_count: SlotCount, starts: [Int]) -> Bool {
  claim if every start in starts { 0 <= start < slot_count } {
    result == is_even(slot_count, starts)
  }

  sorted = starts.sorted()
  proof even_means_equal_gaps(slot_count, sorted)
  every index in 1..sorted.size {
    (sorted[index] - sorted[index - 1]) * sorted.size == slot_count
  }
}

fn least_distance(slot_count: SlotCount, way: Hand, from: Int, slots: [Int]) -> Int {
  slots.map(slot => distance(slot_count, way, from, slot)).min() else panic("a cross has moves")
}

// Going this way reaches one of the slots sooner than going the other way reaches any.
spec fn is_shorter(slot_count: SlotCount, way: Hand, from: Int, slots: [Int]) -> Bool {
  any ahead in slots {
    every behind in slots {
      along(slot_count, way, from, ahead) < along(slot_count, way, behind, from)
    }
  }
}

// The way to the nearest of the slots, or none if both ways are equally near.
fn shorter_way(slot_count: SlotCount, from: Int, slots: [Int]) -> Hand? {
  claim (result == :right) == is_shorter(slot_count, :right, from, slots)
  claim (result == :left) == is_shorter(slot_count, :left, from, slots)

  clockwise = least_distance(slot_count, :right, from, slots)
  counterclockwise = least_distance(slot_count, :left, from, slots)
  if clockwise == counterclockwise { return none }
  if clockwise < counterclockwise { :right } else { :left }
}

// How far apart two slots are, by the shorter way around.
spec fn gap(slot_count: SlotCount, a: Int, b: Int) -> Int {
  min((a - b).floor_mod(slot_count), (b - a).floor_mod(slot_count))
}

// Ranks slots by how near they are to one that's `offset` slots behind them. Of two that are
// equally near, the one that lies the hand's way comes first.
spec fn remoteness(slot_count: SlotCount, hand: Hand, offset: Int) -> Int {
  opaque

  ahead = along(slot_count, hand, 0, offset)
  behind = along(slot_count, hand, offset, 0)
  if ahead <= behind { 2 * ahead } else { 2 * behind + 1 }
}

spec fn is_nearest(
  slot_count: SlotCount,
  hand: Hand,
  from: Int,
  starts: [Int],
  chosen: Int,
) -> Bool {
  starts.has(chosen) and every start in starts {
    remoteness(slot_count, hand, chosen - from) <= remoteness(slot_count, hand, start - from)
  }
}

// The start that's nearest to `from` along the rim. A tie goes the hand's way.
fn nearest(slot_count: SlotCount, hand: Hand, from: Int, starts: [Int]) -> Int {
  claim is_nearest(slot_count, hand, from, starts, result)
  claim every start in starts {
    gap(slot_count, from, result) <= gap(slot_count, from, start)
  }

  claim every start in starts {
    if gap(slot_count, from, start) == gap(slot_count, from, result) {
      along(slot_count, hand, from, result) <= along(slot_count, hand, from, start)
    }
  }

  starts.min_by(start => {
    ahead = distance(slot_count, hand, from, start)
    (min(ahead, distance(slot_count, hand, start, from)), ahead)
  }) else panic("a cross has moves")
}

// The way from the first move to the next cross, or failing that, the way that the move itself
// goes. There's none if that move goes straight across.
spec fn Cycle.first_way(self) -> Hand? {
  first = try @cross(0).first()
  if is_shorter(@slot_count, :right, first.start, @starts(1)) { return :right }
  if is_shorter(@slot_count, :left, first.start, @starts(1)) { return :left }
  if is_shorter(@slot_count, :right, first.start, [first.end]) { return :right }
  if is_shorter(@slot_count, :left, first.start, [first.end]) { return :left }
  none
}

fn Cycle.hand(self) -> Hand {
  claim result == (@first_way() else :right)

  first = @crosses[0][0]
  next_starts = if @crosses.get(1) is some(next) {
    starts_of(next)
  } else {
    starts_of(@crosses[0]).map(start => start + @turned)
  }

  prove next_starts == @starts(1)
  shorter_way(@slot_count, first.start, next_starts)
    else shorter_way(@slot_count, first.start, [first.end])
    else :right
}

// Where the first spiral's move starts at each step.
spec fn Cycle.lead(self, hand: Hand, step: Int) -> Int {
  opaque

  if step <= 0 { return @starts(0).first() else 0 }
  last = @lead(hand, step - 1)
  starts = @starts(step)
  starts.first_where(start => is_nearest(@slot_count, hand, last, starts, start)) else 0
}

// Each spiral has the thread whose move starts that many sectors on from the first spiral's, going
// the hand's way.
spec fn is_in_order(
  slot_count: SlotCount,
  hand: Hand,
  lead: Int,
  cross: [Crossing],
  starts: [Int],
  threads: [Thread],
) -> Bool {
  threads.size == cross.size and starts.size == cross.size and every spiral, thread in threads {
    any index in 0..cross.size {
      cross[index].thread == thread
        and along(slot_count, hand, lead, starts[index]) * cross.size == spiral * slot_count
    }
  }
}

spec fn Cycle.makes_step(self, hand: Hand, step: Int, threads: [Thread]) -> Bool {
  opaque

  is_in_order(@slot_count, hand, @lead(hand, step), @cross(step), @starts(step), threads)
}

// Repeating `steps` gives the right threads at every step, however long the cord is.
pub spec fn Cycle.makes(self, hand: Hand, steps: [List<Thread>]) -> Bool {
  steps.size > 0 and every step: Size { @makes_step(hand, step, steps[step % steps.size]) }
}

pub spec fn Cycle.is_even(self) -> Bool {
  every cross in @crosses { is_even(@slot_count, cross.map(crossing => crossing.start)) }
}

fn threads_in_order(
  slot_count: SlotCount,
  hand: Hand,
  lead: Int,
  cross: [Crossing],
) -> List<Thread> {
  spec starts = cross.map(crossing => crossing.start)
  proved require is_even(slot_count, starts) and starts.has(lead)
  proved require every start in starts { 0 <= start < slot_count }
  claim is_in_order(slot_count, hand, lead, cross, starts, result)

  in_order = cross.sorted_by(crossing => distance(slot_count, hand, lead, crossing.start))
  proof sorted_by_sectors(slot_count, hand, lead, in_order)
  in_order.map(crossing => crossing.thread)
}

// The thread on each spiral at each step, until the pattern repeats. That can take several cycles,
// since a cycle may leave the first spiral on another move. No two spirals ever take the same move,
// so it comes back to the first one.
fn Cycle.follow_spirals(self, hand: Hand) -> List<List<Thread>> {
  proved require @is_even()
  claim @makes(hand, result)

  first_starts = starts_of(@crosses[0])
  var steps = List<List<Thread>>(), last_start = first_starts[0]
  spec var cycles = 0
  proof @first_lead(hand)
  loop {
    invariant cycles >= 0 and steps.size == cycles * @crosses.size
    invariant last_start + cycles * @turned == @lead(hand, steps.size - 1)

    for index, cross in @crosses {
      invariant last_start + cycles * @turned == @lead(hand, steps.size - 1)

      spec from = last_start
      last_start = nearest(@slot_count, hand, last_start, starts_of(cross))
      proof @next_lead(hand, cycles, index, from, last_start)
      threads = threads_in_order(@slot_count, hand, last_start, cross)
      proof @next_step(hand, cycles, index, last_start, threads)
      steps.push(threads)
    }

    // Moving this start back is the same as moving all of the next cycle's on.
    last_start -= @turned
    spec cycles += 1
    next_start = nearest(@slot_count, hand, last_start, first_starts)
    if next_start == first_starts[0] {
      proof @next_lead(hand, cycles, 0, last_start, next_start)
      prove every step: Size { @makes_step(hand, step, steps[step % steps.size]) } by {
        @step_repeats(hand, cycles, steps, step)
      }

      return steps
    }
  }
}

// The whole of README.md's rule for the hand and the spirals.
pub spec fn Cycle.is_arranged_as(self, hand: Hand, steps: [List<Thread>]) -> Bool {
  if @is_even() {
    hand == (@first_way() else :right) and @makes(hand, steps)
  } else {
    hand == :right and steps == @crosses.map(cross => cross.map(crossing => crossing.thread))
  }
}

// Returns the cord's hand, and the thread on each spiral at each step. If any cross is unevenly
// spaced, the cord is right-handed, and the moves go to the spirals in the order that they're
// listed.
pub fn Cycle.arrange(self) -> (Hand, List<List<Thread>>) {
  claim @is_arranged_as(result.0, result.1)
  claim result.1[0].size == @crosses[0].size

  if not @crosses.all(cross => is_evenly_spaced(@slot_count, starts_of(cross))) {
    return (:right, @crosses.map(cross => cross.map(crossing => crossing.thread)))
  }

  hand = @hand()
  (hand, @follow_spirals(hand))
}

// Whether these are the same real slot, or with `is_mirrored`, each other's mirror image.
spec fn corresponds(slot_count: SlotCount, a: Int, b: Int, is_mirrored: Bool) -> Bool {
  opaque

  (a - if is_mirrored { -1 - b } else { b }).floor_mod(slot_count) == 0
}

// At every step, the same threads leave corresponding real slots, and the first move's ends
// correspond too. The cycles may be of different lengths, and turn the disk differently.
spec fn Cycle.moves_like(self, other: Cycle, is_mirrored: Bool) -> Bool {
  @slot_count == other.slot_count
    and corresponds(@slot_count, @crosses[0][0].end, other.crosses[0][0].end, is_mirrored)
    and every step: Size { @crosses_like(other, step, is_mirrored) }
}

spec fn Cycle.crosses_like(self, other: Cycle, step: Int, is_mirrored: Bool) -> Bool {
  @cross(step).map(crossing => crossing.thread)
      == other.cross(step).map(crossing => crossing.thread)
    and all_correspond(@slot_count, @starts(step), other.starts(step), is_mirrored)
}

spec fn all_correspond(slot_count: SlotCount, a: [Int], b: [Int], is_mirrored: Bool) -> Bool {
  a.size == b.size
    and every index in 0..a.size { corresponds(slot_count, a[index], b[index], is_mirrored) }
}

spec fn repeat_alike(a: [List<Thread>], b: [List<Thread>]) -> Bool {
  a.size > 0 and b.size > 0 and every step: Size { a[step % a.size] == b[step % b.size] }
}

pub proof fn turning_never_changes_the_cord(a: Cycle, b: Cycle) {
  require a.is_even(), b.is_even(), a.moves_like(b, false)
  claim a.arrange().0 == b.arrange().0 and repeat_alike(a.arrange().1, b.arrange().1)

  first_ways_correspond(a, b, false)
  cords_correspond(a, b, a.arrange().0, a.arrange().1, b.arrange().1, false)
}

// The same steps with the other hand are the mirror image, by `surface.hands_are_mirror_images`.
pub proof fn mirroring_only_changes_the_hand(a: Cycle, b: Cycle) {
  require a.is_even(), b.is_even(), a.moves_like(b, true), a.first_way() is not none
  claim a.arrange().0 != b.arrange().0 and repeat_alike(a.arrange().1, b.arrange().1)

  first_ways_correspond(a, b, true)
  cords_correspond(a, b, a.arrange().0, a.arrange().1, b.arrange().1, true)
}
