import ./disk { Thread }
import ./routines { Habits, Routine, mirrored }
import ./samples { disk_with, moves, round_braid }
import ./surface { Hand, Place }

test "the 8-thread round braid matches one that was worked by hand" {
  surface = round_braid(8)
  expect surface.around() == 4
  expect surface.steps == [[0, 4], [2, 6], [3, 7], [5, 1], [4, 0], [6, 2], [7, 3], [1, 5]]
}

test "in the 16-thread round braid, each spiral shows every thread once" {
  surface = round_braid(16)
  expect surface.around() == 8
  expect surface.steps.map(step => step[0])
    == [0, 2, 4, 6, 7, 9, 11, 13, 8, 10, 12, 14, 15, 1, 3, 5]
}

test "the threads are followed until each is home, and not just until the slots look the same" {
  surface = trace(disk_with(8, [1, 2, 3, 4, 5, 6, 7]), [:cross(moves([(3, 0)])), :turn(3)], 3)
  expect surface.steps == [[2], [5], [0], [3], [6], [1], [4]]
}

test "a collision in a later repeat is found" {
  actions: List<Action> = [:turn(1), :cross(moves([(0, 2)]))]
  expect trace(disk_with(8, [1, 2, 4]), actions, none) fails :bad_move(1, 2, :taken(2))
}

test "moves that make no cord are refused" {
  start = disk_with(8, [0, 4])
  out = Action.cross(moves([(0, 1)]))
  back = Action.slide(moves([(1, 0)]))
  both = Action.cross(moves([(0, 1), (4, 5)]))
  expect trace(start, [:turn(1)], none) fails :no_stitches
  expect trace(start, [out, back], none) fails :never_crosses(4)
  expect trace(start, [out, back, both], none) fails :uneven_cross(2, 1)
  expect trace(start, [both, :turn(1)], 3) fails :uneven_around(2)
}

// The first steps of the endless cord, however long its repeat is.
fn first_steps(surface: Surface, count: Size) -> List<List<Thread>> {
  List.filled_by(count, step => copy surface.steps[step % surface.steps.size])
}

test "how the disk is turned and the moves are listed never changes the cord" (
  routine: Routine,
  habits: Habits,
) {
  plain = trace(routine.start(), routine.actions(Habits {}), none)
  varied = trace(routine.start(), routine.actions(habits), none)
  expect varied.hand == plain.hand
  expect varied.steps_per_row == plain.steps_per_row

  // Two repeating patterns that agree for this long agree forever.
  length = plain.steps.size + varied.steps.size
  expect first_steps(varied, length) == first_steps(plain, length)
}

test "the pattern repeats only once the spirals are back on their first moves too" {
  // Each thread is home after one repeat, but has gone three quarters of the way to the other's
  // start.
  actions: List<Action> = [:cross(moves([(0, 3), (4, 7)])), :turn(3)]
  expect trace(disk_with(8, [0, 4]), actions, none).steps == [[0, 1], [1, 0]]
}

test "if any cross is unevenly spaced, the cord is right-handed and its spirals go as listed" {
  actions: List<Action> = [
    :cross(moves([(0, 7), (4, 2)])),
    :cross(moves([(2, 4), (7, 0)])),  // the uneven one
    :cross(moves([(4, 3), (0, 7)])),
    :slide(moves([(3, 4), (7, 0)])),
  ]
  surface = trace(disk_with(8, [0, 4]), actions, none)
  expect surface.hand == :right
  expect surface.steps == [[0, 1], [1, 0], [1, 0]]
}

// The thread that's seen this many rows below `origin`, and this many half stitches to its right.
fn seen(surface: Surface, origin: Place, row: Int, halves: Int) -> Thread {
  surface.thread_at(surface.offset(origin, row, halves.floor_div(2)))
}

test "mirrored moves on a mirrored setup give the mirror-image cord" (
  routine: Routine,
  habits: Habits,
  step: u8,
) {
  if routine.has_hand_from_straight_move() { return }
  cord = trace(routine.start(), routine.actions(habits), none)
  (start, actions) = mirrored(routine.start(), routine.actions(habits))
  image = trace(start, actions, none)
  expect image.hand != cord.hand

  origin = Place { step, spiral: 0 }
  for row in -2..4 {
    for column in 0..cord.around() {
      halves = 2 * column + row.floor_mod(2)
      expect seen(image, origin, row, halves) == seen(cord, origin, row, -halves)
    }
  }
}

// One thread on 8 slots crosses from the top to `to`, and its next cross starts at `next`.
fn hand_of(to: Slot, next: Slot) -> Hand {
  actions: List<Action> = [:cross(moves([(0, to)])), :slide(moves([(to, next)])), :turn(next)]
  trace(disk_with(8, [0]), actions, none).hand
}

test "the way to the next cross gives the hand, whichever way the move goes" {
  to = each(2, 4, 6)
  expect hand_of(to, 3) == :right
  expect hand_of(to, 5) == :left
}

test "if the next cross is opposite or in the same slot, the first move gives the hand" {
  next = each(0, 4)
  expect hand_of(3, next) == :right
  expect hand_of(5, next) == :left
}

test "straight across counts as right-handed" { expect hand_of(4, 0) == :right }

// Why the moves make no cord, found by just making them. On five slots, 60 repeats bring every
// thread home, so nothing new can happen after that.
fn refusal_by_braiding(loaded: [Slot], actions: [Action]) -> BraidError? {
  var rim = List.filled_by(5, slot => loaded.find(slot)), crossed = Set<Thread>()
  for repeat in 1..=60 {
    for index, action in actions {
      match action {
        :turn(distance) => rim = rim[distance..] + rim[..distance]
        :cross(made) | :slide(made) => for move in made {
          thread = rim[move.from] else return :bad_move(index, repeat, :no_thread(move.from))
          if rim[move.to] is not none { return :bad_move(index, repeat, :taken(move.to)) }
          rim.swap(move.from, move.to)
          if action is :cross(_) { crossed.add(thread) }
        }
      }
    }
  }

  for thread, slot in loaded {
    if not crossed.has(thread) { return :never_crosses(slot) }
  }

  none
}

test "every short plan on five slots is refused just when braiding it goes wrong" {
  others = each(0..16)
  loaded =
    List.filled_by(5, slot => Slot(slot)).filter(slot => (((2 * others + 1) >> slot) & 1) == 1)
  (cross_to, distance) = (each(0..5), each(0..5))
  var slides: List<List<Move>> = [[]]
  for from in 0..5 {
    for to in 0..5 { slides.push([Move { from, to }]) }
  }

  for slide in slides {
    actions: List<Action> = [
      :cross([Move { from: 0, to: cross_to }]),
      :slide(slide),
      :turn(distance),
    ]
    if refusal_by_braiding(loaded, actions) is some(refusal) {
      expect trace(disk_with(5, loaded), actions, none) fails refusal
    } else {
      shown = trace(disk_with(5, loaded), actions, none).steps.map(step => step[0])
      expect Set.of(shown).size == loaded.size
    }
  }
}

// Rings of these sizes are all home together only after 6,469,693,230 repeats.
const prime_sizes: List<Size> = [2, 3, 5, 7, 11, 13, 17, 19, 23, 29]

// Slot 0 is free, and the rest are divided into rings of threads. In each repeat, a ring's first
// thread goes to its back by way of slot 0. That move is a cross, except in the `idle` rings.
fn trace_rings(sizes: [Size], idle: [Int]) -> Surface {
  var actions = List<Action>(), first: Slot = 1
  for ring, size in sizes {
    out = moves([(first, 0)])
    actions.push(if idle.has(ring) { :slide(out) } else { :cross(out) })
    actions.push(:slide(List.filled_by(size - 1, at => Move {
      from: first + at + 1,
      to: first + at,
    })))

    actions.push(:slide([Move { from: 0, to: first + size - 1 }]))
    first += size
  }

  trace(disk_with(first, List.filled_by(first - 1, thread => Slot(thread + 1))), actions, none)
}

test "a thread that never crosses is refused without waiting for the pattern to repeat" {
  sizes = each(prime_sizes, prime_sizes.reversed())
  idle = each(0..sizes.size)
  expect trace_rings(sizes, [idle]) fails :never_crosses(1 + sizes[..idle].sum())
}

test "moves are accepted however late a thread first crosses, or the pattern repeats" {
  size = each(1..=20)
  expect trace_rings([size], []).steps.size == size
  expect trace_rings([size, 23], []).steps.size == 2 * size * 23
}
