// Follows the threads through a repeating sequence of moves, to find the cord's surface.
part proofs/braid

import ./disk { Disk, Move, MoveError, Slot, SlotCount }
import ./remainders
import ./spirals { Cycle, Crossing }
import ./surface { Count, Surface }

pub type Action =
  | cross(List<Move>)  // Each move passes over the braid, and adds a stitch to its own spiral.
  | slide(List<Move>)  // These moves only tidy the rim, and leave no stitch.
  | turn(Int)

// An action is given by its position in the sequence, and repeats are counted from 1.
pub type BraidError =
  | bad_move(action: Size, repeat: Int, reason: MoveError)
  | uneven_cross(action: Size, spiral_count: Size)
  | no_stitches
  | never_crosses(Slot)
  | uneven_around(spiral_count: Size)
  | split_cross(action: Size)

// How far a braider has got: each thread's slot as she holds the disk, all of her turns added up,
// and the number of crosses that she has made.
spec data Progress { slots: List<Slot>, turned: Int, step: Int }

spec fn after_moves(slots: [Slot], moves: [Move]) -> List<Slot> {
  last = moves.last() else return slots
  after_moves(slots, moves[..moves.size - 1])
    .map(slot => if slot == last.from { last.to } else { slot })
}

spec fn Progress.after(self, action: Action, slot_count: SlotCount) -> Progress {
  match action {
    :cross(moves) => Progress { ..self, slots: after_moves(@slots, moves), step: @step + 1 }
    :slide(moves) => Progress { ..self, slots: after_moves(@slots, moves) }
    :turn(distance) => Progress {
      ..self,
      slots: @slots.map(slot => Slot((slot - distance).floor_mod(slot_count))),
      turned: @turned + distance,
    }
  }
}

// The action that comes once she has done this many.
spec fn next_action(actions: [Action], done: Int) -> Action? {
  opaque

  if actions.is_empty() { none } else { actions[done.floor_mod(actions.size)] }
}

spec fn progress(start: Disk, actions: [Action], done: Int) -> Progress {
  opaque

  claim result.step >= 0

  if done <= 0 {
    return Progress { slots: start.slots, turned: start.turned, step: 0 }
  }

  before = progress(start, actions, done - 1)
  action = next_action(actions, done - 1) else return before
  before.after(action, start.slot_count)
}

// Each crossing has the thread that its move picks up, and once it's moved on by `drift`, that
// move's real slots.
spec fn Progress.makes(
  self,
  moves: [Move],
  slot_count: SlotCount,
  cross: [Crossing],
  drift: Int,
) -> Bool {
  cross.size == moves.size and every index, crossing in cross {
    after_moves(@slots, moves[..index]).get(crossing.thread) == moves[index].from
      and crossing.start == (moves[index].from + @turned - drift).floor_mod(slot_count)
      and crossing.end == (moves[index].to + @turned - drift).floor_mod(slot_count)
  }
}

// If the next action is a cross, the cycle has its crossings.
spec fn foresees(cycle: Cycle, start: Disk, actions: [Action], done: Int) -> Bool {
  opaque

  some(:cross(moves)) = next_action(actions, done) else return true
  now = progress(start, actions, done)
  now.makes(moves, start.slot_count, cycle.cross(now.step), cycle.drift(now.step))
}

// However long she goes on, the cycle gives just the crosses that she makes.
spec fn is_cycle_of(cycle: Cycle, start: Disk, actions: [Action]) -> Bool {
  cycle.slot_count == start.slot_count
    and every done: Size { foresees(cycle, start, actions, done) }
}

// Every cross makes one stitch on each spiral, so they all need the same number of moves.
fn count_spirals(actions: [Action]) -> Count {
  claim if succeeds {
    every action in actions {
      if action is :cross(moves) { moves.size == result }
    }
  }

  var spiral_count: Size? = none
  for index, action in actions {
    invariant every earlier in actions[..index] {
      if earlier is :cross(moves) { spiral_count == moves.size }
    }

    :cross(moves) = action else continue
    expected = spiral_count else moves.size
    if moves.size != expected { fail BraidError.uneven_cross(index, expected) }
    spiral_count = expected
  }

  Count.of(spiral_count else 0) else fail BraidError.no_stitches
}

fn make_moves(edit disk: Disk, moves: [Move]) -> List<Crossing> {
  spec before = Progress { slots: old disk.slots, turned: old disk.turned, step: 0 }
  claim disk.slot_count == old disk.slot_count and disk.turned == old disk.turned
  claim if succeeds {
    disk.slots == after_moves(before.slots, moves)
      and before.makes(moves, disk.slot_count, result, 0)
  }

  var crossings = List<Crossing>()
  for done, move in moves {
    // The threads are where the moves so far have left them.
    invariant disk.slots == after_moves(before.slots, moves[..done])

    thread = disk.move(move)
    crossings.push(Crossing {
      thread,
      start: disk.real_slot(move.from),
      end: disk.real_slot(move.to),
    })
  }

  crossings
}

// Returns the crossings, if the action is a cross.
fn perform(edit disk: Disk, action: Action) -> List<Crossing>? {
  claim if succeeds { is_performed(old disk, action, disk, result) }

  match action {
    :cross(moves) => return make_moves(edit disk, moves)
    :slide(moves) => _ = make_moves(edit disk, moves)
    :turn(distance) => disk.turn(distance)
  }

  none
}

fn check_every_thread_crosses(start: Disk, crosses: [List<Crossing>]) {
  for thread, slot in start.slots {
    if not crosses.any(cross => cross.any(crossing => crossing.thread == thread)) {
      fail BraidError.never_crosses(slot)
    }
  }
}

// Repeats the actions until every thread is back in its own slot. Each repeat rearranges the slots
// in the same reversible way, so that always happens, and no later move can go wrong.
fn follow_threads(start: Disk, actions: [Action]) -> Cycle {
  claim if succeeds {
    is_cycle_of(result, start, actions) and have_sizes_of(result.crosses, actions)
  }

  var disk = copy start, crosses = List<List<Crossing>>(), repeat = 1
  loop {
    for index, action in actions {
      // The disk and the crosses are those of a braider who has done this many actions.
      invariant has_followed(start, actions, (repeat - 1) * actions.size + index, disk, crosses)

      spec before = disk
      crossed = perform(edit disk, action) catch reason {
        fail BraidError.bad_move(index, repeat, reason)
      }

      proof one_more_is_done(start, actions, repeat - 1, index, before, crosses, disk, crossed)
      if crossed is some(crossings) { crosses.push(crossings) }
    }

    // After a repeat for each slot, every thread has been home, and so has made all of its moves.
    // It may be far longer before they're all home together.
    is_home = disk.slots == start.slots
    if is_home or repeat == start.slot_count { check_every_thread_crosses(start, crosses) }
    if is_home {
      cycle = Cycle { slot_count: disk.slot_count, crosses, turned: disk.turned - start.turned }
      proof all_is_foreseen(cycle, start, actions, repeat, disk)
      return cycle
    }

    repeat += 1
  }
}

// `around` is the number of stitches around the cord. A round braid has one for every two threads,
// which is the default.
pub fn trace(start: Disk, actions: [Action], around: Count?) -> Surface {
  claim if succeeds { result.thread_count == start.slots.size }
  claim if succeeds {
    any cycle: Cycle {
      is_cycle_of(cycle, start, actions) and cycle.is_arranged_as(result.hand, result.steps)
    }
  }

  // The default is rounded up, to give each spiral the same number of stitches.
  claim if succeeds {
    stitches = result.spiral_count * result.steps_per_row
    if around is some(given) {
      stitches == given
    } else {
      2 * (stitches - result.spiral_count) < start.slots.size <= 2 * stitches
    }
  }

  spiral_count = count_spirals(actions)
  cycle = follow_threads(start, actions)
  if around is some(given) and given % spiral_count != 0 {
    fail BraidError.uneven_around(spiral_count)
  }

  (hand, steps) = cycle.arrange()
  wanted = around else start.thread_count().ceil_div(2)
  Surface(start.thread_count(), wanted.ceil_div(spiral_count), steps, hand)
}

// Two opposite moves that are written as two crosses would be traced as one spiral. So if every
// cross has one move, and the second that's made starts straight across the real disk from the
// first, this returns the second one's position. It may be made in the next repeat.
fn find_split_cross(start: Disk, actions: [Action]) -> Size? {
  if actions.any(action => action is :cross(moves) and moves.size != 1) { return none }
  var disk = copy start, first_start: Slot? = none
  for _repeat in 1..=2 {
    for index, action in actions {
      if action is :turn(distance) { disk.turn(distance) }
      :cross([move]) = action else continue
      from = disk.real_slot(move.from)
      if first_start is some(first) {
        return if 2 * (from - first).abs() == disk.slot_count { index } else { none }
      }

      first_start = from
    }
  }

  none
}

// Traces a plan's moves, and refuses them if they hold any mistake. A split cross is told last,
// since it's only a likely mistake, where moves that can't be traced are a sure one.
pub fn checked_surface(start: Disk, actions: [Action], around: Count?) -> Surface {
  claim if succeeds { identical(result, trace(start, actions, around)) }

  surface = trace(start, actions, around)
  if find_split_cross(start, actions) is some(action) { fail BraidError.split_cross(action) }
  surface
}
