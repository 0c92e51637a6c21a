// Follows the threads through a repeating sequence of moves, to find the cord's surface.
import ./disk { Disk, Move, MoveError, Slot }
import ./spirals { Cycle, Stitch }
import ./surface { Count, Surface }

pub type Action =
  | cross(List<Move>)  // Each move passes over the braid, and adds a stitch to its own spiral.
  | slide(List<Move>)  // These moves only tidy the rim, and leave no stitch.
  | turn(Int)

// An action is given by its position in the sequence, and repeats are counted from 1.
pub type BraidError =
  | bad_move(action: Size, repeat: Int, reason: MoveError)
  | uneven_cross(action: Size, spiral_count: Size)
  | no_stitches
  | never_crosses(Slot)
  | uneven_around(spiral_count: Size)

// Every cross makes one stitch on each spiral, so they all need the same number of moves.
fn count_spirals(actions: [Action]) -> Count {
  var spiral_count: Size? = none
  for index, action in actions {
    :cross(moves) = action else continue
    expected = spiral_count else moves.size
    if moves.size != expected { fail BraidError.uneven_cross(index, expected) }
    spiral_count = expected
  }

  Count.of(spiral_count else 0) else fail BraidError.no_stitches
}

// Returns the stitches, if the action makes any.
fn perform(edit disk: Disk, action: Action) -> List<Stitch>? {
  match action {
    :cross(moves) => return moves.map(move => {
      Stitch {
        thread: disk.move(move),
        start: disk.real_slot(move.from),
        end: disk.real_slot(move.to),
      }
    })
    :slide(moves) => for move in moves { _ = disk.move(move) }
    :turn(distance) => disk.turn(distance)
  }

  none
}

// Repeats the actions until every thread is back in its own slot. Each repeat rearranges the slots
// in the same reversible way, so that always happens, and no later move can go wrong.
fn follow_threads(start: Disk, actions: [Action]) -> Cycle {
  var disk = copy start, crosses = List<List<Stitch>>(), repeat = 1
  loop {
    for index, action in actions {
      crossed = perform(edit disk, action) catch reason {
        fail BraidError.bad_move(index, repeat, reason)
      }

      if crossed is some(stitches) { crosses.push(stitches) }
    }

    if disk.slots == start.slots {
      return Cycle { slot_count: disk.slot_count, crosses, turned: disk.turned - start.turned }
    }

    repeat += 1
  }
}

// `around` is the number of stitches around the cord. A round braid has one for every two threads,
// which is the default.
pub fn trace(start: Disk, actions: [Action], around: Count?) -> Surface {
  claim if succeeds { result.thread_count == start.slots.size }

  spiral_count = count_spirals(actions)
  cycle = follow_threads(start, actions)
  for thread, slot in start.slots {
    if not cycle.crosses.any(cross => cross.any(stitch => stitch.thread == thread)) {
      fail BraidError.never_crosses(slot)
    }
  }

  if around is some(given) and given % spiral_count != 0 {
    fail BraidError.uneven_around(spiral_count)
  }

  (hand, steps) = cycle.arrange()
  wanted = around else start.thread_count().ceil_div(2)
  Surface(start.thread_count(), wanted.ceil_div(spiral_count), steps, hand)
}
