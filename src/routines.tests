// Generated braids whose crosses are evenly spaced, and different ways to work each of them.
import random
import ./braid { Action }
import ./disk { Disk, Move, Slot, SlotCount }
import ./samples { disk_with }

type OneToFour = Size where 1 <= it <= 4
type ZeroToFive = Size where it < 6
type Passes = List<Pass> where 1 <= it.size <= 4

// The rim has a sector for each move of a cross, and a lane is the same slot in every sector. A
// pass crosses one lane's threads into lane 0, `jump` sectors further on, and slides them back to
// their lane.
pub data Pass { lane: ZeroToFive, jump: ZeroToFive }

// If it `drifts`, each repeat leaves the threads one real slot further counterclockwise.
pub data Routine { sector_count: OneToFour, spare_lanes: ZeroToFive, passes: Passes, drifts: Bool }

// What a braider may do differently while the same threads move between the same real slots.
pub data Habits {
  turns: [i8; 4] = [0; 4],  // before each pass
  sectors_turned: i8 = 0,   // over a whole repeat
  listing_seed: u8 = 0,     // for the order of each cross's moves
}

fn Routine.sector_size(self) -> Size { @spare_lanes + 2 }
fn Routine.slot_count(self) -> SlotCount { @sector_count * @sector_size() }

fn Routine.drift(self) -> Int {
  if @drifts { -1 } else { 0 }
}

fn Routine.lane_of(self, pass: Pass) -> Size { 1 + pass.lane % (@sector_size() - 1) }

pub fn Routine.start(self) -> Disk {
  slots = List.filled_by(@slot_count(), slot => Slot(slot))
  lanes = @passes.map(pass => @lane_of(pass))
  disk_with(@slot_count(), slots.filter(slot => lanes.has(slot % @sector_size())))
}

// How a move between real slots is written once the disk has been turned.
fn Routine.written(self, from: Int, to: Int, turned: Int) -> Move {
  Move {
    from: (from - turned).floor_mod(@slot_count()),
    to: (to - turned).floor_mod(@slot_count()),
  }
}

fn Routine.in_every_sector(self, from: Int, to: Int, turned: Int) -> List<Move> {
  List.filled_by(@sector_count, sector => {
    @written(from + sector * @sector_size(), to + sector * @sector_size(), turned)
  })
}

pub fn Routine.actions(self, habits: Habits) -> List<Action> {
  var actions = List<Action>(), turned = 0, rng = random.new(habits.listing_seed)
  for index, pass in @passes {
    actions.push(:turn(habits.turns[index]))
    turned += habits.turns[index]
    var moves = @in_every_sector(@lane_of(pass), pass.jump * @sector_size(), turned)

    // Everyone starts the cord with the same move.
    rng.shuffle(edit moves[if index == 0 { 1 } else { 0 }..])
    actions.push(:cross(moves))
    actions.push(:slide(@in_every_sector(0, @lane_of(pass), turned)))
  }

  if @drifts {
    actions.push(:slide(@start().slots.map(slot => @written(slot, slot + @drift(), turned))))
  }

  actions.push(:turn(@drift() + habits.sectors_turned * @sector_size() - turned))
  actions
}

// The disk and the moves as they look in a mirror, left for right. Each thread keeps its name.
pub fn mirrored(start: Disk, actions: [Action]) -> (Disk, List<Action>) {
  last = start.slot_count - 1
  image = actions.map(action => match action {
    :cross(moves) => Action.cross(mirrored_moves(moves, last))
    :slide(moves) => Action.slide(mirrored_moves(moves, last))
    :turn(distance) => Action.turn(-distance)
  })

  (disk_with(start.slot_count, start.slots.map(slot => Slot(last - slot))), image)
}

fn mirrored_moves(moves: [Move], last: Slot) -> List<Move> {
  moves.map(move => Move { from: last - move.from, to: last - move.to })
}

// A mirror can't change the hand if the second cross favors neither way, and the first move goes
// straight across.
pub fn Routine.has_hand_from_straight_move(self) -> Bool {
  first = @passes[0]
  next_lane = if @passes.get(1) is some(next) { @lane_of(next) } else { @lane_of(first) + @drift() }
  span = first.jump * @sector_size() - @lane_of(first)
  (2 * (next_lane - @lane_of(first))) % @sector_size() == 0
    and 2 * span.floor_mod(@slot_count()) == @slot_count()
}
