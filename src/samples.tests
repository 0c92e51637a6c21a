// Braids that the tests of several modules use.
import ./braid { Action }
import ./disk { Disk, Move, Slot, SlotCount }
import ./ranking { Problem }
import ./sketch { Cell, Sketch }
import ./surface { Surface }

// For generated tests: any one of the first three colors.
pub type ThreeColors = Size where it < 3

pub fn disk_with(slot_count: SlotCount, slots: [Slot]) -> Disk {
  var loaded = Disk.empty(slot_count)
  for slot in slots { loaded.add_thread(slot) }
  loaded
}

pub fn moves(pairs: [(Slot, Slot)]) -> List<Move> { pairs.map(((from, to)) => Move { from, to }) }

// Kongo gumi, the usual round braid: top right goes down, bottom left goes up, and the disk turns
// to the next pair. Threads are numbered clockwise, starting with the top right one.
pub fn round_braid(thread_count: Size) -> Surface {
  slot_count = 2 * thread_count
  half = thread_count
  slots = List.filled_by(thread_count, thread => Size(2 * thread + thread % 2))
  actions: List<Action> = [
    :cross(moves([(0, half - 2), (half, slot_count - 2)])),
    :slide(moves([(slot_count - 1, 0), (slot_count - 2, slot_count - 1)])),
    :slide(moves([(half - 1, half), (half - 2, half - 1)])),
    :turn(4),
  ]
  braid.trace(disk_with(slot_count, slots), actions, none)
}

// Each digit is a color, and a dot is any color.
pub fn sketch_of(rows: [Text]) -> Sketch {
  var cells = List<Cell>()
  for row, text in rows {
    for column, symbol in text.bytes {
      if symbol.to_digit(10) is some(color) { cells.push(Cell { row, column, color }) }
    }
  }

  Sketch { height: rows.size, width: rows[0].size, cells }
}

// A problem in which no thread is fixed.
pub fn problem_of(surface: Surface, drawing: Sketch, stock: [Size]) -> Problem {
  Problem {
    surface: Frozen.of(surface),
    sketch: drawing,
    stock,
    fixed: List.filled(surface.thread_count, none),
  }
}
