// The slotted disk, and where each thread hangs on it.

// Slots are counted clockwise from the top of the disk as the braider holds it, starting at 0.
pub type Slot = Size
pub type SlotCount = Size where it >= 1

// A thread is named by its position in the list of slots that the disk started with.
pub type Thread = Size

pub data Move { from: Slot, to: Slot }
pub type MoveError = no_thread(Slot) | taken(Slot) | no_such_slot(Slot)

pub type Disk {
  pub readonly slot_count: SlotCount,
  pub readonly slots: List<Slot>,  // the slot of each thread
  pub readonly turned: Size,       // how many slots counterclockwise, leaving out whole turns
}
  claim @turned < @slot_count
  claim every slot in @slots { slot < @slot_count }

  // No two threads are ever in one slot.
  claim every a in 0..@slots.size {
    every b in 0..@slots.size { a == b or @slots[a] != @slots[b] }
  }

pub fn Disk.empty(slot_count: SlotCount) -> Disk { Disk { slot_count, slots: [], turned: 0 } }

pub fn Disk.thread_count(self) -> Size { @slots.size }

// The number that the slot had before any turn, which is the one that's printed beside it.
pub fn Disk.real_slot(self, slot: Slot) -> Slot { (slot + @turned) % @slot_count }

fn Disk.check_free(self, slot: Slot) {
  claim succeeds == (slot < @slot_count and not @slots.has(slot))

  if slot >= @slot_count { fail MoveError.no_such_slot(slot) }
  if @slots.has(slot) { fail MoveError.taken(slot) }
}

pub fn Disk.add_thread(edit self, slot: Slot) {
  claim succeeds == (slot < @slot_count and not (old @slots).has(slot))
  claim if succeeds { @slots == old @slots + [slot] }

  @check_free(slot)
  @slots.push(slot)
}

// Returns the thread that was moved.
pub fn Disk.move(edit self, move: Move) -> Thread {
  // A move is refused only if there's no thread to take, or no free slot to put it in.
  claim succeeds
    == ((old @slots).has(move.from) and move.to < @slot_count and not (old @slots).has(move.to))
  claim if fails { identical(self, old self) }

  // That thread moves, and the disk and every other thread stay where they were.
  claim @slots.size == old @slots.size and @slot_count == old @slot_count and @turned == old @turned
  claim if succeeds {
    result < @slots.size and (old @slots)[result] == move.from and @slots[result] == move.to
  }

  claim if succeeds {
    every other in 0..@slots.size { other == result or @slots[other] == (old @slots)[other] }
  }

  thread = @slots.find(move.from) else fail MoveError.no_thread(move.from)
  @check_free(move.to)
  @slots[thread] = move.to
  thread
}

// Turns the disk counterclockwise, which brings the slot `distance` clockwise of the top to the
// top. A negative distance turns it the other way.
pub fn Disk.turn(edit self, distance: Int) {
  claim @slots.size == old @slots.size and @slot_count == old @slot_count

  // The disk goes round by the whole distance, and carries every thread with it.
  claim @turned == (old @turned + distance).floor_mod(@slot_count)
  claim every thread in 0..@slots.size {
    @slots[thread] == ((old @slots)[thread] - distance).floor_mod(@slot_count)
  }

  // Each thread stays in its own slot of the real disk.
  claim every thread in 0..@slots.size {
    @real_slot(@slots[thread]) == (old self).real_slot((old @slots)[thread])
  }

  new_top = distance.floor_mod(@slot_count)
  @turned = @real_slot(new_top)
  @slots = @slots.map(slot => {
    if slot >= new_top { slot - new_top } else { slot + @slot_count - new_top }
  })
}
