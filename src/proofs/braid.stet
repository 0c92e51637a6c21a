// Why following the threads until they're home is enough to know every cross of the cord.
part of braid

spec fn is_performed(before: Disk, action: Action, after: Disk, crossed: List<Crossing>?) -> Bool {
  now = Progress { slots: before.slots, turned: before.turned, step: 0 }
  next = now.after(action, before.slot_count)
  after.slot_count == before.slot_count
    and after.slots == next.slots
    and after.turned == next.turned.floor_mod(before.slot_count)
    and if action is :cross(moves) {
      crossed is some(cross) and now.makes(moves, before.slot_count, cross, 0)
    } else {
      crossed is none
    }
}

spec fn have_sizes_of(crosses: [List<Crossing>], actions: [Action]) -> Bool {
  every cross in crosses {
    any action in actions { action is :cross(moves) and moves.size == cross.size }
  }
}

spec fn is_recorded(start: Disk, actions: [Action], done: Int, crosses: [List<Crossing>]) -> Bool {
  opaque

  some(:cross(moves)) = next_action(actions, done) else return true
  now = progress(start, actions, done)
  crosses.get(now.step) is some(cross) and now.makes(moves, start.slot_count, cross, 0)
}

spec fn has_followed(
  start: Disk,
  actions: [Action],
  done: Int,
  disk: Disk,
  crosses: [List<Crossing>],
) -> Bool {
  opaque

  now = progress(start, actions, done)
  disk.slot_count == start.slot_count
    and disk.slots == now.slots
    and disk.turned == now.turned.floor_mod(start.slot_count)
    and crosses.size == now.step
    and every earlier in 0..done { is_recorded(start, actions, earlier, crosses) }
}

// Only the slots matter to a cross, and the turns up to whole ones.
proof fn makes_the_same(
  a: Progress,
  b: Progress,
  moves: [Move],
  slot_count: SlotCount,
  cross: [Crossing],
  drift_a: Int,
  drift_b: Int,
) {
  require a.makes(moves, slot_count, cross, drift_a), a.slots == b.slots
  require (a.turned - drift_a).floor_mod(slot_count) == (b.turned - drift_b).floor_mod(slot_count)
  claim b.makes(moves, slot_count, cross, drift_b)

  prove every move in moves {
    (move.from + a.turned - drift_a).floor_mod(slot_count)
        == (move.from + b.turned - drift_b).floor_mod(slot_count)
      and (move.to + a.turned - drift_a).floor_mod(slot_count)
        == (move.to + b.turned - drift_b).floor_mod(slot_count)
  }
}

proof fn actions_repeat(actions: [Action], repeats: Int, done: Int) {
  require repeats >= 0, done >= 0
  claim next_action(actions, repeats * actions.size + done) == next_action(actions, done)
  claim if done < actions.size { next_action(actions, done) == actions[done] }
}

proof fn one_more_is_done(
  start: Disk,
  actions: [Action],
  repeats: Int,
  index: Int,
  before: Disk,
  crosses: [List<Crossing>],
  after: Disk,
  crossed: List<Crossing>?,
) {
  spec done = repeats * actions.size + index

  require repeats >= 0,
    0 <= index < actions.size,
    has_followed(start, actions, done, before, crosses)
  require is_performed(before, actions[index], after, crossed)

  spec more = if crossed is some(cross) { crosses + [cross] } else { crosses }
  claim has_followed(start, actions, done + 1, after, more)

  actions_repeat(actions, repeats, index)
  unfold progress(start, actions, done + 1)
  now = progress(start, actions, done)

  if actions[index] is :cross(moves) and crossed is some(cross) {
    held = Progress { slots: before.slots, turned: before.turned, step: 0 }
    makes_the_same(held, now, moves, start.slot_count, cross, 0, 0)
  }
}

// Once the threads are home, they go through the same slots again.
proof fn progress_repeats(start: Disk, actions: [Action], repeats: Int, done: Int) {
  spec home = progress(start, actions, repeats * actions.size)

  require repeats >= 0, done >= 0, home.slots == start.slots
  decreases done

  spec first = progress(start, actions, done)
  spec again = progress(start, actions, repeats * actions.size + done)
  claim again.slots == first.slots and again.step == first.step + home.step
  claim again.turned == first.turned + home.turned - start.turned

  if done > 0 {
    progress_repeats(start, actions, repeats, done - 1)
    actions_repeat(actions, repeats, done - 1)
  }
}

proof fn is_foreseen(cycle: Cycle, start: Disk, actions: [Action], repeats: Int, done: Int) {
  spec period = repeats * actions.size
  spec home = progress(start, actions, period)

  require repeats > 0,
    period > 0,
    done >= 0,
    home.slots == start.slots,
    home.step == cycle.crosses.size
  require cycle.turned == home.turned.floor_mod(start.slot_count) - start.turned
  require every earlier in 0..period { is_recorded(start, actions, earlier, cycle.crosses) }
  decreases done

  claim foresees(cycle, start, actions, done)

  now = progress(start, actions, done)
  if next_action(actions, done) is some(:cross(moves)) {
    if done >= period {
      then = progress(start, actions, done - period)
      is_foreseen(cycle, start, actions, repeats, done - period)
      unfold foresees(cycle, start, actions, done - period)
      progress_repeats(start, actions, repeats, done - period)
      cycle.crosses_repeat(1, then.step)
      makes_the_same(
        then,
        now,
        moves,
        start.slot_count,
        cycle.cross(then.step),
        cycle.drift(then.step),
        cycle.drift(now.step),
      )
    }
  }
}

proof fn all_is_foreseen(cycle: Cycle, start: Disk, actions: [Action], repeats: Int, disk: Disk) {
  spec period = repeats * actions.size

  require repeats > 0, has_followed(start, actions, period, disk, cycle.crosses)
  require disk.slots == start.slots
  require cycle.slot_count == disk.slot_count, cycle.turned == disk.turned - start.turned

  claim is_cycle_of(cycle, start, actions)

  prove every done: Size { foresees(cycle, start, actions, done) } by {
    is_foreseen(cycle, start, actions, repeats, done)
  }
}
