// Lemmas about two cycles that make the same moves on the real disk, or mirrored ones.
part of spirals

spec fn image(way: Hand, is_mirrored: Bool) -> Hand {
  if (way == :right) != is_mirrored { :right } else { :left }
}

proof fn distances_correspond(
  slot_count: SlotCount,
  way: Hand,
  from_a: Int,
  from_b: Int,
  to_a: Int,
  to_b: Int,
  is_mirrored: Bool,
) {
  require corresponds(slot_count, from_a, from_b, is_mirrored),
    corresponds(slot_count, to_a, to_b, is_mirrored)
  claim along(slot_count, way, from_a, to_a)
    == along(slot_count, image(way, is_mirrored), from_b, to_b)

  from = if is_mirrored { -1 - from_b } else { from_b }
  to = if is_mirrored { -1 - to_b } else { to_b }
  remainders.laps_add_up(to_a - to, from_a - from, slot_count)
  remainders.laps_apart(to_a - from_a, to - from, slot_count)
  remainders.laps_apart(from_a - to_a, from - to, slot_count)
}

proof fn all_distances_correspond(
  slot_count: SlotCount,
  way: Hand,
  from_a: Int,
  from_b: Int,
  a: [Int],
  b: [Int],
  is_mirrored: Bool,
) {
  require corresponds(slot_count, from_a, from_b, is_mirrored),
    all_correspond(slot_count, a, b, is_mirrored)

  spec way_b = image(way, is_mirrored)
  claim every index in 0..a.size {
    along(slot_count, way, from_a, a[index]) == along(slot_count, way_b, from_b, b[index])
      and along(slot_count, way, a[index], from_a) == along(slot_count, way_b, b[index], from_b)
      and remoteness(slot_count, way, a[index] - from_a)
        == remoteness(slot_count, way_b, b[index] - from_b)
  } by {
    distances_correspond(slot_count, way, from_a, from_b, a[index], b[index], is_mirrored)
    distances_correspond(slot_count, way, a[index], b[index], from_a, from_b, is_mirrored)
  }

  claim is_shorter(slot_count, way, from_a, a) == is_shorter(slot_count, way_b, from_b, b)
}

proof fn first_ways_correspond(a: Cycle, b: Cycle, is_mirrored: Bool) {
  require a.moves_like(b, is_mirrored)
  claim if a.first_way() is some(way) {
    b.first_way() == image(way, is_mirrored)
  } else {
    b.first_way() is none
  }

  first_a = a.crosses[0][0]
  first_b = b.crosses[0][0]
  prove a.crosses_like(b, 0, is_mirrored) and a.crosses_like(b, 1, is_mirrored)
  all_distances_correspond(
    a.slot_count,
    :right,
    first_a.start,
    first_b.start,
    a.starts(1),
    b.starts(1),
    is_mirrored,
  )
  all_distances_correspond(
    a.slot_count,
    :left,
    first_a.start,
    first_b.start,
    a.starts(1),
    b.starts(1),
    is_mirrored,
  )
  all_distances_correspond(
    a.slot_count,
    :right,
    first_a.start,
    first_b.start,
    [first_a.end],
    [first_b.end],
    is_mirrored,
  )
  all_distances_correspond(
    a.slot_count,
    :left,
    first_a.start,
    first_b.start,
    [first_a.end],
    [first_b.end],
    is_mirrored,
  )
}

proof fn leads_correspond(a: Cycle, b: Cycle, hand: Hand, step: Size, is_mirrored: Bool) {
  require a.moves_like(b, is_mirrored)
  decreases step

  spec hand_b = image(hand, is_mirrored)
  claim corresponds(a.slot_count, a.lead(hand, step), b.lead(hand_b, step), is_mirrored)

  if step > 0 {
    leads_correspond(a, b, hand, step - 1, is_mirrored)
    all_distances_correspond(
      a.slot_count,
      hand,
      a.lead(hand, step - 1),
      b.lead(hand_b, step - 1),
      a.starts(step),
      b.starts(step),
      is_mirrored,
    )
    a.lead_is_nearest(hand, step)
    if a.starts(step).find_where(start => start == a.lead(hand, step)) is some(index) {
      b.only_lead_is_nearest(hand_b, step, b.starts(step)[index])
    }
  }
}

// Only one move starts at any distance from the first spiral's.
proof fn Cycle.distances_differ(self, hand: Hand, step: Size, from: Int, i: Int, j: Int) {
  spec starts = @starts(step)

  require @is_even(), 0 <= i < starts.size, 0 <= j < starts.size, i != j

  claim along(@slot_count, hand, from, starts[i]) != along(@slot_count, hand, from, starts[j])

  prove starts[i] != starts[j] and -@slot_count < starts[i] - starts[j] < @slot_count
}

proof fn steps_correspond(
  a: Cycle,
  b: Cycle,
  hand: Hand,
  step: Size,
  threads_a: [Thread],
  threads_b: [Thread],
  is_mirrored: Bool,
) {
  spec hand_b = image(hand, is_mirrored)

  require a.is_even(), a.moves_like(b, is_mirrored)
  require a.makes_step(hand, step, threads_a), b.makes_step(hand_b, step, threads_b)

  claim threads_a == threads_b

  lead = a.lead(hand, step)
  starts = a.starts(step)
  leads_correspond(a, b, hand, step, is_mirrored)
  all_distances_correspond(
    a.slot_count,
    hand,
    lead,
    b.lead(hand_b, step),
    starts,
    b.starts(step),
    is_mirrored,
  )
  prove every i in 0..starts.size {
    every j in 0..starts.size {
      i == j
        or along(a.slot_count, hand, lead, starts[i]) * starts.size
          != along(a.slot_count, hand, lead, starts[j]) * starts.size
    }
  } by {
    a.distances_differ(hand, step, lead, i, j)
  }

  unfold b.makes_step(hand_b, step, threads_b)
}

proof fn cords_correspond(
  a: Cycle,
  b: Cycle,
  hand: Hand,
  steps_a: [List<Thread>],
  steps_b: [List<Thread>],
  is_mirrored: Bool,
) {
  require a.is_even(), a.moves_like(b, is_mirrored)
  require a.makes(hand, steps_a), b.makes(image(hand, is_mirrored), steps_b)
  claim repeat_alike(steps_a, steps_b)

  prove every step: Size { steps_a[step % steps_a.size] == steps_b[step % steps_b.size] } by {
    steps_correspond(
      a,
      b,
      hand,
      step,
      steps_a[step % steps_a.size],
      steps_b[step % steps_b.size],
      is_mirrored,
    )
  }
}
