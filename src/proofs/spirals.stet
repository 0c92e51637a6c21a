// Lemmas about where moves start on the real disk.
part of spirals

proof fn even_means_equal_gaps(slot_count: SlotCount, sorted: [Int]) {
  require every index in 1..sorted.size { sorted[index - 1] <= sorted[index] }

  spec has_equal_gaps = every index in 1..sorted.size {
    (sorted[index] - sorted[index - 1]) * sorted.size == slot_count
  }

  claim if every start in sorted { 0 <= start < slot_count } {
    is_even(slot_count, sorted) == has_equal_gaps
  }

  scaled = sorted.map(start => start * sorted.size)
  if has_equal_gaps {
    prove every index in 0..sorted.size { scaled[index] == scaled[0] + index * slot_count }

    prove every a in 0..sorted.size {
      every b in 0..sorted.size {
        (a == b or sorted[a] != sorted[b])
          and are_sectors_apart(slot_count, sorted.size, sorted[a], sorted[b])
      }
    } by {
      prove scaled[a] - scaled[b] == (a - b) * slot_count
    }
  } else {
    if is_even(slot_count, sorted) and every start in sorted { 0 <= start < slot_count } {
      remainders.no_lap_is_skipped(scaled, slot_count)
    }
  }
}

proof fn along_keeps_sectors(
  slot_count: SlotCount,
  hand: Hand,
  from: Int,
  count: Int,
  a: Int,
  b: Int,
) {
  require 0 <= from < slot_count, 0 <= a < slot_count, 0 <= b < slot_count
  require a != b,
    are_sectors_apart(slot_count, count, a, b),
    are_sectors_apart(slot_count, count, b, a)

  spec to_a = along(slot_count, hand, from, a)
  spec to_b = along(slot_count, hand, from, b)
  claim to_a != to_b and (to_a * count - to_b * count).floor_mod(slot_count) == 0
}

proof fn sorted_by_sectors(slot_count: SlotCount, hand: Hand, lead: Int, cross: [Crossing]) {
  require any crossing in cross { crossing.start == lead }
  require every crossing in cross { 0 <= crossing.start < slot_count }
  require cross.all_distinct(crossing => crossing.start)
  require every a in cross {
    every b in cross { are_sectors_apart(slot_count, cross.size, a.start, b.start) }
  }

  require every later in 0..cross.size {
    every earlier in 0..later {
      along(slot_count, hand, lead, cross[earlier].start)
        <= along(slot_count, hand, lead, cross[later].start)
    }
  }

  claim every spiral, crossing in cross {
    along(slot_count, hand, lead, crossing.start) * cross.size == spiral * slot_count
  }

  scaled = cross.map(crossing => along(slot_count, hand, lead, crossing.start) * cross.size)
  prove every at in 1..cross.size {
    scaled[at] > scaled[at - 1] and (scaled[at] - scaled[at - 1]).floor_mod(slot_count) == 0
  } by {
    along_keeps_sectors(slot_count, hand, lead, cross.size, cross[at].start, cross[at - 1].start)
  }

  remainders.no_lap_is_skipped(scaled, slot_count)
}

// Each cycle makes the same crosses, further round the disk.
pub proof fn Cycle.crosses_repeat(self, cycles: Int, step: Int) {
  require cycles >= 0, step >= 0

  spec later = cycles * @crosses.size + step
  claim @cross(later) == @cross(step) and @drift(later) == @drift(step) + cycles * @turned
  claim @starts(later) == @starts(step).map(start => start + cycles * @turned)
  claim if step < @crosses.size {
    @cross(step) == @crosses[step]
      and @starts(step) == @crosses[step].map(crossing => crossing.start)
  }

  remainders.whole_laps(cycles, @crosses.size, step)
}

proof fn Cycle.first_lead(self, hand: Hand) {
  claim @lead(hand, -1) == @crosses[0][0].start and @lead(hand, 0) == @crosses[0][0].start
}

proof fn some_start_is_nearest(slot_count: SlotCount, hand: Hand, from: Int, starts: [Int]) {
  require starts.size > 0
  claim any start in starts { is_nearest(slot_count, hand, from, starts, start) }

  rest = starts[1..]
  if rest.size > 0 { some_start_is_nearest(slot_count, hand, from, rest) }
}

proof fn Cycle.lead_is_nearest(self, hand: Hand, step: Int) {
  require step >= 0
  claim is_nearest(@slot_count, hand, @lead(hand, step - 1), @starts(step), @lead(hand, step))

  some_start_is_nearest(@slot_count, hand, @lead(hand, step - 1), @starts(step))
}

proof fn Cycle.only_lead_is_nearest(self, hand: Hand, step: Int, chosen: Int) {
  require step >= 0, is_nearest(@slot_count, hand, @lead(hand, step - 1), @starts(step), chosen)
  claim @lead(hand, step) == chosen

  @lead_is_nearest(hand, step)
}

proof fn Cycle.next_lead(self, hand: Hand, cycles: Int, index: Int, from: Int, chosen: Int) {
  require cycles >= 0, 0 <= index < @crosses.size

  spec step = cycles * @crosses.size + index

  require from + cycles * @turned == @lead(hand, step - 1)
  require is_nearest(
    @slot_count,
    hand,
    from,
    @crosses[index].map(crossing => crossing.start),
    chosen,
  )

  claim chosen + cycles * @turned == @lead(hand, step)

  @only_lead_is_nearest(hand, step, chosen + cycles * @turned)
}

proof fn Cycle.next_step(self, hand: Hand, cycles: Int, index: Int, lead: Int, threads: [Thread]) {
  require cycles >= 0, 0 <= index < @crosses.size

  spec step = cycles * @crosses.size + index

  require lead + cycles * @turned == @lead(hand, step)
  require is_in_order(
    @slot_count,
    hand,
    lead,
    @crosses[index],
    @crosses[index].map(crossing => crossing.start),
    threads,
  )

  claim @makes_step(hand, step, threads)

  @crosses_repeat(cycles, index)
}

proof fn Cycle.leads_repeat(self, hand: Hand, cycles: Int, step: Int) {
  spec period = cycles * @crosses.size
  spec turn = cycles * @turned

  require cycles >= 0, step >= 0, @lead(hand, period) == @lead(hand, 0) + turn
  decreases step

  claim @lead(hand, period + step) == @lead(hand, step) + turn

  if step > 0 {
    @leads_repeat(hand, cycles, step - 1)
    @crosses_repeat(cycles, step)
    @lead_is_nearest(hand, step)
    @only_lead_is_nearest(hand, period + step, @lead(hand, step) + turn)
  }
}

proof fn Cycle.step_repeats(self, hand: Hand, cycles: Int, steps: [List<Thread>], step: Int) {
  require cycles > 0, step >= 0, steps.size == cycles * @crosses.size
  require @lead(hand, steps.size) == @lead(hand, 0) + cycles * @turned
  require every each, threads in steps { @makes_step(hand, each, threads) }
  decreases step
  claim @makes_step(hand, step, steps[step % steps.size])

  if step >= steps.size {
    earlier = step - steps.size
    prove earlier % steps.size == step % steps.size
    threads = steps[step % steps.size]
    @step_repeats(hand, cycles, steps, earlier)
    @leads_repeat(hand, cycles, earlier)
    @crosses_repeat(cycles, earlier)
    unfold @makes_step(hand, earlier, threads)
  }
}
