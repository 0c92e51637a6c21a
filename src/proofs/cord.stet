// Lemmas about cords that are rolled or slid along.
part of cord

proof fn shift_can_be_undone(
  surface: Surface,
  first: [Color],
  second: [Color],
  steps: Int,
  spirals: Int,
) {
  require 0 <= steps < surface.steps.size, 0 <= spirals < surface.spiral_count
  require is_shifted(surface, first, second, steps, spirals)
  claim looks_the_same(surface, second, first)

  back_steps = (-steps).floor_mod(surface.steps.size)
  back_spirals = (-spirals).floor_mod(surface.spiral_count)
  prove every step in 0..surface.steps.size {
    every spiral in 0..surface.spiral_count {
      stitch(surface, second, step + back_steps, spiral + back_spirals)
        == stitch(surface, first, step, spiral)
    }
  } by {
    from_step = (step + back_steps).floor_mod(surface.steps.size)
    from_spiral = (spiral + back_spirals).floor_mod(surface.spiral_count)
    prove (from_step + steps).floor_mod(surface.steps.size) == step
    prove (from_spiral + spirals).floor_mod(surface.spiral_count) == spiral
    prove stitch(surface, first, from_step + steps, from_spiral + spirals)
      == stitch(surface, second, from_step, from_spiral)
  }

  prove is_shifted(surface, second, first, back_steps, back_spirals)
}

pub proof fn sameness_is_mutual(surface: Surface, first: [Color], second: [Color]) {
  claim if looks_the_same(surface, first, second) { looks_the_same(surface, second, first) }

  prove every steps in 0..surface.steps.size {
    every spirals in 0..surface.spiral_count {
      if is_shifted(surface, first, second, steps, spirals) {
        looks_the_same(surface, second, first)
      }
    }
  } by {
    if is_shifted(surface, first, second, steps, spirals) {
      shift_can_be_undone(surface, first, second, steps, spirals)
    }
  }
}

proof fn shifted_anywhere(
  surface: Surface,
  first: [Color],
  second: [Color],
  shift: Way,
  step: Int,
  spiral: Int,
) {
  require is_shifted(surface, first, second, shift.steps, shift.spirals)
  claim stitch(surface, first, step + shift.steps, spiral + shift.spirals)
    == stitch(surface, second, step, spiral)

  surface.repeats(step, spiral, 0, 0)
  surface.repeats(step, spiral, shift.steps, shift.spirals)
}

proof fn any_shift_will_do(
  surface: Surface,
  first: [Color],
  second: [Color],
  steps: Int,
  spirals: Int,
) {
  require is_shifted(surface, first, second, steps, spirals)
  claim looks_the_same(surface, first, second)

  along = steps.floor_mod(surface.steps.size)
  around = spirals.floor_mod(surface.spiral_count)
  prove every step in 0..surface.steps.size {
    every spiral in 0..surface.spiral_count {
      stitch(surface, first, step + along, spiral + around) == stitch(surface, second, step, spiral)
    }
  } by {
    surface.repeats(steps, spirals, step, spiral)
  }

  prove is_shifted(surface, first, second, along, around)
}

pub proof fn looks_like_itself(surface: Surface, setup: [Color]) {
  claim looks_the_same(surface, setup, setup)

  any_shift_will_do(surface, setup, setup, 0, 0)
}

proof fn shifts_add_up(
  surface: Surface,
  first: [Color],
  second: [Color],
  third: [Color],
  a: Way,
  b: Way,
) {
  require is_shifted(surface, first, second, a.steps, a.spirals)
  require is_shifted(surface, second, third, b.steps, b.spirals)
  claim looks_the_same(surface, first, third)

  along = a.steps + b.steps
  around = a.spirals + b.spirals
  prove every step in 0..surface.steps.size {
    every spiral in 0..surface.spiral_count {
      stitch(surface, first, step + along, spiral + around) == stitch(surface, third, step, spiral)
    }
  } by {
    shifted_anywhere(surface, first, second, a, step + b.steps, spiral + b.spirals)
  }

  any_shift_will_do(surface, first, third, along, around)
}

pub proof fn sameness_carries_over(
  surface: Surface,
  first: [Color],
  second: [Color],
  third: [Color],
) {
  claim if looks_the_same(surface, first, second) and looks_the_same(surface, second, third) {
    looks_the_same(surface, first, third)
  }

  prove every steps in 0..surface.steps.size {
    every spirals in 0..surface.spiral_count {
      every more_steps in 0..surface.steps.size {
        every more_spirals in 0..surface.spiral_count {
          if is_shifted(surface, first, second, steps, spirals)
              and is_shifted(surface, second, third, more_steps, more_spirals) {
            looks_the_same(surface, first, third)
          }
        }
      }
    }
  } by {
    further = Way { steps: more_steps, spirals: more_spirals }
    shifts_add_up(surface, first, second, third, Way { steps, spirals }, further)
  }
}

// The thread that lies `shift` away from this one's first stitch. One with no stitch is left alone.
pub spec fn replacement(surface: Surface, shift: Way, thread: Int) -> Int {
  opaque

  claim if 0 <= thread < surface.thread_count { 0 <= result < surface.thread_count }

  step = surface.steps.find_where(threads => threads.any(each => each == thread)) else return thread
  spiral = surface.steps[step].find_where(each => each == thread) else return thread
  surface.thread_of(step + shift.steps, spiral + shift.spirals)
}

pub proof fn any_stitch_gives_replacement(surface: Surface, shift: Way, way: Way) {
  require surface.is_symmetry(shift.steps, shift.spirals)

  spec thread = surface.thread_of(way.steps, way.spirals)
  claim replacement(surface, shift, thread)
    == surface.thread_of(way.steps + shift.steps, way.spirals + shift.spirals)

  if surface.steps.find_where(threads => threads.any(each => each == thread)) is some(step) {
    if surface.steps[step].find_where(each => each == thread) is some(spiral) {
      surface.symmetry_keeps_pairs(shift.steps, shift.spirals, way, Way {
        steps: step,
        spirals: spiral,
      })
    }
  }
}

spec fn replacements(surface: Surface, shift: Way) -> List<Int> {
  range_list(0, surface.thread_count).map(thread => replacement(surface, shift, thread))
}

proof fn is_a_replacement(surface: Surface, shift: Way, thread: Int) {
  require surface.is_symmetry(shift.steps, shift.spirals), 0 <= thread < surface.thread_count
  claim replacements(surface, shift).has(thread)

  if surface.steps.find_where(threads => threads.any(each => each == thread)) is some(step) {
    if surface.steps[step].find_where(each => each == thread) is some(spiral) {
      back = Way { steps: step - shift.steps, spirals: spiral - shift.spirals }
      any_stitch_gives_replacement(surface, shift, back)
      prove replacements(surface, shift)[surface.thread_of(back.steps, back.spirals)] == thread
    }
  } else {
    prove replacements(surface, shift)[thread] == thread
  }
}

proof fn reordering_keeps_counts(order: [Int], is_counted: fn(Int) -> Bool) {
  require every thread in 0..order.size { order.has(thread) }
  decreases order.size
  claim order.count(is_counted) == range_list(0, order.size).count(is_counted)

  last = order.size - 1
  if last >= 0 {
    if order.find_where(thread => thread == last) is some(at) {
      rest = order.without(at)
      reordering_keeps_counts(rest, is_counted)
    }
  }
}

// A symmetry only reorders the threads.
pub proof fn replacing_keeps_counts(surface: Surface, shift: Way, is_counted: fn(Int) -> Bool) {
  require surface.is_symmetry(shift.steps, shift.spirals)

  spec threads = range_list(0, surface.thread_count)
  claim threads.count(thread => is_counted(replacement(surface, shift, thread)))
    == threads.count(is_counted)

  prove every thread in 0..surface.thread_count { replacements(surface, shift).has(thread) } by {
    is_a_replacement(surface, shift, thread)
  }

  reordering_keeps_counts(replacements(surface, shift), is_counted)
}

pub proof fn replacements_differ(surface: Surface, shift: Way, a: Int, b: Int) {
  require surface.is_symmetry(shift.steps, shift.spirals)
  require 0 <= a < surface.thread_count, 0 <= b < surface.thread_count
  claim a == b or replacement(surface, shift, a) != replacement(surface, shift, b)

  shared_one = replacement(surface, shift, a)
  replacing_keeps_counts(surface, shift, thread => thread == shared_one)
  prove range_list(0, surface.thread_count).count(thread => thread == shared_one) == 1
}

// The setup whose cord is this one's, seen from `shift` further on.
pub spec fn shifted_setup(surface: Surface, setup: [Color], shift: Way) -> List<Color> {
  opaque

  claim result.size == surface.thread_count

  replacements(surface, shift).map(thread => setup.get(thread) else 0)
}

// The shifted cord needs as many threads of each color.
pub proof fn shifted_setup_is_within_stock(
  surface: Surface,
  setup: [Color],
  stock: [Size],
  shift: Way,
) {
  require surface.is_symmetry(shift.steps, shift.spirals)
  require setup.size == surface.thread_count, is_within_stock(setup, stock)

  spec shifted = shifted_setup(surface, setup, shift)
  claim is_within_stock(shifted, stock)

  prove every color in 0..stock.size {
    shifted.count(used => used == color) == setup.count(used => used == color)
  } by {
    replacing_keeps_counts(surface, shift, thread => (setup.get(thread) else 0) == color)
  }
}

pub proof fn shifted_setup_keeps_fixes(
  surface: Surface,
  setup: [Color],
  fixed: [Color?],
  shift: Way,
) {
  require surface.keeps_tags(fixed, shift.steps, shift.spirals), keeps_fixes(setup, fixed)
  require setup.size == surface.thread_count, fixed.size == surface.thread_count
  claim keeps_fixes(shifted_setup(surface, setup, shift), fixed)

  prove every thread in 0..fixed.size {
    fixed[replacement(surface, shift, thread)] == fixed[thread]
  } by {
    if surface.steps.find_where(threads => threads.any(each => each == thread)) is some(step) {
      if surface.steps[step].find_where(each => each == thread) is some(spiral) {
        prove surface.thread_of(step, spiral) == thread
      }
    }
  }
}

pub proof fn shifted_setup_has_stitch(
  surface: Surface,
  setup: [Color],
  shift: Way,
  step: Int,
  spiral: Int,
) {
  require surface.is_symmetry(shift.steps, shift.spirals), setup.size == surface.thread_count
  claim stitch(surface, shifted_setup(surface, setup, shift), step, spiral)
    == stitch(surface, setup, step + shift.steps, spiral + shift.spirals)

  any_stitch_gives_replacement(surface, shift, Way { steps: step, spirals: spiral })
}

pub proof fn shifted_setup_looks_the_same(
  surface: Surface,
  other: [Color],
  setup: [Color],
  shift: Way,
) {
  require surface.is_symmetry(shift.steps, shift.spirals), setup.size == surface.thread_count

  spec shifted = shifted_setup(surface, setup, shift)
  claim looks_the_same(surface, other, shifted) == looks_the_same(surface, other, setup)

  prove every step in 0..surface.steps.size {
    every spiral in 0..surface.spiral_count {
      stitch(surface, setup, step + shift.steps, spiral + shift.spirals)
        == stitch(surface, shifted, step, spiral)
    }
  } by {
    shifted_setup_has_stitch(surface, setup, shift, step, spiral)
  }

  any_shift_will_do(surface, setup, shifted, shift.steps, shift.spirals)
  sameness_is_mutual(surface, setup, shifted)
  sameness_carries_over(surface, other, setup, shifted)
}

// A braider who has enough of each color has enough threads in all.
pub proof fn total_is_enough(setup: [Color], stock: [Size]) {
  require is_within_stock(setup, stock)
  decreases setup.size
  claim setup.size <= stock.sum()

  if setup.last() is some(last) {
    total_is_enough(setup[..setup.size - 1], stock.with_item_at(last, stock[last] - 1))
  }
}
