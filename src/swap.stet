// Setups with two colors swapped. They aren't ranked, but like any setup that's shown, they have to
// keep the braider's fixes and counts, and make a cord that she hasn't seen.
part proofs/swap

import ./cord { Color, is_same_cord, looks_the_same }
import ./disk { Thread }
import ./plan { Plan, Shortage, Swap }
import ./surface { Surface }

// Why a swapped setup is left out.
pub type Obstacle =
  | fixed(Thread)
  | too_few(Shortage)
  | same_cord(index: Size)  // as this one of the setups that aren't swapped

pub type Outcome = shown(List<Color>) | left_out(Obstacle)

// Each thread of the two colors has the other one, and no other thread changes.
spec fn is_swap_of(swap: Swap, original: [Color], setup: [Color]) -> Bool {
  setup.size == original.size and every thread, color in original {
    (if color == swap.first { setup[thread] == swap.second })
      and (if color == swap.second { setup[thread] == swap.first })
      and (color == swap.first or color == swap.second or setup[thread] == color)
  }
}

spec fn may_be_shown(plan: Plan, originals: [List<Color>], setup: [Color]) -> Bool {
  plan.allows(setup)
    and every original in originals { not looks_the_same(plan.surface, original, setup) }
}

spec fn are_different_cords(surface: Surface, setups: [List<Color>]) -> Bool {
  every a in 0..setups.size {
    every b in 0..setups.size { a == b or not looks_the_same(surface, setups[a], setups[b]) }
  }
}

fn swapped(swap: Swap, setup: [Color]) -> List<Color> {
  claim is_swap_of(swap, setup, result)

  setup.map(color => {
    if color == swap.first {
      swap.second
    } else if color == swap.second {
      swap.first
    } else {
      color
    }
  })
}

fn find_obstacle(plan: Plan, originals: [List<Color>], setup: [Color]) -> Obstacle? {
  proved require setup.size == plan.surface.thread_count
  proved require every color in setup { color < plan.yarns.size }
  claim (result is none) == may_be_shown(plan, originals, setup)

  for thread, chosen in plan.fixed {
    if chosen is some(color) and setup[thread] != color { return :fixed(thread) }
  }

  for color, yarn in plan.yarns {
    needed = setup.count(used => used == color)
    if yarn.shortage(needed) is some(shortage) { return :too_few(shortage) }
  }

  :same_cord(try originals.find_where(other => is_same_cord(plan.surface, other, setup)))
}

fn outcome_for(swap: Swap, plan: Plan, originals: [List<Color>], original: [Color]) -> Outcome {
  proved require swap.first < plan.yarns.size, swap.second < plan.yarns.size
  proved require plan.allows(original)
  claim is_outcome_for(swap, plan, originals, original, result)

  setup = swapped(swap, original)
  if find_obstacle(plan, originals, setup) is some(obstacle) { return :left_out(obstacle) }
  :shown(setup)
}

// The swapped setup is shown just if it may be.
pub spec fn is_outcome_for(
  swap: Swap,
  plan: Plan,
  originals: [List<Color>],
  original: [Color],
  outcome: Outcome,
) -> Bool {
  match outcome {
    :shown(setup) => is_swap_of(swap, original, setup) and may_be_shown(plan, originals, setup)
    :left_out(_) => every setup: List<Color> {
      not (is_swap_of(swap, original, setup) and may_be_shown(plan, originals, setup))
    }
  }
}

// Has one outcome for each of the setups that are shown unswapped, in order.
pub fn outcomes(swap: Swap, plan: Plan, originals: [List<Color>]) -> List<Outcome> {
  proved require swap.first < plan.yarns.size, swap.second < plan.yarns.size
  proved require every setup in originals { plan.allows(setup) }
  proved require are_different_cords(plan.surface, originals)
  claim result.size == originals.size and every index, outcome in result {
    is_outcome_for(swap, plan, originals, originals[index], outcome)
  }

  // No two swapped setups make the same cord either.
  claim every a in 0..result.size {
    every b in 0..result.size {
      if a != b and result[a] is :shown(first) and result[b] is :shown(second) {
        not looks_the_same(plan.surface, first, second)
      }
    }
  }

  found = originals.map(original => outcome_for(swap, plan, originals, original))
  prove every a in 0..found.size {
    every b in 0..found.size {
      if a != b and found[a] is :shown(first) and found[b] is :shown(second) {
        not looks_the_same(plan.surface, first, second)
      }
    }
  } by {
    if found[a] is :shown(first) and found[b] is :shown(second) {
      sameness_survives_swap(plan.surface, swap, originals[a], originals[b], first, second)
    }
  }

  found
}
