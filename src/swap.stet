// Setups with two colors swapped. They aren't ranked, but like any setup that's shown, they have to
// keep the braider's fixes and counts, and make a cord that she hasn't seen.
part proofs/swap

import ./cord { Color, is_same_cord, looks_the_same }
import ./disk { Thread }
import ./plan { Plan, Swap }
import ./ranking { Entry, Problem }
import ./surface { Surface }

// Why a swapped setup is left out.
pub type Obstacle =
  | fixed(Thread)
  | too_few(color: Color, needed: Size)
  | same_cord(index: Size)  // as this one of the setups that aren't swapped

pub type Outcome = shown(List<Color>) | left_out(Obstacle)

// Each thread of the two colors has the other one, and no other thread changes.
spec fn is_swap_of(swap: Swap, original: [Color], setup: [Color]) -> Bool {
  setup.size == original.size and every thread, color in original {
    (if color == swap.first { setup[thread] == swap.second })
      and (if color == swap.second { setup[thread] == swap.first })
      and (color == swap.first or color == swap.second or setup[thread] == color)
  }
}

spec fn may_be_shown(problem: Problem, originals: [List<Color>], setup: [Color]) -> Bool {
  problem.allows(setup)
    and every original in originals { not looks_the_same(problem.surface, original, setup) }
}

spec fn are_different_cords(surface: Surface, setups: [List<Color>]) -> Bool {
  every a in 0..setups.size {
    every b in 0..setups.size { a == b or not looks_the_same(surface, setups[a], setups[b]) }
  }
}

fn swapped(swap: Swap, setup: [Color]) -> List<Color> {
  claim is_swap_of(swap, setup, result)

  setup.map(color => {
    if color == swap.first {
      swap.second
    } else if color == swap.second {
      swap.first
    } else {
      color
    }
  })
}

fn find_obstacle(problem: Problem, originals: [List<Color>], setup: [Color]) -> Obstacle? {
  proved require setup.size == problem.surface.thread_count
  proved require every color in setup { color < problem.stock.size }
  claim (result is none) == may_be_shown(problem, originals, setup)

  for thread, chosen in problem.fixed {
    if chosen is some(color) and setup[thread] != color { return :fixed(thread) }
  }

  for color, count in problem.stock {
    needed = setup.count(used => used == color)
    if needed > count { return :too_few(color, needed) }
  }

  :same_cord(try originals.find_where(other => is_same_cord(problem.surface, other, setup)))
}

fn outcome_for(
  swap: Swap,
  problem: Problem,
  originals: [List<Color>],
  original: [Color],
) -> Outcome {
  proved require swap.first < problem.stock.size, swap.second < problem.stock.size
  proved require problem.allows(original)
  claim is_outcome_for(swap, problem, originals, original, result)

  setup = swapped(swap, original)
  if find_obstacle(problem, originals, setup) is some(obstacle) { return :left_out(obstacle) }
  :shown(setup)
}

// The swapped setup is shown just if it may be.
spec fn is_outcome_for(
  swap: Swap,
  problem: Problem,
  originals: [List<Color>],
  original: [Color],
  outcome: Outcome,
) -> Bool {
  match outcome {
    :shown(setup) => is_swap_of(swap, original, setup) and may_be_shown(problem, originals, setup)
    :left_out(_) => every setup: List<Color> {
      not (is_swap_of(swap, original, setup) and may_be_shown(problem, originals, setup))
    }
  }
}

fn original_setups(plan: Plan, entries: [Entry]) -> List<List<Color>> {
  claim if plan.own_setup is some(own) {
    result.size == 1 and result[0] == own
  } else {
    result.size == entries.size and every index, entry in entries { result[index] == entry.setup }
  }

  if plan.own_setup is some(own) { [own] } else { entries.map(entry => entry.setup) }
}

// Has one outcome for each setup that's shown, in order, or is empty if the plan has no swap.
pub fn outcomes(plan: Plan, entries: [Entry]) -> List<Outcome> {
  proved require if plan.swap is some(swap) {
    swap.first < plan.problem.stock.size and swap.second < plan.problem.stock.size
  }

  proved require every setup in original_setups(plan, entries) { plan.problem.allows(setup) }
  proved require are_different_cords(plan.problem.surface, original_setups(plan, entries))
  claim if plan.swap is some(swap) {
    originals = original_setups(plan, entries)
    result.size == originals.size and every index, outcome in result {
      is_outcome_for(swap, plan.problem, originals, originals[index], outcome)
    }
  }

  // No two swapped setups make the same cord either.
  claim every a in 0..result.size {
    every b in 0..result.size {
      if a != b and result[a] is :shown(first) and result[b] is :shown(second) {
        not looks_the_same(plan.problem.surface, first, second)
      }
    }
  }

  swap = plan.swap else return []
  originals = original_setups(plan, entries)
  found = originals.map(original => outcome_for(swap, plan.problem, originals, original))
  prove every a in 0..found.size {
    every b in 0..found.size {
      if a != b and found[a] is :shown(first) and found[b] is :shown(second) {
        not looks_the_same(plan.problem.surface, first, second)
      }
    }
  } by {
    if found[a] is :shown(first) and found[b] is :shown(second) {
      sameness_survives_swap(plan.problem.surface, swap, originals[a], originals[b], first, second)
    }
  }

  found
}
