// Setups with two colors swapped. They aren't ranked, but like any setup that's shown, they have to
// keep the braider's fixes and counts, and make a cord that she hasn't seen.
import ./cord { Color, is_same_cord, looks_the_same }
import ./disk { Thread }
import ./plan { Plan, Swap }
import ./ranking { Entry, Problem }

// Why a swapped setup is left out.
pub type Obstacle =
  | fixed(Thread)
  | too_few(color: Color, needed: Size)
  | same_cord(index: Size)  // as this one of the setups that aren't swapped

pub type Outcome = shown(List<Color>) | left_out(Obstacle)

fn swapped(swap: Swap, setup: [Color]) -> List<Color> {
  setup.map(color => {
    if color == swap.first {
      swap.second
    } else if color == swap.second {
      swap.first
    } else {
      color
    }
  })
}

fn find_obstacle(problem: Problem, originals: [List<Color>], setup: [Color]) -> Obstacle? {
  for thread, chosen in problem.fixed {
    if chosen is some(color) and setup[thread] != color { return :fixed(thread) }
  }

  for color, count in problem.stock {
    needed = setup.count(used => used == color)
    if needed > count { return :too_few(color, needed) }
  }

  :same_cord(try originals.find_where(other => is_same_cord(problem.surface, other, setup)))
}

// Has one outcome for each setup that's shown, in order, or is empty if the plan has no swap.
pub fn outcomes(plan: Plan, entries: [Entry]) -> List<Outcome> {
  swap = plan.swap else return []
  originals: List<List<Color>> = if plan.own_setup is some(own) {
    [own]
  } else {
    entries.map(entry => entry.setup)
  }

  originals.map(original => {
    setup = swapped(swap, original)
    if find_obstacle(plan.problem, originals, setup) is some(obstacle) {
      Outcome.left_out(obstacle)
    } else {
      Outcome.shown(setup)
    }
  })
}
