// The ranking, or the braider's own setup, in words.
import ./cord { Color }
import ./lineup { Listing, Standing, Swapped }
import ./plan { Plan, slot_number }

fn name(standing: Standing) -> Text {
  match standing {
    :own => "Your setup"
    :ranked(rank, _) => "Setup {rank}"
  }
}

pub fn title(plan: Plan, standing: Standing) -> Text {
  :ranked(_, fit) = standing else return name(standing)
  start = "{name(standing)}: {fit.mismatches.with_noun("mismatch", "mismatches")}"
  if not plan.counts_strays() { return start }
  "{start}, {fit.strays.with_noun("stray", "strays")}"
}

// The title of a swapped setup, or else why it's left out. `standing` is that of its original.
pub fn swap_title(plan: Plan, standing: Standing, swapped: Swapped) -> Text {
  Swapped { pair, outcome } = swapped
  symbols = "{plan.yarns[pair.first].symbol} and {plan.yarns[pair.second].symbol}"
  :left_out(obstacle) = outcome else return "{name(standing)} with {symbols} swapped"
  reason = match obstacle {
    :fixed(thread) => "change the fixed thread in slot {slot_number(plan.start.slots[thread])}"
    :too_few(shortage) => "need {shortage.describe()}"
    :same_cord(_) if standing is :own => "make the same cord as your setup"
    :same_cord(other) => "make the same cord as setup {other + 1}"
  }

  "No swap of {symbols}: it would {reason}"
}

pub fn summary(plan: Plan) -> Text {
  threads = plan.start.thread_count().with_noun("thread", "threads")
  around = plan.surface.around().with_noun("stitch", "stitches")
  start = "{threads}, {around} around the cord"
  sketch = plan.sketch() else return start
  "{start}, {sketch.cells.size} in the sketch"
}

fn slots_with(plan: Plan, setup: [Color], color: Color) -> List<Int> {
  // The braider counts slots from 1.
  claim every thread, slot in plan.start.slots {
    result.has(slot + 1) == (setup.get(thread) == color)
  }

  claim if setup.size == plan.start.slots.size { result.size == setup.count(used => used == color) }

  var numbers = List<Int>()
  for thread, slot in plan.start.slots {
    if setup[thread] == color { numbers.push(slot_number(slot)) }
  }

  numbers.sorted()
}

fn paragraph(plan: Plan, heading: Str, setup: [Color]) -> Text {
  var output = "\n{heading}\n"
  for color, yarn in plan.yarns {
    slots = slots_with(plan, setup, color).map(number => "{number}")
    if slots.is_empty() { continue }
    output.add("  {yarn.symbol} {yarn.name} ({slots.size} of {yarn.count}): {slots.join(" ")}\n")
  }

  output
}

fn swap_paragraph(plan: Plan, standing: Standing, swapped: Swapped) -> Text {
  heading = swap_title(plan, standing, swapped)
  if swapped.outcome is :shown(setup) { paragraph(plan, heading, setup) } else { "\n{heading}\n" }
}

pub fn text(plan: Plan, listings: [Listing]) -> Text {
  var output = "{summary(plan)}\n"
  for listing in listings {
    output.add(paragraph(plan, title(plan, listing.standing), listing.setup))
    if listing.swapped is some(swapped) {
      output.add(swap_paragraph(plan, listing.standing, swapped))
    }
  }

  output
}
