// The ranking, or the braider's own setup, in words.
import ./cord { Color }
import ./plan { Plan, slot_number }
import ./ranking { Entry }
import ./swap { Outcome }

pub const own_title = "Your setup"

pub fn title(plan: Plan, rank: Int, entry: Entry) -> Text {
  start = "Setup {rank}: {entry.fit.mismatches.with_noun("mismatch", "mismatches")}"
  if not plan.counts_strays() { return start }
  "{start}, {entry.fit.strays.with_noun("stray", "strays")}"
}

// The title of the swapped setup that follows the one at `index`, or else why it's left out.
pub fn swap_title(plan: Plan, index: Size, outcome: Outcome) -> Text {
  pair = plan.swap else panic("only a plan with a swap has outcomes")
  symbols = "{plan.yarns[pair.first].symbol} and {plan.yarns[pair.second].symbol}"
  is_own = plan.goal is :own_setup(_)
  :left_out(obstacle) = outcome else {
    name = if is_own { copy own_title } else { "Setup {index + 1}" }
    return "{name} with {symbols} swapped"
  }

  reason = match obstacle {
    :fixed(thread) => "change the fixed thread in slot {slot_number(plan.start.slots[thread])}"
    :too_few(color, needed) => {
      yarn = plan.yarns[color]
      "need {needed.with_noun("thread", "threads")} of {yarn.symbol}, but you have {yarn.count}"
    }
    :same_cord(_) if is_own => "make the same cord as your setup"
    :same_cord(other) => "make the same cord as setup {other + 1}"
  }

  "No swap of {symbols}: it would {reason}"
}

pub fn summary(plan: Plan) -> Text {
  threads = plan.start.thread_count().with_noun("thread", "threads")
  around = plan.surface.around().with_noun("stitch", "stitches")
  start = "{threads}, {around} around the cord"
  sketch = plan.sketch() else return start
  "{start}, {sketch.cells.size} in the sketch"
}

fn slots_with(plan: Plan, setup: [Color], color: Color) -> List<Int> {
  // The braider counts slots from 1.
  claim every thread, slot in plan.start.slots {
    result.has(slot + 1) == (setup.get(thread) == color)
  }

  claim if setup.size == plan.start.slots.size { result.size == setup.count(used => used == color) }

  var numbers = List<Int>()
  for thread, slot in plan.start.slots {
    if setup[thread] == color { numbers.push(slot_number(slot)) }
  }

  numbers.sorted()
}

fn paragraph(plan: Plan, heading: Str, setup: [Color]) -> Text {
  var output = "\n{heading}\n"
  for color, yarn in plan.yarns {
    slots = slots_with(plan, setup, color).map(number => "{number}")
    if slots.is_empty() { continue }
    output.add("  {yarn.symbol} {yarn.name} ({slots.size} of {yarn.count}): {slots.join(" ")}\n")
  }

  output
}

fn swap_paragraph(plan: Plan, swaps: [Outcome], index: Size) -> Text {
  if plan.swap is none { return "" }
  heading = swap_title(plan, index, swaps[index])
  if swaps[index] is :shown(setup) { paragraph(plan, heading, setup) } else { "\n{heading}\n" }
}

pub fn text(plan: Plan, entries: [Entry], swaps: [Outcome]) -> Text {
  var output = "{summary(plan)}\n"
  if plan.goal is :own_setup(setup) {
    output.add(paragraph(plan, own_title, setup))
    output.add(swap_paragraph(plan, swaps, 0))
  }

  for index, entry in entries {
    output.add(paragraph(plan, title(plan, index + 1, entry), entry.setup))
    output.add(swap_paragraph(plan, swaps, index))
  }

  output
}
