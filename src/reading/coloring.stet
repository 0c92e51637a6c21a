// Looks up the colors that a draft's symbols stand for, and checks them against the braider's
// counts.
import ../cord { Color, is_within_stock }
import ../disk { Disk }
import ../plan { Swap, Yarn }
import ./draft { Draft, Numbered }
import ./mistakes { PlanError }

pub fn color_for(yarns: [Yarn], symbol: Str, line: Int) -> Color {
  yarns.find_where(yarn => "{yarn.symbol}" == symbol)
    else fail PlanError { line, mistake: :unknown_symbol(symbol) }
}

pub fn background_color(draft: Draft) -> Color? {
  Numbered { line, value: symbol } = try draft.background
  color_for(draft.yarns, symbol, line)
}

pub fn swapped_colors(draft: Draft) -> Swap? {
  Numbered { line, value: (first, second) } = try draft.swap
  Swap { first: color_for(draft.yarns, first, line), second: color_for(draft.yarns, second, line) }
}

pub spec fn fits_stock(fixed: [Color?], yarns: [Yarn]) -> Bool {
  (every each in fixed {
    if each is some(color) { color < yarns.size }
  }) and every color, yarn in yarns { fixed.count(each => each == color) <= yarn.count }
}

pub fn fixed_colors(draft: Draft, start: Disk) -> List<Color?> {
  claim if succeeds {
    result.size == start.slots.size and fits_stock(result, draft.yarns)
  }

  var fixed: List<Color?> = List.filled(start.thread_count(), none)
  for Numbered { line, value: fix } in draft.fixes {
    invariant fits_stock(fixed, draft.yarns)

    color = color_for(draft.yarns, fix.symbol, line)
    for slot in fix.slots {
      invariant every each in fixed {
        if each is some(other) { other < draft.yarns.size }
      }

      invariant every other, yarn in draft.yarns {
        other == color or fixed.count(each => each == other) <= yarn.count
      }

      thread = start.slots.find(slot) else fail PlanError { line, mistake: :nothing_to_fix(slot) }
      if fixed[thread] is not none { fail PlanError { line, mistake: :fixed_twice(slot) } }
      fixed[thread] = color
    }

    if draft.yarns[color].shortage(fixed.count(each => each == color)) is some(shortage) {
      fail PlanError { line, mistake: :too_few_for_fixes(shortage) }
    }
  }

  fixed
}

pub fn own_setup(draft: Draft, start: Disk, fixed: [Color?], background: Color?) -> List<Color> {
  proved require fits_stock(fixed, draft.yarns)
  claim if succeeds {
    result.size == fixed.size
      and every thread, chosen in fixed { result[thread] == (chosen else background) }
  }

  claim if succeeds { is_within_stock(result, draft.yarns.map(yarn => yarn.count)) }

  var setup = List<Color>()
  for thread, chosen in fixed {
    color = (chosen else background)
      else fail PlanError { line: none, mistake: :thread_without_color(start.slots[thread]) }
    setup.push(color)
  }

  if background is some(color)
      and draft.yarns[color].shortage(setup.count(used => used == color)) is some(shortage) {
    fail PlanError { line: draft.background?.line, mistake: :too_few_for_own_setup(shortage) }
  }

  setup
}

pub fn check_total(yarns: [Yarn], needed: Size) {
  total = yarns.map(yarn => yarn.count).sum()
  if total < needed {
    fail PlanError { line: none, mistake: :too_few_in_all(needed, total) }
  }
}
