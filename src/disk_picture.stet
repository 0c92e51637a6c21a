// Draws a starting disk from above.
import markup
import math { tau }
import ./cord { Color }
import ./disk { Slot, SlotCount }
import ./figure { Figure, dark_ink, ink_on, number }
import ./plan { Plan, Yarn, slot_number }

const slot_spacing = 23.0
const margin = 34.0  // room for the slot numbers

data Rim { slot_count: SlotCount, radius: F64 }

// The top of the disk is between the last slot and the first, as on a shop-bought disk.
fn Rim.point(self, slot: Slot, beyond: F64) -> (Text, Text) {
  angle = tau * (F64(slot) + 0.5) / F64(@slot_count)
  (number((@radius + beyond) * angle.sin()), number(-(@radius + beyond) * angle.cos()))
}

fn Rim.draw_slot(self, slot: Slot, is_used: Bool) -> Html {
  (inner_x, inner_y) = @point(slot, -14.0)
  (x, y) = @point(slot, 0.0)
  (label_x, label_y) = @point(slot, 22.0)
  (ink, weight) = if is_used { (dark_ink, "bold") } else { ("#948b7d", "normal") }
  """
    <line x1="{inner_x}" y1="{inner_y}" x2="{x}" y2="{y}" stroke="#a89d8a" stroke-width="1.5"/>
    <text x="{label_x}" y="{label_y}" dy="4" fill="{ink}" font-weight="{weight}">{slot_number(slot)}</text>

    """
}

fn Rim.draw_thread(self, slot: Slot, yarn: Yarn) -> Html {
  (x, y) = @point(slot, 0.0)
  shade = "{yarn.shade}"
  symbol = "{yarn.symbol}"
  """
    <line x2="{x}" y2="{y}" stroke="{dark_ink}" stroke-opacity="0.4" stroke-width="5.5"/>
    <line x2="{x}" y2="{y}" stroke="{shade}" stroke-width="4"/>
    <circle class="thread" cx="{x}" cy="{y}" r="10" fill="{shade}" stroke="#4a443b"/>
    <text x="{x}" y="{y}" dy="4" fill="{ink_on(yarn.shade)}" font-weight="bold">{symbol}</text>

    """
}

// A padlock on the thread, just inside the rim. It has its own backing, so it shows on any color.
fn Rim.draw_padlock(self, slot: Slot) -> Html {
  (x, y) = @point(slot, -21.0)
  """
    <g class="fixed" transform="translate({x} {y})" stroke="{dark_ink}">
    <circle r="8.5" fill="#ffffff"/>
    <path d="M-2.3 -1v-2a2.3 2.3 0 0 1 4.6 0v2" fill="none" stroke-width="1.4"/><path d="M-3.5 -0.5h7v5h-7z" fill="{dark_ink}"/>
    </g>

    """
}

pub fn draw(plan: Plan, setup: [Color]) -> Figure {
  start = plan.start
  rim = Rim {
    slot_count: start.slot_count,
    radius: max(118.0, slot_spacing * F64(start.slot_count) / tau),
  }

  var parts = List<Html>()
  for slot in 0..start.slot_count { parts.push(rim.draw_slot(slot, start.slots.has(slot))) }
  for thread, slot in start.slots { parts.push(rim.draw_thread(slot, plan.yarns[setup[thread]])) }
  for thread, slot in start.slots {
    if plan.fixed[thread] is not none { parts.push(rim.draw_padlock(slot)) }
  }

  center = rim.radius + margin
  Figure {
    width: 2.0 * center,
    height: 2.0 * center,
    shapes: """
      <g class="disk" transform="translate({number(center)} {number(center)})" font-size="11" text-anchor="middle">
      <circle r="{number(rim.radius)}" fill="#e9e1d1" stroke="#a89d8a"/>
      <circle r="24" fill="#ffffff" stroke="#a89d8a"/>
      {parts}<circle r="7" fill="#4a443b"/>
      </g>
      """,
  }
}
