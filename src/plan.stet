// What the braider has and what she wants, once her plan has been read and accepted.
import colors
import ./cord { Color, is_allowed }
import ./disk { Disk, Slot }
import ./ranking { Problem }
import ./sketch { Sketch }
import ./surface { Surface }

// One of the braider's colors. `symbol` stands for it in the sketch.
pub data Yarn { symbol: Char, count: Size, shade: colors.Color, name: Text }

// A setup needs more threads of a color than the braider has.
pub data Shortage { symbol: Char, needed: Size, count: Size }

// Returns none if there's enough of this color.
pub fn Yarn.shortage(self, needed: Size) -> Shortage? {
  if needed > @count { Shortage { symbol: @symbol, needed, count: @count } } else { none }
}

// As in "5 threads of R, but you have 4".
pub fn Shortage.describe(self) -> Text {
  "{@needed.with_noun("thread", "threads")} of {@symbol}, but you have {@count}"
}

// Two colors that trade places, in the order that the braider wrote them.
pub data Swap { first: Color, second: Color }

// The braider wants either the setups that come closest to a sketch, or the cord of her own.
pub type Goal = sketch(Sketch) | own_setup(List<Color>)

pub data Plan {
  start: Disk,
  surface: Frozen<Surface>,  // shared with the search, since a long repeat makes it large
  yarns: List<Yarn>,
  fixed: List<Color?>,  // the color that she has chosen for each thread, if any
  goal: Goal,
  swap: Swap?,
} where fixed.size == surface.thread_count

pub fn Plan.sketch(self) -> read Sketch? {
  if @goal is :sketch(sketch) { sketch } else { none }
}

// Only a search on a background has strays.
pub fn Plan.counts_strays(self) -> Bool {
  @goal is :sketch(sketch) and sketch.background is not none
}

// The number of threads that the braider has of each color.
pub fn Plan.stock(self) -> List<Size> { @yarns.map(yarn => yarn.count) }

pub spec fn Plan.allows(self, setup: [Color]) -> Bool {
  is_allowed(@surface, @yarns.map(yarn => yarn.count), @fixed, setup)
}

pub fn Plan.problem(self, sketch: Sketch) -> Problem {
  claim identical(result.surface, @surface) and identical(result.sketch, sketch)
  claim result.stock == @yarns.map(yarn => yarn.count) and result.fixed == @fixed

  Problem { surface: @surface, sketch, stock: @stock(), fixed: @fixed }
}

// The braider counts slots from 1.
pub fn slot_number(slot: Slot) -> Int { slot + 1 }
