// Everything that can be wrong with a plan, and how each is told to the braider.
import ../disk { MoveError, Slot }
import ../plan { Shortage, slot_number }

// A Text is a word as the braider wrote it.
pub type Mistake =
  // In any line
  | unknown_keyword(Text)
  | given_twice(Text)
  | not_a_slot(Text)
  | not_from_one_to(Int)
  | unknown_symbol(Text)
  // In the disk
  | no_slots_line
  | threads_before_slots
  | bad_thread(MoveError)
  // In the moves
  | no_moves
  | not_a_move(Text)
  | not_a_turn
  | bad_move(repeat: Int, reason: MoveError)
  | uneven_cross(spiral_count: Size)
  | no_stitches
  | never_crosses(Slot)
  | uneven_around(spiral_count: Size)
  | split_cross
  // In the colors
  | incomplete_color
  | not_a_symbol(Text)
  | not_a_count(Text)
  | not_a_shade(Text)
  | transparent_shade
  | unprintable_name
  | symbol_taken(Char)
  | too_few_in_all(needed: Size, total: Int)
  // In the background, the fixes and the swap
  | not_one_symbol
  | incomplete_fix
  | nothing_to_fix(Slot)
  | fixed_twice(Slot)
  | too_few_for_fixes(Shortage)
  | thread_without_color(Slot)
  | too_few_for_own_setup(Shortage)
  | not_two_symbols
  | swapped_with_itself(Text)
  // In the sketch
  | words_after_sketch
  | no_rows
  | first_row_indented
  | later_row_indented
  | too_wide(width: Size, around: Int)
  | uneven_row(width: Size)

// There's no line if the mistake is in the plan as a whole.
pub data PlanError { line: Int?, mistake: Mistake }

const stagger_rule = "the second, fourth, sixth... rows sit to the right, so this row can't be indented further than the one above or below it"

fn describe(error: MoveError) -> Text {
  match error {
    :no_thread(slot) => "slot {slot_number(slot)} has no thread to move"
    :taken(slot) => "slot {slot_number(slot)} would hold two threads"
    :no_such_slot(slot) => "the disk has no slot {slot_number(slot)}"
  }
}

pub fn Mistake.message(self) -> Text {
  match self {
    :unknown_keyword(word) => "expected slots, threads, cross, slide, turn, around, color, background, fix, swap or sketch, not \"{word}\""
    :given_twice(keyword) => "\"{keyword}\" is given twice"
    :not_a_slot(word) => "\"{word}\" isn't a slot number"
    :not_from_one_to(most) => "expected one number from 1 to {most}"
    :unknown_symbol(word) => "no color has the symbol \"{word}\""

    :no_slots_line => `there's no "slots" line`
    :threads_before_slots => `"slots" has to come before "threads"`
    :bad_thread(reason) => describe(reason)

    :no_moves => "expected at least one move, such as 1>15"
    :not_a_move(word) => "\"{word}\" isn't a move, such as 1>15"
    :not_a_turn => "expected the number of slots to turn by"
    :bad_move(repeat, reason) => "in repeat {repeat}, {describe(reason)}"
    :uneven_cross(count) => "every \"cross\" needs as many moves as the first, which has {count}"
    :no_stitches => `there's no "cross" line, so no stitch is made`
    :never_crosses(slot) =>
      "the thread in slot {slot_number(slot)} never crosses, so it isn't braided in"
    :uneven_around(count) =>
      "\"around\" has to be a multiple of {count}, the number of moves in a \"cross\""
    :split_cross => `the second cross starts straight across the disk from the first, and opposite moves belong on one "cross" line`

    :incomplete_color => "expected a letter, a count and a color, as in: color R 8 #c8372d red"
    :not_a_symbol(word) => "a color's symbol has to be one letter or digit from A to Z, a to z, or 0 to 9, not \"{word}\""
    :not_a_count(word) => "\"{word}\" isn't a number of threads"
    :not_a_shade(word) => "\"{word}\" isn't a color, such as #c8372d or navy"
    :transparent_shade => "a thread's color can't be transparent"
    :unprintable_name => "the color's name has a character that can't be printed"
    :symbol_taken(symbol) => "{symbol} already stands for another color"
    :too_few_in_all(needed, total) =>
      "the braid needs {needed.with_noun("thread", "threads")}, but the colors add up to {total}"

    :not_one_symbol => "expected one color's symbol, as in: background W"
    :incomplete_fix => "expected a color's symbol and at least one slot, as in: fix R 1 17"
    :nothing_to_fix(slot) => "slot {slot_number(slot)} has no thread at the start"
    :fixed_twice(slot) => "slot {slot_number(slot)} is already fixed"
    :too_few_for_fixes(shortage) => "the fixes need {shortage.describe()}"
    :thread_without_color(slot) => "there's no sketch, and the thread in slot {slot_number(slot)} has no color: \"fix\" or \"background\" would also do"
    :too_few_for_own_setup(shortage) => "your setup needs {shortage.describe()}"
    :not_two_symbols => "expected two colors' symbols, as in: swap R W"
    :swapped_with_itself(word) => "\"{word}\" can't be swapped with itself"

    :words_after_sketch => `the sketch's rows go on the lines below "sketch"`
    :no_rows => "the sketch has no rows"
    :first_row_indented => "{stagger_rule}. A row of dots above it will do"
    :later_row_indented => stagger_rule
    :too_wide(width, around) =>
      "the sketch is {width} stitches wide, but the cord has only {around} around"
    :uneven_row(width) =>
      "every row has to be as wide as the first, which has {width.with_noun("stitch", "stitches")}"
  }
}
