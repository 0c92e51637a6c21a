import random
import ./braid { Action }
import ./disk { Disk, Move, SlotCount }
import ./plan { Swap }
import ./routines { Habits, Routine }
import ./samples { round_braid, sketch_of }
import ./sketch { Sketch }

const valid = """
  slots 16  // a small disk
  threads 1 4 5 8 9 12 13 16
  cross 1>7 9>15
  slide 16>1 15>16 8>9 7>8
  turn 4
  color R 6 #c8372d brick red
  color w 4 ivory

  sketch
  R w .
  wwR
  """

const sketch_lines = "sketch\nR w .\nwwR"

fn with_rows(rows: [Text]) -> Text { valid.replace(sketch_lines, "sketch\n{rows.join("\n")}") }

fn sketch_in(read: Plan) -> Sketch { read.sketch() else panic("the plan has no sketch") }

// The mistake that's told for this plan, after its line if it has one.
fn error_of(text: Str) -> Text {
  _ = parse(text) catch e {
    return if e.line is some(line) { "{line}: {e.mistake.message()}" } else { e.mistake.message() }
  }

  "no error"
}

// The mistake in the valid plan once a part of it has been replaced.
fn error_with(part: Str, replacement: Str) -> Text {
  expect valid.contains(part)
  error_of(valid.replace(part, replacement))
}

// The mistake in the valid plan with these lines from line 9 on, just above its sketch.
fn error_adding(lines: Str) -> Text { error_with("sketch", "{lines}\nsketch") }

test "a plan gives the braid, the stock and the sketch" {
  read = parse(each(valid, "\u{feff}" + valid.replace("\n", "\r\n")))
  expect read.surface.steps == round_braid(8).steps
  expect read.stock() == [6, 4]
  expect read.goal == :sketch(sketch_of(["01.", "110"]))
  expect read.yarns.map(yarn => "{yarn.symbol} {yarn.shade} {yarn.name}")
    == ["R #c8372d brick red", "w #fffff0 ivory"]
}

test "the stitches around the cord can be given" {
  expect parse("around 6\n" + valid).surface.around() == 6
  expect error_with("turn 4", "turn 4\naround 5")
    == `6: "around" has to be a multiple of 2, the number of moves in a "cross"`
}

test "mistakes in the disk" {
  expect error_with("slots 16", each("slots 0", "slots 1001", "slots", "slots 16 16"))
    == "1: expected one number from 1 to 1000"
  expect error_with("slots 16", "") == `2: "slots" has to come before "threads"`
  expect error_with("turn 4", "slots 16") == `5: "slots" is given twice`
  expect error_with("13 16", "13 13") == "2: slot 13 would hold two threads"
  expect error_with("13 16", "13 17") == "2: the disk has no slot 17"
  expect error_with("13 16", "13 0") == `2: "0" isn't a slot number`
  expect error_of("") == `there's no "slots" line`
}

test "mistakes in the moves" {
  expect error_with("1>7", "1>8") == "3: in repeat 1, slot 8 would hold two threads"
  expect error_with("turn 4", "turn 2") == "3: in repeat 2, slot 1 has no thread to move"
  expect error_with("turn 4", "turn 8")
    == "the thread in slot 4 never crosses, so it isn't braided in"
  expect error_with("1>7", "1-7") == `3: "1-7" isn't a move, such as 1>15`
  expect error_with("slide", "cross")
    == `4: every "cross" needs as many moves as the first, which has 2`
  expect error_with("cross", "slide") == `there's no "cross" line, so no stitch is made`
  expect error_with("turn 4", "turn left") == "5: expected the number of slots to turn by"
  expect error_with("turn 4", "twist 4").starts_with("5: expected slots, threads, cross")
}

fn moves_text(moves: [Move]) -> Text {
  moves.map(move => "{move.from + 1}>{move.to + 1}").join(" ")
}

// The actions are on the lines from 3 on.
fn plan_for(start: Disk, actions: [Action]) -> Text {
  threads = start.slots.map(slot => "{slot + 1}").join(" ")
  lines = actions.map(action => match action {
    :cross(moves) => "cross {moves_text(moves)}"
    :slide(moves) => "slide {moves_text(moves)}"
    :turn(distance) => "turn {distance}"
  })

  "slots {start.slot_count}\nthreads {threads}\n{lines.join("\n")}\ncolor R 99 red\nbackground R"
}

// The same moves between the same real slots, with a cross for each. The disk is turned by
// `distance` for all but the first move of a cross, and then turned back.
fn one_to_a_line(actions: [Action], slot_count: SlotCount, distance: Int) -> List<Action> {
  var split = List<Action>()
  for action in actions {
    if action is :cross(moves) {
      split.append([:cross([moves[0]]), :turn(distance)])
      for move in moves[1..] {
        split.push(:cross([
          Move {
            from: (move.from - distance).floor_mod(slot_count),
            to: (move.to - distance).floor_mod(slot_count),
          },
        ]))
      }

      split.push(:turn(-distance))
    } else {
      split.push(action)
    }
  }

  split
}

test "a braid of opposite moves is never taken for one with a single spiral" (
  routine: Routine,
  habits: Habits,
  distance: i8,
) {
  pairs = Routine { ..routine, sector_count: 2 }
  (start, actions) = (pairs.start(), pairs.actions(habits))
  expect parse(plan_for(start, actions)).surface.spiral_count == 2
  expect parse(
    plan_for(start, one_to_a_line(actions, start.slot_count, distance))
  ) fails PlanError { .. }
}

test "single moves are refused just if the second starts opposite the first" (
  routine: Routine,
  habits: Habits,
  distance: i8,
) {
  start = routine.start()
  actions = one_to_a_line(routine.actions(habits), start.slot_count, distance)

  // The numbers that are printed on the rim go round with the disk.
  var rim = List.filled_by(start.slot_count, slot => slot), made = List<(Int, Int)>()
  for index, action in actions + actions {
    if action is :turn(turn) {
      top = turn.floor_mod(rim.size)
      rim = rim[top..] + rim[..top]
    }

    if action is :cross([move]) { made.push((rim[move.from], 3 + index % actions.size)) }
  }

  ((first, _), (second, line)) = (made[0], made[1])
  text = plan_for(start, actions)
  if rim.size % 2 == 0 and second == (first + rim.size / 2) % rim.size {
    expect error_of(text).starts_with("{line}: the second cross starts straight across")
  } else {
    expect parse(text).surface.value == braid.trace(start, actions, none)
  }
}

test "the second cross may be the first one's line again, in the next repeat" {
  text = "slots 8\nthreads 1\ncross 1>5\nturn {each(4, -4, 12)}\ncolor R 1 red\nbackground R"
  expect error_of(text).starts_with("3: the second cross starts straight across")
}

test "a move that fails, or a thread that never crosses, is told before a split cross" {
  split = valid.replace("1>7 9>15", "1>7\ncross 9>15")
  expect error_of(split.replace("turn 4", "turn 2"))
    == "3: in repeat 2, slot 1 has no thread to move"
  expect error_of(split.replace("turn 4", "turn 8"))
    == "the thread in slot 4 never crosses, so it isn't braided in"
}

test "mistakes in the colors" {
  expect error_with("R 6", "R 3") == "the braid needs 8 threads, but the colors add up to 7"
  expect error_with("R 6", "R -1") == `6: "-1" isn't a number of threads`
  expect error_with("w 4", "R 4") == "7: R already stands for another color"
  expect error_with("ivory", "ecru") == `7: "ecru" isn't a color, such as #c8372d or navy`
  expect error_with("ivory", "#fff0") == "7: a thread's color can't be transparent"
  expect error_with("brick", each("\u{1b}[2J", "\u{202e}", "\u{2069}"))
    == "6: the color's name has a character that can't be printed"
}

test "a count that isn't a number is told before a wrong color, and one out of range after it" {
  expect error_with("4 ivory", "x ecru") == `7: "x" isn't a number of threads`
  count = each("-1", "99999999999999999")
  expect error_with("4 ivory", "{count} ecru") == `7: "ecru" isn't a color, such as #c8372d or navy`
  expect error_with("4 ivory", "{count} ivory") == "7: \"{count}\" isn't a number of threads"
}

test "a wrong symbol is told which letters and digits will do" {
  symbol = each(".", "ww", "赤", "É", "７")
  expect error_with("w 4", "{symbol} 4")
    == "7: a color's symbol has to be one letter or digit from A to Z, a to z, or 0 to 9, not \"{symbol}\""
}

test "mistakes in the sketch" {
  expect error_with("wwR", "wwB") == `11: no color has the symbol "B"`
  expect error_with("wwR", "ww")
    == "11: every row has to be as wide as the first, which has 3 stitches"
  expect error_with("R w .", "RRRRR")
    == "10: the sketch is 5 stitches wide, but the cord has only 4 around"
  expect error_with("R w .\nwwR", "") == "the sketch has no rows"
}

test "a staggered sketch is refused, or else read as the shape that it has on the page" {
  (height, shifted_rows, margin) = (each(1..=6), each(0, 1), each(0..3))
  indents = List.filled_by(height, row => margin + if row % 2 == shifted_rows { 1 } else { 0 })
  read = parse(with_rows(indents.map(indent => " ".repeat(indent) + "R w R"))) catch _ {
    expect shifted_rows == 0 and height > 1
    return
  }

  // Both are counted in half stitches from the first stitch.
  for cell in sketch_in(read).cells {
    expect 2 * cell.column + cell.row % 2 == 2 * cell.column + indents[cell.row] - indents[0]
  }
}

test "indentation is refused at the first odd row that's right of a neighbor, or changes nothing" {
  (space, between) = each((" ", ""), ("\t", "\n"), (" ", "\n   // a comment"))
  (height, digits) = (each(1..=5), each(0..243))
  if digits >= 3.pow(height) { return }
  indents = List.filled_by(height, row => digits / 3.pow(row) % 3)
  text = with_rows(indents.map(indent => "{space.repeat(indent)}R w .{between}"))
  for row in 0..height by 2 {
    if [row - 1, row + 1].any(other => indents.get(other) is some(less) and less < indents[row]) {
      error = error_of(text)
      expect error.starts_with("{10 + row * (1 + between.count("\n"))}: the second, fourth, sixth")
      expect error.contains("row of dots") == (row == 0)
      return
    }
  }

  expect parse(text) == parse(with_rows(List.filled(height, "Rw.")))
}

test "with no sketch, the setup is the fixed threads and the background" {
  lines = each(
    "fix w 4 16\nbackground R",
    "background R\nfix R 1\nfix w 4 16",
    "fix w 4 16\nfix R 1 5 8 9 12 13",
  )
  expect parse(valid.replace(sketch_lines, lines)).goal == :own_setup([0, 1, 0, 0, 0, 0, 0, 1])
  expect parse("{lines}\n{valid}").goal is :sketch(_)
  expect error_with(sketch_lines, "{lines}\nsketch") == "the sketch has no rows"
}

test "with no sketch, every thread needs a color" {
  (lines, slot) = each(("", 1), ("fix R 1 4 8", 5))
  expect error_with(sketch_lines, lines)
    == "there's no sketch, and the thread in slot {slot} has no color: \"fix\" or \"background\" would also do"
}

test "too few background threads are a mistake only with no sketch, and fixed ones count" {
  lines = "fix R 1 4 5\nbackground w\nfix w 8 9"
  expect error_with(sketch_lines, lines) == "10: your setup needs 5 threads of w, but you have 4"
  expect error_adding(lines) == "no error"
}

test "a background may stand anywhere above the sketch" {
  expect sketch_in(parse(valid)).background is none
  next = each("slots", "turn", "color w", "sketch")
  expect sketch_in(parse(valid.replace(next, "background w\n{next}"))).background == 1
}

test "mistakes in the background" {
  symbol = each("W", "ww", ".")
  expect error_adding("background {symbol}") == "9: no color has the symbol \"{symbol}\""
  expect error_adding(each("background", "background w R"))
    == "9: expected one color's symbol, as in: background W"
  expect error_adding("background w\nbackground w") == `10: "background" is given twice`
}

test "fixes may stand anywhere above the sketch, and go by slot" {
  next = each("slots", "threads", "color R", "sketch")
  text = valid.replace("threads 1 4", "threads 4 1").replace(next, "fix w 16 1\nfix R 9\n{next}")
  expect parse(text).fixed == [none, 1, none, none, 0, none, none, 1]
}

test "mistakes in the fixes" {
  expect error_adding("fix B 1") == `9: no color has the symbol "B"`
  expect error_adding(each("fix", "fix R"))
    == "9: expected a color's symbol and at least one slot, as in: fix R 1 17"
  expect error_adding("fix R 0") == `9: "0" isn't a slot number`
  expect error_adding("fix R 1 7") == "9: slot 7 has no thread at the start"
  expect error_adding("fix R 17") == "9: slot 17 has no thread at the start"
  expect error_adding("fix R 4 4") == "9: slot 4 is already fixed"
  expect error_adding("fix R 4\nfix {each("R", "w")} 1 4") == "10: slot 4 is already fixed"
}

test "too many fixed threads are refused at the line that goes over" {
  fixes = "fix w 1 4\nfix w 5 8\nfix R 9\nfix w 12\nfix w 13"

  // With 3 of R, the colors don't add up to enough either.
  expect error_with("color R 6", "{fixes}\ncolor R {each(6, 3)}")
    == "9: the fixes need 5 threads of w, but you have 4"
}

test "a swap may stand anywhere above the sketch, and changes nothing that's searched" {
  next = each("slots", "turn", "color w", "sketch")
  read = parse(valid.replace(next, "swap w R\n{next}"))
  expect read.swap == Swap { first: 1, second: 0 }
  expect Plan { ..read, swap: none } == parse(valid)
}

test "mistakes in the swap" {
  expect error_adding(each("swap", "swap R", "swap Rw", "swap R w R"))
    == "9: expected two colors' symbols, as in: swap R W"
  expect error_adding("swap R R") == `9: "R" can't be swapped with itself`
  expect error_adding(each("swap R W", "swap W R")) == `9: no color has the symbol "W"`
  expect error_adding("swap R w\nswap {each("R w", "w R")}") == `10: "swap" is given twice`

  // With 3 of R, the colors don't add up to enough either.
  expect error_with("color R 6", "swap R W\ncolor R 3") == `6: no color has the symbol "W"`
}

test "of several mistakes, the one that's told goes by its kind and not by its line" {
  // Each mistake is a part of the valid plan, what replaces it, and the words that tell it.
  in_order = [
    ("ivory", "ecru", "isn't a color"),
    ("1>7", "1>8", "would hold two threads"),
    ("slots", "background B\nslots", `the symbol "B"`),
    ("slots", "fix F 1\nslots", `the symbol "F"`),
    ("slots", "swap S R\nslots", `the symbol "S"`),
    ("R 6", "R 3", "the colors add up to 7"),
    ("R w .", " R w .", "can't be indented"),
    ("R w .", "R w . R R", "the sketch is 5 stitches wide"),
    ("wwR", "wwZ", `the symbol "Z"`),
  ]
  first = each(0..in_order.size)
  var text = copy valid
  for (part, replacement, _) in reverse in_order[first..] {
    expect text.contains(part)
    text = text.replace(part, replacement)
  }

  expect error_of(text).contains(in_order[first].2)
}

// Unicode's space separators.
const spaces = " \u{a0}\u{1680}\u{2000}\u{2001}\u{2002}\u{2003}\u{2004}\u{2005}\u{2006}\u{2007}\u{2008}\u{2009}\u{200a}\u{202f}\u{205f}\u{3000}"

test "the kind of space never changes the plan, or the mistake that's found in it" (seed: u8) {
  plain = each(
    valid,
    " \n around 6 \nbackground w\nfix R 1 9\nswap R w\n{valid}",
    with_rows(["  R w . ", " ", "   w w R", " // a comment", "  . . R"]),
    with_rows([" R w .", "w w R"]),
    with_rows(["R w .", " w w"]),
    valid.replace("turn 4", "turn left twice"),
  )
  var mixed = "", rng = random.new(seed)
  kinds = spaces.char_list()
  for c in plain.chars {
    mixed.push_char(if c == ' ' { kinds[rng.below(kinds.size)] } else { c })
  }

  expect error_of(mixed) == error_of(plain)
  read = parse(plain) catch _ { return }
  expect parse(mixed) == read
}

test "a line separator or a character with no width isn't a space" {
  c = each("\u{b}", "\u{85}", "\u{200b}", "\u{2028}", "\u{2029}")
  expect error_with("turn 4", "turn{c}4").starts_with("5: expected slots, threads, cross")
}

test "any word in place of another is read or refused, and never panics" (
  position: u8,
  text: Text,
  number: Int,
) {
  plan_text = each(
    valid,
    "background w\nfix R 1 9\n{valid}",
    valid.replace(sketch_lines, "background R\nfix w 1 9"),
    "swap R w\n{valid}",
  )
  var words = plan_text.replace("\n", " \n ").split(' ').map(word => copy word)
  words[Int(position) % words.size] = each(text, "{number}", "1>{number}")
  _ = parse(words.join(" ")) catch e {
    expect not e.mistake.message().is_empty()
    return
  }
}
