// Reads a plan: the braider's disk, moves, colors and sketch. README.md describes the format.
import colors
import unicode
import ./braid { Action, BraidError }
import ./cord { Color, is_allowed, is_within_stock }
import ./disk { Disk, Move, Slot }
import ./ranking { Problem }
import ./reading/mistakes { Mistake, PlanError }
import ./sketch { Cell, Sketch }
import ./surface { Count, Surface }

// Every slot, and every stitch around the cord, is drawn. Real disks have 32 or 64 slots.
const max_drawn = 1000

// One of the braider's colors. `symbol` stands for it in the sketch.
pub data Yarn { symbol: Char, count: Size, shade: colors.Color, name: Text }

// A setup needs more threads of a color than the braider has.
pub data Shortage { symbol: Char, needed: Size, count: Size }

// Returns none if there's enough of this color.
pub fn Yarn.shortage(self, needed: Size) -> Shortage? {
  if needed > @count { Shortage { symbol: @symbol, needed, count: @count } } else { none }
}

// As in "5 threads of R, but you have 4".
pub fn Shortage.describe(self) -> Text {
  "{@needed.with_noun("thread", "threads")} of {@symbol}, but you have {@count}"
}

// Two colors that trade places, in the order that the braider wrote them.
pub data Swap { first: Color, second: Color }

// The braider wants either the setups that come closest to a sketch, or the cord of her own.
pub type Goal = sketch(Sketch) | own_setup(List<Color>)

pub data Plan {
  start: Disk,
  surface: Surface,
  yarns: List<Yarn>,
  fixed: List<Color?>,  // the color that she has chosen for each thread, if any
  goal: Goal,
  swap: Swap?,
} where fixed.size == surface.thread_count

pub fn Plan.sketch(self) -> read Sketch? {
  if @goal is :sketch(sketch) { sketch } else { none }
}

// Only a search on a background has strays.
pub fn Plan.counts_strays(self) -> Bool {
  @goal is :sketch(sketch) and sketch.background is not none
}

// The number of threads that the braider has of each color.
pub fn Plan.stock(self) -> List<Size> { @yarns.map(yarn => yarn.count) }

pub spec fn Plan.allows(self, setup: [Color]) -> Bool {
  is_allowed(@surface, @yarns.map(yarn => yarn.count), @fixed, setup)
}

pub fn Plan.problem(self, sketch: Sketch) -> Problem {
  claim identical(result.surface, @surface) and identical(result.sketch, sketch)
  claim result.stock == @yarns.map(yarn => yarn.count) and result.fixed == @fixed

  Problem { surface: @surface, sketch, stock: @stock(), fixed: @fixed }
}

data Numbered<T> { line: Int, value: T }

// The color and the threads may be given on later lines, so they're looked up at the end.
data Fix { symbol: Text, slots: List<Slot> }

// A line of the sketch. `indent` is the number of spaces and tabs that it begins with.
data Row { indent: Size, symbols: List<Char> }

// What the lines have said so far.
data Draft {
  start: Disk? = none,
  actions: List<Numbered<Action>> = [],
  around: Numbered<Count>? = none,
  yarns: List<Yarn> = [],
  background: Numbered<Text>? = none,  // a symbol, whose color may be on a later line
  fixes: List<Numbered<Fix>> = [],
  swap: Numbered<(Text, Text)>? = none,  // two symbols, whose colors may be on later lines
  rows: List<Numbered<Row>>? = none,     // none until the line "sketch"
}

// The braider counts slots from 1.
pub fn slot_number(slot: Slot) -> Int { slot + 1 }

fn parse_slot(word: Str) -> Slot {
  if word.to_int() is some(number) and number >= 1 and Slot.of(number - 1) is some(slot) {
    return slot
  }

  fail Mistake.not_a_slot(word)
}

fn parse_moves(words: [Str]) -> List<Move> {
  if words.is_empty() { fail Mistake.no_moves }
  words.map(word => {
    (from, some(to)) = word.cut('>') else fail Mistake.not_a_move(word)
    Move { from: parse_slot(from), to: parse_slot(to) }
  })
}

fn parse_drawn_count(words: [Str]) -> Count {
  if words is [word] and word.to_int() is some(number) and 1 <= number <= max_drawn {
    return number
  }

  fail Mistake.not_from_one_to(max_drawn)
}

fn parse_turn(words: [Str]) -> Int {
  if words is [word] and word.to_int() is some(distance) { return distance }
  fail Mistake.not_a_turn
}

fn parse_background(words: [Str]) -> Text {
  if words is [symbol] { return symbol }
  fail Mistake.not_one_symbol
}

fn parse_fix(words: [Str]) -> Fix {
  [symbol, _, ..] = words else fail Mistake.incomplete_fix
  Fix { symbol, slots: words[1..].map(word => parse_slot(word)) }
}

fn parse_swap(words: [Str]) -> (Text, Text) {
  [first, second] = words else fail Mistake.not_two_symbols
  if first == second { fail Mistake.swapped_with_itself(first) }
  (first, second)
}

fn parse_symbol(word: Str) -> Char {
  if word.size == 1 and (word[0].is_letter() or word[0].is_digit()) { return Char(word[0]) }
  fail Mistake.not_a_symbol(word)
}

fn parse_shade(word: Str) -> colors.Color {
  shade = colors.parse(word) else fail Mistake.not_a_shade(word)
  if shade.alpha() != 255 { fail Mistake.transparent_shade }
  shade
}

fn parse_yarn(words: [Str]) -> Yarn {
  [symbol_word, count_word, shade_word, ..] = words else fail Mistake.incomplete_color
  symbol = parse_symbol(symbol_word)
  number = count_word.to_int() else fail Mistake.not_a_count(count_word)
  shade = parse_shade(shade_word)
  name = if words.size > 3 { words[3..].join(" ") } else { copy shade_word }
  if name.char_list().any(c => c.is_unsafe_to_print()) { fail Mistake.unprintable_name }

  // A number that's out of range, such as -1, is told only after a wrong shade or name.
  count = Size.of(number) else fail Mistake.not_a_count(count_word)
  Yarn { symbol, count, shade, name }
}

fn parse_row(text: Str) -> Row {
  margin = text[..text.size - text.trim_start().size]
  Row {
    indent: margin.bytes.count(byte => byte is ' ' | '\t'),
    symbols: text.words().list().join("").char_list(),
  }
}

fn Draft.add_threads(edit self, words: [Str]) {
  edit start = @start else fail Mistake.threads_before_slots
  for word in words {
    slot = parse_slot(word)
    start.add_thread(slot) catch e { fail Mistake.bad_thread(e) }
  }
}

fn Draft.add_yarn(edit self, take yarn: Yarn) {
  if @yarns.any(other => other.symbol == yarn.symbol) { fail Mistake.symbol_taken(yarn.symbol) }
  @yarns.push(yarn)
}

fn Draft.read_line(edit self, line: Int, text: Str) {
  words = text.words().list()
  keyword = words.first() else return
  if edit @rows is some(rows) {
    rows.push(Numbered { line, value: parse_row(text) })
    return
  }

  rest = words[1..]
  match keyword {
    "slots" if @start is none => @start = Disk.empty(parse_drawn_count(rest))
    "around" if @around is none => @around = Numbered { line, value: parse_drawn_count(rest) }
    "background" if @background is none => @background = Numbered {
      line,
      value: parse_background(rest),
    }
    "swap" if @swap is none => @swap = Numbered { line, value: parse_swap(rest) }
    "slots" | "around" | "background" | "swap" => fail Mistake.given_twice(keyword)
    "threads" => @add_threads(rest)
    "cross" => @actions.push(Numbered { line, value: :cross(parse_moves(rest)) })
    "slide" => @actions.push(Numbered { line, value: :slide(parse_moves(rest)) })
    "turn" => @actions.push(Numbered { line, value: :turn(parse_turn(rest)) })
    "color" => @add_yarn(parse_yarn(rest))
    "fix" => @fixes.push(Numbered { line, value: parse_fix(rest) })
    "sketch" if rest.is_empty() => @rows = []
    "sketch" => fail Mistake.words_after_sketch
    else => fail Mistake.unknown_keyword(keyword)
  }
}

fn Draft.locate(self, error: BraidError) -> PlanError {
  (line, mistake): (Int?, Mistake) = match error {
    :bad_move(action, repeat, reason) => (@actions[action].line, :bad_move(repeat, reason))
    :uneven_cross(action, count) => (@actions[action].line, :uneven_cross(count))
    :no_stitches => (none, :no_stitches)
    :never_crosses(slot) => (none, :never_crosses(slot))
    :uneven_around(count) => (@around?.line, :uneven_around(count))
    :split_cross(action) => (@actions[action].line, :split_cross)
  }

  PlanError { line, mistake }
}

fn Draft.color_for(self, symbol: Str, line: Int) -> Color {
  @yarns.find_where(yarn => "{yarn.symbol}" == symbol)
    else fail PlanError { line, mistake: :unknown_symbol(symbol) }
}

fn Draft.background_color(self) -> Color? {
  Numbered { line, value: symbol } = try @background
  @color_for(symbol, line)
}

fn Draft.swapped_colors(self) -> Swap? {
  Numbered { line, value: (first, second) } = try @swap
  Swap { first: @color_for(first, line), second: @color_for(second, line) }
}

spec fn fits_stock(fixed: [Color?], yarns: [Yarn]) -> Bool {
  (every each in fixed {
    if each is some(color) { color < yarns.size }
  }) and every color, yarn in yarns { fixed.count(each => each == color) <= yarn.count }
}

fn Draft.fixed_colors(self, start: Disk) -> List<Color?> {
  claim if succeeds {
    result.size == start.slots.size and fits_stock(result, @yarns)
  }

  var fixed: List<Color?> = List.filled(start.thread_count(), none)
  for Numbered { line, value: fix } in @fixes {
    invariant fits_stock(fixed, @yarns)

    color = @color_for(fix.symbol, line)
    for slot in fix.slots {
      invariant every each in fixed {
        if each is some(other) { other < @yarns.size }
      }

      invariant every other, yarn in @yarns {
        other == color or fixed.count(each => each == other) <= yarn.count
      }

      thread = start.slots.find(slot) else fail PlanError { line, mistake: :nothing_to_fix(slot) }
      if fixed[thread] is not none { fail PlanError { line, mistake: :fixed_twice(slot) } }
      fixed[thread] = color
    }

    if @yarns[color].shortage(fixed.count(each => each == color)) is some(shortage) {
      fail PlanError { line, mistake: :too_few_for_fixes(shortage) }
    }
  }

  fixed
}

fn Draft.own_setup(self, start: Disk, fixed: [Color?], background: Color?) -> List<Color> {
  proved require fits_stock(fixed, @yarns)
  claim if succeeds {
    result.size == fixed.size
      and every thread, chosen in fixed { result[thread] == (chosen else background) }
  }

  claim if succeeds { is_within_stock(result, @yarns.map(yarn => yarn.count)) }

  var setup = List<Color>()
  for thread, chosen in fixed {
    color = (chosen else background)
      else fail PlanError { line: none, mistake: :thread_without_color(start.slots[thread]) }
    setup.push(color)
  }

  if background is some(color)
      and @yarns[color].shortage(setup.count(used => used == color)) is some(shortage) {
    fail PlanError { line: @background?.line, mistake: :too_few_for_own_setup(shortage) }
  }

  setup
}

// A sketch that's drawn with the other rows to the right would be read as another shape.
fn check_stagger(rows: [Numbered<Row>]) {
  for index in 0..rows.size by 2 {
    Numbered { line, value: row } = rows[index]
    neighbors = [rows.get(index - 1), rows.get(index + 1)]
    if neighbors.any(neighbor => neighbor is some(other) and row.indent > other.value.indent) {
      fail PlanError {
        line,
        mistake: if index == 0 { :first_row_indented } else { :later_row_indented },
      }
    }
  }
}

fn Draft.sketch(self, rows: [Numbered<Row>], surface: Surface, background: Color?) -> Sketch {
  first = rows.first() else fail PlanError { line: none, mistake: :no_rows }
  check_stagger(rows)
  width = first.value.symbols.size

  // A wider sketch would wrap onto itself, and count some stitches twice.
  if width > surface.around() {
    fail PlanError { line: first.line, mistake: :too_wide(width, surface.around()) }
  }

  var cells = List<Cell>()
  for row, Numbered { line, value: Row { symbols, .. } } in rows {
    if symbols.size != width { fail PlanError { line, mistake: :uneven_row(width) } }
    for column, symbol in symbols {
      if symbol == '.' { continue }
      cells.push(Cell { row, column, color: @color_for("{symbol}", line) })
    }
  }

  Sketch { height: rows.size, width, cells, background }
}

fn Draft.check_total(self, needed: Size) {
  total = @yarns.map(yarn => yarn.count).sum()
  if total < needed {
    fail PlanError { line: none, mistake: :too_few_in_all(needed, total) }
  }
}

fn Draft.finish(self) -> Plan {
  start = @start else fail PlanError { line: none, mistake: :no_slots_line }
  actions = @actions.map(action => action.value)
  surface = braid.checked_surface(start, actions, @around?.value) catch e { fail @locate(e) }
  background = @background_color()
  fixed = @fixed_colors(start)
  swap = @swapped_colors()
  goal: Goal = if @rows is some(rows) {
    // This comes after the counts above, whose errors can name a line.
    @check_total(start.thread_count())
    :sketch(@sketch(rows, surface, background))
  } else {
    setup = @own_setup(start, fixed, background)
    proof cord.total_is_enough(setup, @yarns.map(yarn => yarn.count))
    :own_setup(setup)
  }

  Plan { start, surface, yarns: @yarns, fixed, goal, swap }
}

fn with_plain_spaces(text: Str) -> Text {
  var plain = ""
  for c in text.chars {
    plain.push_char(if unicode.category(c) == :space_separator { ' ' } else { c })
  }

  plain
}

pub fn parse(text: Str) -> Plan {
  // The surface has the braider's own threads, and she has enough to load them all.
  claim if succeeds {
    result.surface.thread_count == result.start.slots.size
      and result.stock().sum() >= result.start.slots.size
  }

  // Her own setup keeps her fixes, and keeps to her counts.
  claim if succeeds and result.goal is :own_setup(setup) { result.allows(setup) }

  // The colors to swap are two of hers.
  claim if succeeds and result.swap is some(swap) {
    swap.first < result.yarns.size and swap.second < result.yarns.size
  }

  var draft = Draft {}
  for index, line in with_plain_spaces(text).lines() {
    (content, _) = line.cut_text("//")
    draft.read_line(index + 1, content) catch mistake {
      fail PlanError { line: index + 1, mistake }
    }
  }

  draft.finish()
}
