// Reads a plan's lines from the top, each by itself. What depends on a later line is left for
// reading.stet to check.
import colors
import unicode
import ../braid { Action }
import ../disk { Disk, Move, Slot }
import ../plan { Yarn }
import ../surface { Count }
import ./mistakes { Mistake, PlanError }

// Every slot, and every stitch around the cord, is drawn. Real disks have 32 or 64 slots.
const max_drawn = 1000

pub data Numbered<T> { line: Int, value: T }

// The color and the threads may be given on later lines, so they're looked up at the end.
pub data Fix { symbol: Text, slots: List<Slot> }

// A line of the sketch. `indent` is the number of spaces and tabs that it begins with.
pub data Row { indent: Size, symbols: List<Char> }

// What the lines have said so far.
pub data Draft {
  start: Disk? = none,
  actions: List<Numbered<Action>> = [],
  around: Numbered<Count>? = none,
  yarns: List<Yarn> = [],
  background: Numbered<Text>? = none,  // a symbol, whose color may be on a later line
  fixes: List<Numbered<Fix>> = [],
  swap: Numbered<(Text, Text)>? = none,  // two symbols, whose colors may be on later lines
  rows: List<Numbered<Row>>? = none,     // none until the line "sketch"
}

fn parse_slot(word: Str) -> Slot {
  if word.to_int() is some(number) and number >= 1 and Slot.of(number - 1) is some(slot) {
    return slot
  }

  fail Mistake.not_a_slot(word)
}

fn parse_moves(words: [Str]) -> List<Move> {
  if words.is_empty() { fail Mistake.no_moves }
  words.map(word => {
    (from, some(to)) = word.cut('>') else fail Mistake.not_a_move(word)
    Move { from: parse_slot(from), to: parse_slot(to) }
  })
}

fn parse_drawn_count(words: [Str]) -> Count {
  if words is [word] and word.to_int() is some(number) and 1 <= number <= max_drawn {
    return number
  }

  fail Mistake.not_from_one_to(max_drawn)
}

fn parse_turn(words: [Str]) -> Int {
  if words is [word] and word.to_int() is some(distance) { return distance }
  fail Mistake.not_a_turn
}

fn parse_background(words: [Str]) -> Text {
  if words is [symbol] { return symbol }
  fail Mistake.not_one_symbol
}

fn parse_fix(words: [Str]) -> Fix {
  [symbol, _, ..] = words else fail Mistake.incomplete_fix
  Fix { symbol, slots: words[1..].map(word => parse_slot(word)) }
}

fn parse_swap(words: [Str]) -> (Text, Text) {
  [first, second] = words else fail Mistake.not_two_symbols
  if first == second { fail Mistake.swapped_with_itself(first) }
  (first, second)
}

fn parse_symbol(word: Str) -> Char {
  if word.size == 1 and (word[0].is_letter() or word[0].is_digit()) { return Char(word[0]) }
  fail Mistake.not_a_symbol(word)
}

fn parse_shade(word: Str) -> colors.Color {
  shade = colors.parse(word) else fail Mistake.not_a_shade(word)
  if shade.alpha() != 255 { fail Mistake.transparent_shade }
  shade
}

fn parse_yarn(words: [Str]) -> Yarn {
  [symbol_word, count_word, shade_word, ..] = words else fail Mistake.incomplete_color
  symbol = parse_symbol(symbol_word)
  number = count_word.to_int() else fail Mistake.not_a_count(count_word)
  shade = parse_shade(shade_word)
  name = if words.size > 3 { words[3..].join(" ") } else { copy shade_word }
  if name.char_list().any(c => c.is_unsafe_to_print()) { fail Mistake.unprintable_name }

  // A number that's out of range, such as -1, is told only after a wrong shade or name.
  count = Size.of(number) else fail Mistake.not_a_count(count_word)
  Yarn { symbol, count, shade, name }
}

fn parse_row(text: Str) -> Row {
  margin = text[..text.size - text.trim_start().size]
  Row {
    indent: margin.bytes.count(byte => byte is ' ' | '\t'),
    symbols: text.words().list().join("").char_list(),
  }
}

fn Draft.add_threads(edit self, words: [Str]) {
  edit start = @start else fail Mistake.threads_before_slots
  for word in words {
    slot = parse_slot(word)
    start.add_thread(slot) catch e { fail Mistake.bad_thread(e) }
  }
}

fn Draft.add_yarn(edit self, take yarn: Yarn) {
  if @yarns.any(other => other.symbol == yarn.symbol) { fail Mistake.symbol_taken(yarn.symbol) }
  @yarns.push(yarn)
}

fn Draft.read_line(edit self, line: Int, text: Str) {
  words = text.words().list()
  keyword = words.first() else return
  if edit @rows is some(rows) {
    rows.push(Numbered { line, value: parse_row(text) })
    return
  }

  rest = words[1..]
  match keyword {
    "slots" if @start is none => @start = Disk.empty(parse_drawn_count(rest))
    "around" if @around is none => @around = Numbered { line, value: parse_drawn_count(rest) }
    "background" if @background is none => @background = Numbered {
      line,
      value: parse_background(rest),
    }
    "swap" if @swap is none => @swap = Numbered { line, value: parse_swap(rest) }
    "slots" | "around" | "background" | "swap" => fail Mistake.given_twice(keyword)
    "threads" => @add_threads(rest)
    "cross" => @actions.push(Numbered { line, value: :cross(parse_moves(rest)) })
    "slide" => @actions.push(Numbered { line, value: :slide(parse_moves(rest)) })
    "turn" => @actions.push(Numbered { line, value: :turn(parse_turn(rest)) })
    "color" => @add_yarn(parse_yarn(rest))
    "fix" => @fixes.push(Numbered { line, value: parse_fix(rest) })
    "sketch" if rest.is_empty() => @rows = []
    "sketch" => fail Mistake.words_after_sketch
    else => fail Mistake.unknown_keyword(keyword)
  }
}

fn with_plain_spaces(text: Str) -> Text {
  var plain = ""
  for c in text.chars {
    plain.push_char(if unicode.category(c) == :space_separator { ' ' } else { c })
  }

  plain
}

pub fn read_lines(text: Str) -> Draft {
  var draft = Draft {}
  for index, line in with_plain_spaces(text).lines() {
    (content, _) = line.cut_text("//")
    draft.read_line(index + 1, content) catch mistake {
      fail PlanError { line: index + 1, mistake }
    }
  }

  draft
}
