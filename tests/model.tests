// Compares the library with a plain terminal that keeps a cell for each column. The model is given
// steps and not bytes, and calls none of the library's code.

import random
import /flatlog { Log, flatten, flatten_ends }
import /src/style { Color, Rgb, Style }

table Glyph | text: Str | width: Int {
  letter    | "a"       | 1
  digit     | "7"       | 1
  space     | " "       | 1
  two_bytes | "é"       | 1
  wide      | "世"      | 2
  emoji     | "🎉"      | 2
  accent    | "\u{301}" | 0
}

type Few = Int where 1 <= it <= 3

// Ways to write how far a move goes, or how many repeats there are.
table Count | parameters: Str        | n: Int {
  missing   | ""                     | 1
  zero      | "0"                    | 1
  one       | "1"                    | 1
  two       | "2"                    | 2
  padded    | "003"                  | 3
  pair      | "2;7"                  | 2
  dozen     | "12"                   | 12
  near_stop | "998"                  | 998
  at_stop   | "1000"                 | 1000
  past_stop | "1001"                 | 1001
  huge      | "99999999999999999999" | 1 << 60
}

// The model can't spell out a huge repeat, so tests/repeats.tests has those.
type RepeatCount = Count where it is not :huge

table Effect | on: Int | off: Int {
  bold       | 1       | 22
  dim        | 2       | 22
  italic     | 3       | 23
  underline  | 4       | 24
  inverse    | 7       | 27
  hidden     | 8       | 28
  strike     | 9       | 29
}

fn turn(edit style: Style, effect: Effect, is_on: Bool) {
  match effect {
    :bold | :dim if not is_on => (style.is_bold, style.is_dim) = (false, false)
    :bold => style.is_bold = true
    :dim => style.is_dim = true
    :italic => style.is_italic = is_on
    :underline => style.is_underlined = is_on
    :inverse => style.is_inverse = is_on
    :hidden => style.is_hidden = is_on
    :strike => style.is_struck = is_on
  }
}

table Ink | foreground: Str | background: Str | color: Color {
  own     | "39"            | "49"            | :unset
  red     | "31"            | "41"            | :palette(1)
  green   | "32"            | "42"            | :palette(2)
  yellow  | "33"            | "43"            | :palette(3)
  bright  | "94"            | "104"           | :palette(12)
  indexed | "38;5;208"      | "48:5:208"      | :palette(208)
  direct  | "38:2::1:2:3"   | "48;2;1;2;3"    | :rgb(Rgb { red: 1, green: 2, blue: 3 })
}

// Every way to turn all styling off.
table Reset | text: Str {
  zero      | "\u{1b}[0m"
  empty     | "\u{1b}[m"
  full      | "\u{1b}c"
  soft      | "\u{1b}[!p"
}

// The ways to go to the next line, besides a plain newline.
table LineBreak          | text: Str           | keeps_column: Bool {
  next_line              | "\u{1b}E"           | false
  index                  | "\u{1b}D"           | true
  form_feed              | "\u{c}"             | true
  vertical_tab           | "\u{b}"             | true
  newline_in_string      | "\u{1b}]0;cut\n"    | false
  form_feed_in_string    | "\u{1b}]0;cut\u{c}" | true
  vertical_tab_in_string | "\u{1b}Pcut\u{b}"   | true
}

type Step =
  | write(Glyph)
  | repeat(RepeatCount)
  | foreground(Ink)
  | background(Ink)
  | turn_on(Effect)
  | turn_off(Effect)
  | reset(Reset)
  | newline
  | line_break(LineBreak)
  | carriage_return
  | backspace
  | tab
  | up(Few)
  | up_to_line_start(Few)
  | down(Count)
  | down_to_line_start(Count)
  | left(Count)
  | right(Count)
  | to_column(Count)
  | erase_to_end
  | erase_through_cursor
  | erase_line
  | erase_columns(Count)
  | erase_below
  | hide_cursor

fn Step.bytes(self) -> Text {
  match self {
    :write(glyph) => glyph.text
    :repeat(count) => "\u{1b}[{count.parameters}b"
    :foreground(ink) => "\u{1b}[{ink.foreground}m"
    :background(ink) => "\u{1b}[{ink.background}m"
    :turn_on(effect) => "\u{1b}[{effect.on}m"
    :turn_off(effect) => "\u{1b}[{effect.off}m"
    :reset(reset) => reset.text
    :newline => "\n"
    :line_break(line_break) => line_break.text
    :carriage_return => "\r"
    :backspace => "\u{8}"
    :tab => "\t"
    :up(count) => "\u{1b}[{count}A"
    :up_to_line_start(count) => "\u{1b}[{count}F"
    :down(count) => "\u{1b}[{count.parameters}B"
    :down_to_line_start(count) => "\u{1b}[{count.parameters}E"
    :left(count) => "\u{1b}[{count.parameters}D"
    :right(count) => "\u{1b}[{count.parameters}C"
    :to_column(count) => "\u{1b}[{count.parameters}G"
    :erase_to_end => "\u{1b}[K"
    :erase_through_cursor => "\u{1b}[1K"
    :erase_line => "\u{1b}[2K"
    :erase_columns(count) => "\u{1b}[{count.parameters}X"
    :erase_below => "\u{1b}[J"
    :hide_cursor => "\u{1b}[?25l"
  }
}

data Look { text: Text, style: Style }
type Cell = blank | shown(Look) | right_half

// `last_written` is where the row's latest character starts and ends. An accent joins that one.
type GridRow { cells: List<Cell> = [], last_written: (Int, Int)? = none }

fn GridRow.blank(edit self, column: Int) {
  if column >= @cells.size { return }
  if @cells[column] is :right_half { @cells[column - 1] = :blank }
  if @cells.get(column + 1) is some(:right_half) { @cells[column + 1] = :blank }
  @cells[column] = :blank
}

fn GridRow.write(edit self, column: Int, glyph: Glyph, style: Style) {
  if glyph.width == 0 {
    (start, end) = @last_written else return
    if end == column and edit @cells[start] is :shown(look) { look.text.add(glyph.text) }
    return
  }

  @cells.grow_to(column + glyph.width, :blank)
  for at in column..column + glyph.width { @blank(at) }
  @cells[column] = :shown(Look { text: glyph.text, style })
  if glyph.width == 2 { @cells[column + 1] = :right_half }
  @last_written = (column, column + glyph.width)
}

fn GridRow.looks(self) -> List<Look> {
  last = @cells.find_last_where(cell => cell is not :blank) else return []
  var looks = List<Look>()
  for cell in @cells[..last + 1] {
    look = match cell {
      :blank => Look { text: " ", style: Style {} }
      :shown(shown) => shown
      :right_half => continue
    }

    if edit looks.last() is some(previous) and previous.style == look.style {
      previous.text.add(look.text)
    } else {
      looks.push(look)
    }
  }

  looks
}

// Goes right a column at a time, and won't step past column 1,000, which is 999 here.
fn walk(from: Int, to: Int) -> Int {
  var x = min(from, to)
  while x < to and x < 999 { x += 1 }
  x
}

fn model_lines(steps: [Step]) -> List<List<Look>> {
  var grid = List.filled(steps.size + 1, GridRow {}), y = 0, x = 0, style = Style {}
  var lowest = 0
  for index, step in steps {
    lowest = max(lowest, y)
    match step {
      :write(glyph) => {
        grid[y].write(x, glyph, style)
        x += glyph.width
      }
      :repeat(count) => if steps.get(index - 1) is some(:write(glyph)) and glyph.width > 0 {
        for _ in 0..count.n {
          grid[y].write(x, glyph, style)
          x += glyph.width
        }
      }
      :foreground(ink) => style.foreground = ink.color
      :background(ink) => style.background = ink.color
      :turn_on(effect) => turn(edit style, effect, true)
      :turn_off(effect) => turn(edit style, effect, false)
      :reset(_) => style = Style {}
      :newline => (y, x) = (y + 1, 0)
      :line_break(line_break) => (y, x) = (y + 1, if line_break.keeps_column { x } else { 0 })
      :carriage_return => x = 0
      :backspace => if x > 0 { x -= 1 }
      :tab => x = (x / 8 + 1) * 8
      :up(count) => y -= min(count, y)
      :up_to_line_start(count) => (y, x) = (y - min(count, y), 0)
      :down(count) => y += min(count.n, lowest - y)
      :down_to_line_start(count) => (y, x) = (y + min(count.n, lowest - y), 0)
      :left(count) => x -= min(count.n, x)
      :right(count) => x = walk(x, x + count.n)
      :to_column(count) => x = walk(x, count.n - 1)
      :erase_to_end => for at in x..grid[y].cells.size { grid[y].blank(at) }
      :erase_through_cursor => for at in 0..=x { grid[y].blank(at) }
      :erase_line => for at in 0..grid[y].cells.size { grid[y].blank(at) }
      :erase_columns(count) => for at in x..min(x + count.n, grid[y].cells.size) {
        grid[y].blank(at)
      }
      :erase_below => {
        for at in x..grid[y].cells.size { grid[y].blank(at) }
        for below in y + 1..=lowest { grid[below] = GridRow {} }
      }
      :hide_cursor => {}
    }
  }

  var lines = grid.map(row => row.looks())
  lines.truncate(max(y, (lines.find_last_where(line => line.size > 0) else -1) + 1))
  lines
}

fn expect_agreement(steps: [Step], max_bytes: u16) {
  full = model_lines(steps)
  sizes = full.map(line => line.sum(look => look.text.size) + 1)
  var kept = full.size
  while sizes[..kept].sum() > max_bytes { kept -= 1 }

  log = flatten(steps.map(step => step.bytes()).join(""), max_bytes)
  expect log.line_count() == kept and log.omitted_line_count() == full.size - kept
  expect log.line_count_before_cut() == kept
  for index in 0..kept {
    expect looks_of(log, index) == full[index] and log.line_number(index) == index
  }
}

fn looks_of(log: Log, line: Int) -> List<Look> {
  log.spans(line).map(span => Look { text: span.text, style: span.style })
}

test "any steps give the model's lines" (steps: List<Step>, max_bytes: u8) {
  expect_agreement(steps, max_bytes)
  expect_agreement(steps, u16.max_value())
}

// Generated lists are short and seldom write twice in one place, so these runs are long and
// crowded.
fn crowded_step(edit rng: random.Rng) -> Step {
  few = Few(rng.below(3) + 1)
  ink = Ink.all[rng.below(Ink.all.size)]
  effect = Effect.all[rng.below(Effect.all.size)]
  match rng.below(66) {
    0..=29 => :write(Glyph.all[rng.below(Glyph.all.size)])
    30..=33 => :foreground(ink)
    34 | 59..=61 => :turn_on(effect)
    35..=36 => :reset(Reset.all[rng.below(Reset.all.size)])
    37..=39 => :newline
    40..=43 => :carriage_return
    44..=52 => :backspace
    53 => :tab
    54 => :up(few)
    55 => :up_to_line_start(few)
    56 => :erase_to_end
    57 => :erase_through_cursor
    58 => :erase_line
    62..=63 => :turn_off(effect)
    64 => :background(ink)
    else => :hide_cursor
  }
}

test "long runs of redraws give the model's lines" (seed: u32) {
  var rng = random.new(seed), steps = List<Step>()
  for _ in 0..400 { steps.push(crowded_step(edit rng)) }
  for end in 40..=steps.size by 40 { expect_agreement(steps[..end], u16.max_value()) }
}

test "a line that's redrawn many times gives the model's line" (seed: u32) {
  var rng = random.new(seed), steps = List<Step>()
  for _ in 0..1200 {
    step = crowded_step(edit rng)
    steps.push(if step is :newline { :carriage_return } else { step })
  }

  for end in 200..=steps.size by 50 { expect_agreement(steps[..end], u16.max_value()) }
}

fn roaming_step(edit rng: random.Rng) -> Step {
  few = Few(rng.below(3) + 1)
  count = Count.all[rng.below(Count.all.size)]
  match rng.below(32) {
    0..=3 => :up(few)
    4 => :down(count)
    5 => :down_to_line_start(count)
    6..=7 => :left(count)
    8 => :right(count)
    9 => :to_column(count)
    10 => :erase_below
    11 => :line_break(LineBreak.all[rng.below(LineBreak.all.size)])
    12 => :erase_columns(count)
    else => crowded_step(edit rng)
  }
}

test "redraws that move in every direction give the model's lines" (seed: u32) {
  var rng = random.new(seed), steps = List<Step>()
  for _ in 0..400 { steps.push(roaming_step(edit rng)) }
  for end in 40..=steps.size by 40 { expect_agreement(steps[..end], u16.max_value()) }
}

// Some of these erase many times between two writes, and so between a letter and its accent.
test "a line that's erased here and there gives the model's line" (seed: u32) {
  var rng = random.new(seed), steps = List<Step>()
  counts = Count.all.filter(count => count.n <= 3)
  for _ in 0..40 {
    for _ in 0..rng.below(8) {
      step = crowded_step(edit rng)
      steps.push(if step is :newline { :carriage_return } else { step })
    }

    for _ in 0..[1, 1, 2, 20][rng.below(4)] {
      distance = counts[rng.below(counts.size)]
      count = counts[rng.below(counts.size)]
      steps.extend([:left(distance), :erase_columns(count), :right(distance)])
    }

    steps.push(:write(:accent))
    expect_agreement(steps, u16.max_value())
  }
}

// The runs above stay on a few lines. These jump about a tall log, writing lines in any order.
test "erasing below gives the model's lines, wherever the last writes were" (seed: u32) {
  var rng = random.new(seed), steps = List<Step>()
  for _ in 0..20 { steps.extend([:write(:letter), :newline]) }
  for _ in 0..200 {
    count = Count.all[rng.below(Count.all.size)]
    steps.push(match rng.below(20) {
      0..=7 => :up(Few(rng.below(3) + 1))
      8..=9 => :down_to_line_start(count)
      10 => :newline
      11..=12 => :erase_below
      else => :write(Glyph.all[rng.below(Glyph.all.size)])
    })
  }

  for end in 50..=steps.size by 10 { expect_agreement(steps[..end], u16.max_value()) }
}

// Returns the numbers of the lines that are kept before the cut, and of those after it.
fn model_ends(sizes: [Int], max_bytes: Int, share: Int) -> (List<Int>, List<Int>) {
  numbers = List.filled_by(sizes.size, number => Int(number))
  if sizes.sum() <= max_bytes { return (numbers, []) }

  var cut_start = sizes.size
  while sizes[..cut_start].sum() > min(share, max_bytes) { cut_start -= 1 }
  var cut_end = cut_start
  while sizes[..cut_start].sum() + sizes[cut_end..].sum() > max_bytes { cut_end += 1 }
  (numbers[..cut_start], numbers[cut_end..])
}

fn expect_ends_agree(steps: [Step], max_bytes: u16, share: u16) {
  full = model_lines(steps)
  sizes = full.map(line => line.sum(look => look.text.size) + 1)
  (beginning, end) = model_ends(sizes, max_bytes, share)
  kept = beginning + end

  log = flatten_ends(steps.map(step => step.bytes()).join(""), max_bytes, share)
  expect log.line_count() == kept.size and log.omitted_line_count() == full.size - kept.size
  expect log.line_count_before_cut() == beginning.size
  for index, number in kept {
    expect looks_of(log, index) == full[number] and log.line_number(index) == number
  }
}

test "any steps give the model's beginning and end" (steps: List<Step>, max_bytes: u8, share: u8) {
  expect_ends_agree(steps, max_bytes, share)
}

test "many redrawn lines give the model's beginning and end" (seed: u32) {
  var rng = random.new(seed), steps = List<Step>()
  for _ in 0..150 {
    steps.push(if rng.below(3) == 0 { :newline } else { roaming_step(edit rng) })
  }

  for _ in 0..8 {
    expect_ends_agree(steps, u16(rng.below(150)), u16(rng.below(80)))
  }
}

test "redraws with repeats give the model's lines, and its beginning and end" (seed: u32) {
  var rng = random.new(seed), steps = List<Step>()
  longest = [3, 12, 1001][rng.below(3)]
  counts = Count.all.filter(count => count.n <= longest)
  for _ in 0..300 {
    count = RepeatCount(counts[rng.below(counts.size)])
    steps.push(if rng.below(4) == 0 { :repeat(count) } else { roaming_step(edit rng) })
  }

  for end in 50..=steps.size by 50 { expect_agreement(steps[..end], u16.max_value()) }
  expect_ends_agree(steps, u16(rng.below(3000)), u16(rng.below(1500)))
}
