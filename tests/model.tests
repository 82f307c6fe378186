// Compares the library with a plain terminal that keeps a cell for each column. The model is given
// steps and not bytes, and calls none of the library's code.

import random
import /flatlog { flatten }
import /src/style { Color, Style }

table Glyph | text: Str | width: Int {
  letter    | "a"       | 1
  digit     | "7"       | 1
  space     | " "       | 1
  two_bytes | "é"       | 1
  wide      | "世"      | 2
  emoji     | "🎉"      | 2
  accent    | "\u{301}" | 0
}

type Few = Int where 1 <= it <= 3

type Step =
  | write(Glyph)
  | color(Few)
  | bold
  | reset
  | newline
  | carriage_return
  | backspace
  | tab
  | up(Few)
  | up_to_line_start(Few)
  | erase_to_end
  | erase_through_cursor
  | erase_line
  | hide_cursor

fn Step.bytes(self) -> Text {
  match self {
    :write(glyph) => glyph.text
    :color(index) => "\u{1b}[3{index}m"
    :bold => "\u{1b}[1m"
    :reset => "\u{1b}[0m"
    :newline => "\n"
    :carriage_return => "\r"
    :backspace => "\u{8}"
    :tab => "\t"
    :up(count) => "\u{1b}[{count}A"
    :up_to_line_start(count) => "\u{1b}[{count}F"
    :erase_to_end => "\u{1b}[K"
    :erase_through_cursor => "\u{1b}[1K"
    :erase_line => "\u{1b}[2K"
    :hide_cursor => "\u{1b}[?25l"
  }
}

data Look { text: Text, style: Style }
type Cell = blank | shown(Look) | right_half

// `last_written` is where the row's latest character starts and ends. An accent joins that one.
type GridRow { cells: List<Cell> = [], last_written: (Int, Int)? = none }

fn GridRow.blank(edit self, column: Int) {
  if column >= @cells.size { return }
  if @cells[column] is :right_half { @cells[column - 1] = :blank }
  if @cells.get(column + 1) is some(:right_half) { @cells[column + 1] = :blank }
  @cells[column] = :blank
}

fn GridRow.write(edit self, column: Int, glyph: Glyph, style: Style) {
  if glyph.width == 0 {
    (start, end) = @last_written else return
    if end == column and edit @cells[start] is :shown(look) { look.text.add(glyph.text) }
    return
  }

  @cells.grow_to(column + glyph.width, :blank)
  for at in column..column + glyph.width { @blank(at) }
  @cells[column] = :shown(Look { text: glyph.text, style })
  if glyph.width == 2 { @cells[column + 1] = :right_half }
  @last_written = (column, column + glyph.width)
}

fn GridRow.looks(self) -> List<Look> {
  last = @cells.find_last_where(cell => cell is not :blank) else return []
  var looks = List<Look>()
  for cell in @cells[..last + 1] {
    look = match cell {
      :blank => Look { text: " ", style: Style {} }
      :shown(shown) => shown
      :right_half => continue
    }

    if edit looks.last() is some(previous) and previous.style == look.style {
      previous.text.add(look.text)
    } else {
      looks.push(look)
    }
  }

  looks
}

fn model_lines(steps: [Step]) -> List<List<Look>> {
  var grid = List.filled(steps.size + 1, GridRow {}), y = 0, x = 0, style = Style {}
  for step in steps {
    match step {
      :write(glyph) => {
        grid[y].write(x, glyph, style)
        x += glyph.width
      }
      :color(index) => style.foreground = Color.palette(u8(index))
      :bold => style.is_bold = true
      :reset => style = Style {}
      :newline => (y, x) = (y + 1, 0)
      :carriage_return => x = 0
      :backspace => if x > 0 { x -= 1 }
      :tab => x = (x / 8 + 1) * 8
      :up(count) => y -= min(count, y)
      :up_to_line_start(count) => (y, x) = (y - min(count, y), 0)
      :erase_to_end => for at in x..grid[y].cells.size { grid[y].blank(at) }
      :erase_through_cursor => for at in 0..=x { grid[y].blank(at) }
      :erase_line => for at in 0..grid[y].cells.size { grid[y].blank(at) }
      :hide_cursor => {}
    }
  }

  var lines = grid.map(row => row.looks())
  lines.truncate(max(y, (lines.find_last_where(line => line.size > 0) else -1) + 1))
  lines
}

fn expect_agreement(steps: [Step], max_bytes: u16) {
  full = model_lines(steps)
  sizes = full.map(line => line.sum(look => look.text.size) + 1)
  var kept = full.size
  while sizes[..kept].sum() > max_bytes { kept -= 1 }

  log = flatten(steps.map(step => step.bytes()).join(""), max_bytes)
  expect log.line_count() == kept and log.omitted_line_count() == full.size - kept
  for index in 0..kept {
    expect log.spans(index).map(span => Look { text: span.text, style: span.style }) == full[index]
  }
}

test "any steps give the model's lines" (steps: List<Step>, max_bytes: u8) {
  expect_agreement(steps, max_bytes)
  expect_agreement(steps, u16.max_value())
}

// Generated lists are short and seldom write twice in one place, so these runs are long and
// crowded.
fn crowded_step(edit rng: random.Rng) -> Step {
  few = Few(rng.below(3) + 1)
  match rng.below(60) {
    0..=29 => :write(Glyph.all[rng.below(Glyph.all.size)])
    30..=33 => :color(few)
    34 => :bold
    35..=36 => :reset
    37..=39 => :newline
    40..=43 => :carriage_return
    44..=52 => :backspace
    53 => :tab
    54 => :up(few)
    55 => :up_to_line_start(few)
    56 => :erase_to_end
    57 => :erase_through_cursor
    58 => :erase_line
    else => :hide_cursor
  }
}

test "long runs of redraws give the model's lines" (seed: u32) {
  var rng = random.new(seed), steps = List<Step>()
  for _ in 0..400 { steps.push(crowded_step(edit rng)) }
  for end in 40..=steps.size by 40 { expect_agreement(steps[..end], u16.max_value()) }
}

test "a line that's redrawn many times gives the model's line" (seed: u32) {
  var rng = random.new(seed), steps = List<Step>()
  for _ in 0..1200 {
    step = crowded_step(edit rng)
    steps.push(if step is :newline { :carriage_return } else { step })
  }

  for end in 200..=steps.size by 50 { expect_agreement(steps[..end], u16.max_value()) }
}
