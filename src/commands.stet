// Reads captured terminal output as a series of commands, by the grammar of ECMA-48.
//
// A terminal carries on with a sequence whatever comes in the middle of it. Here a byte that can't
// belong ends the sequence and is read afresh, so a program that's killed partway through one
// doesn't take the next lines of the log with it.

import ./printable { Printable, SpacingChar }

pub type Erasure = to_end | through_cursor | whole_line

pub type Command =
  | print(Printable)
  | repeat(SpacingChar, Size)
  | set_style([u8])
  | newline
  // A newline that keeps the cursor's column.
  | line_feed
  | carriage_return
  | backspace
  | tab
  | up(Size)
  | up_to_line_start(Size)
  | down(Size)
  | down_to_line_start(Size)
  | left(Size)
  | right(Size)
  // Columns count from 0 here, and from 1 in the log.
  | to_column(Size)
  | erase(Erasure)
  // That many, from the cursor's own to the right.
  | erase_columns(Size)
  // The rest of the cursor's line, and all of every line below it.
  | erase_below
  | discard

// Reads a log's commands in turn. It remembers the last one's bytes, since a repeat takes its
// character from those.
pub type CommandReader { output: [u8], previous_at: Size = 0, at: Size = 0 }
  where previous_at <= at <= output.size

pub fn CommandReader.new(output: [u8]) -> CommandReader { CommandReader { output } }

pub fn CommandReader.is_done(self) -> Bool { @at >= @output.size }

pub inline fn CommandReader.next(edit self) -> Command {
  require not @is_done()

  (command, size) = first_command(@output[@at..], @output[@previous_at..@at])
  (@previous_at, @at) = (@at, @at + size)
  command
}

const bell: u8 = 0x07

const controls = ascii_set_where(byte => byte < ' ')
const intermediates = ascii_set_where(byte => byte is 0x20..=0x2f)
const parameters_and_intermediates = ascii_set_where(byte => byte is 0x20..=0x3f)
const numeric_parameters = ascii_set("0123456789;:")
const hex_digits = ascii_set("0123456789abcdefABCDEF")
const string_enders = ascii_set("\u{18}\u{1a}\u{1b}")
const string_enders_and_bell = ascii_set("\u{18}\u{1a}\u{1b}\u{7}")
const line_ends_and_bell = ascii_set("\n\u{b}\u{c}\u{7}")

// Whether the first `size` bytes are a control that needs nothing more. A string that `ESC \`
// closes counts as two, of which this is the second.
spec fn is_whole_control(input: [u8], size: Int) -> Bool {
  if not 1 <= size <= input.size { return false }
  if input[0] != 0x1b { return size == 1 and input[0] < ' ' }
  if size == 1 { return false }

  last = size - 1
  match input[1] {
    '[' => size > 2 and input[last] is '@'..='~' and every at in 2..last { input[at] is ' '..='?' }
    ']' if palette_size(input) is some(whole) => size == whole
    ']' => input[last] == 0x07 and every at in 2..last { input[at] >= ' ' }
    'P' | 'X' | '^' | '_' => false
    else => input[last] is '0'..='~' and every at in 1..last { input[at] is ' '..='/' }
  }
}

// The size of the Linux console's palette control, if that's what follows the first byte.
spec fn palette_size(input: [u8]) -> Int? {
  match input {
    [_, ']', 'R', ..] => 3
    [_, ']', 'P', ..]
      if every at in 3..10 { input.get(at) is some('0'..='9' | 'a'..='f' | 'A'..='F') } => 10
    else => none
  }
}

// Whether the first `size` bytes are a control string, and `ESC \` comes next. An escape, a CAN or
// a SUB would have ended it sooner, and so would a bell if it began with `ESC ]`.
spec fn is_closed_string(input: [u8], size: Int) -> Bool {
  2 <= size <= input.size - 2
    and input[0] == 0x1b
    and input[1] is ']' | 'P' | 'X' | '^' | '_'
    and palette_size(input) is none
    and input[size] == 0x1b
    and input[size + 1] == '\\'
    and every at in 2..size {
      input[at] is not 0x18 | 0x1a | 0x1b and not (input[at] == 0x07 and input[1] == ']')
    }
}

// Returns the first command in `input`, and the number of bytes that it takes up. `previous` is the
// bytes of the command before, if any. It's inline for the same reason as `Screen.run`.
inline fn first_command(input: [u8], previous: [u8] = "") -> (Command, Int) {
  require input.size > 0
  claim 1 <= result.1 <= input.size

  // A complete control never takes the text after it, and leaves none of itself behind.
  claim every size in 0..=input.size {
    if is_whole_control(input, size) { result.1 == size }
  }

  // Nothing in a closed control string reaches the log, and no other sequence hides a line's end.
  claim every size in 0..input.size {
    if is_closed_string(input, size) { result.0 is :discard and result.1 == size }
  }

  claim if input[..result.1].has('\n') { result.0 is :newline or is_closed_string(input, result.1) }
  claim if input[..result.1].has(0x0b) or input[..result.1].has(0x0c) {
    result.0 is :line_feed or is_closed_string(input, result.1)
  }

  if input[0] >= ' ' {
    text_size = input.find_in_or_end(controls)
    return (:print(Printable.of(input[..text_size])), text_size)
  }

  match input[0] {
    '\n' => (:newline, 1)
    0x0b | 0x0c => (:line_feed, 1)
    '\r' => (:carriage_return, 1)
    0x08 => (:backspace, 1)
    '\t' => (:tab, 1)
    0x1b => escape_sequence(input, previous)
    else => (:discard, 1)
  }
}

fn escape_sequence(input: [u8], previous: [u8]) -> (Command, Int) {
  require input.size > 0
  claim 1 <= result.1 <= input.size

  match input.get(1) {
    some('[') => control_sequence(input, previous)
    // The Linux console's palette controls begin as a string does, but have no terminator.
    some(']') if input.get(2) == 'R' => (:discard, 3)
    some(']') if input.get(2) == 'P' and input.skip(3, hex_digits) >= 10 => (:discard, 10)
    some(']' | 'P' | 'X' | '^' | '_') => (:discard, control_string_size(input))
    some('D') => (:line_feed, 2)
    some('E') => (:newline, 2)
    some('M') => (:up(1), 2)
    // A full reset would also clear a terminal's screen, but mustn't wipe the log.
    some('c') => (:set_style("0"), 2)
    else => {
      end = input.skip(1, intermediates)
      (:discard, if input.get(end) is some('0'..='~') { end + 1 } else { end })
    }
  }
}

// Reads `ESC [`, its parameters, and the final byte that says what to do.
fn control_sequence(input: [u8], previous: [u8]) -> (Command, Int) {
  require input.size >= 2
  claim 2 <= result.1 <= input.size

  end = input.skip(2, parameters_and_intermediates)
  if end == input.size or input[end] is not '@'..='~' { return (:discard, end) }

  // Any other byte makes it a different control, as `ESC[>4;2m` is a keyboard setting.
  if input.skip(2, numeric_parameters) != end {
    is_soft_reset = input[2..end + 1] == "!p"
    return (if is_soft_reset { :set_style("0") } else { :discard }, end + 1)
  }

  (control_function(input[end], input[2..end], previous), end + 1)
}

fn control_function(final: u8, parameters: [u8], previous: [u8]) -> Command {
  if final == 'm' { return :set_style(parameters) }

  count = number(parameters.cut(';').0) else return :discard
  match (final, count) {
    ('A', _) => :up(max(count, 1))
    ('F', _) => :up_to_line_start(max(count, 1))
    ('B', _) => :down(max(count, 1))
    ('E', _) => :down_to_line_start(max(count, 1))
    ('D', _) => :left(max(count, 1))
    ('C', _) => :right(max(count, 1))
    ('G', _) => :to_column(max(count, 1) - 1)
    ('K', 0) => :erase(:to_end)
    ('K', 1) => :erase(:through_cursor)
    ('K', 2) => :erase(:whole_line)
    ('X', _) => :erase_columns(max(count, 1))
    // The other forms would let a watcher that clears its screen wipe the log.
    ('J', 0) => :erase_below
    ('b', _) if char_to_repeat(previous) is some(char) => :repeat(char, max(count, 1))
    else => :discard
  }
}

// Returns the very last character of a command's bytes, if they're text and it takes a column.
fn char_to_repeat(previous: [u8]) -> SpacingChar? {
  if controls.has(try previous.first()) { return none }

  for at in max(previous.size - 4, 0)..previous.size {
    if previous.decode_char(at) is some((char, size)) and at + size == previous.size {
      return SpacingChar.of(char)
    }
  }

  SpacingChar.of('\u{fffd}')
}

// Reads one parameter. An empty one means 0, and a huge one means more than any log has lines.
pub fn number(parameter: [u8]) -> Size? {
  if parameter.is_empty() { 0 } else { parameter.parse_size_clamped() }
}

// Measures a string such as a window's title, a link's address or a picture. If it ends with
// `ESC \`, that's left to be discarded as a sequence of its own.
fn control_string_size(input: [u8]) -> Int {
  require input.size >= 2
  claim 2 <= result <= input.size

  enders = if input[1] == ']' { string_enders_and_bell } else { string_enders }
  end = 2 + input[2..].find_in_or_end(enders)
  if input[end..].starts_with("\u{1b}\\") { return end }

  // It may have been cut off, and a later bell may be just a beep, so it only takes its own line.
  size = 2 + input[2..end].find_in_or_end(line_ends_and_bell)
  if input.get(size) == bell { size + 1 } else { size }
}
