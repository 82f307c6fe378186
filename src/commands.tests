test "text runs up to the next control" {
  expect first_command("héllo\nx") == (:print(Printable.of("héllo")), 6)
}

test first_command {
  "\r\n"              => (:carriage_return, 1)
  "\n"                => (:newline, 1)
  "\u{1b}Ex"          => (:newline, 2)
  "\u{1b}Dx"          => (:line_feed, 2)
  "\u{b}"             => (:line_feed, 1)
  "\u{c}"             => (:line_feed, 1)
  "\u{8}"             => (:backspace, 1)
  "\t"                => (:tab, 1)
  "\u{1b}[Ax"         => (:up(1), 3)
  "\u{1b}[0A"         => (:up(1), 4)
  "\u{1b}[12;3A"      => (:up(12), 7)
  "\u{1b}Mx"          => (:up(1), 2)
  "\u{1b}[F"          => (:up_to_line_start(1), 3)
  "\u{1b}[2F"         => (:up_to_line_start(2), 4)
  "\u{1b}[B"          => (:down(1), 3)
  "\u{1b}[12;3B"      => (:down(12), 7)
  "\u{1b}[0E"         => (:down_to_line_start(1), 4)
  "\u{1b}[2E"         => (:down_to_line_start(2), 4)
  "\u{1b}[D"          => (:left(1), 3)
  "\u{1b}[1000D"      => (:left(1000), 7)
  "\u{1b}[0C"         => (:right(1), 4)
  "\u{1b}[9;2C"       => (:right(9), 6)
  "\u{1b}[G"          => (:to_column(0), 3)
  "\u{1b}[0G"         => (:to_column(0), 4)
  "\u{1b}[1G"         => (:to_column(0), 4)
  "\u{1b}[12G"        => (:to_column(11), 5)
  "\u{1b}[K"          => (:erase(:to_end), 3)
  "\u{1b}[1K"         => (:erase(:through_cursor), 4)
  "\u{1b}[2K"         => (:erase(:whole_line), 4)
  "\u{1b}[X"          => (:erase_columns(1), 3)
  "\u{1b}[3;9X"       => (:erase_columns(3), 6)
  "\u{1b}[J"          => (:erase_below, 3)
  "\u{1b}[0J"         => (:erase_below, 4)
  "\u{1b}[1;38:5:9mx" => (:set_style("1;38:5:9"), 11)
  "\u{1b}cx"          => (:set_style("0"), 2)
  "\u{1b}[!px"        => (:set_style("0"), 4)
}

test "a count too large for an Int is still a move up" {
  expect first_command("\u{1b}[99999999999999999999999A").0 is :up(count) and count > 1 << 48
}

test "other controls are discarded whole" {
  control = each(
    "\u{0}",
    "\u{7}",
    "\u{e}",
    "\u{1b}7",
    "\u{1b}(B",
    "\u{1b}\\",
    "\u{1b}[1J",
    "\u{1b}[2J",
    "\u{1b}[3J",
    "\u{1b}[?0J",
    "\u{1b}[s",
    "\u{1b}[u",
    "\u{1b}[3d",
    "\u{1b}[9 C",
    "\u{1b}[2:1G",
    "\u{1b}[1;1H",
    "\u{1b}[3K",
    "\u{1b}[1:2A",
    "\u{1b}[?25l",
    "\u{1b}[?2K",
    "\u{1b}[>4;2m",
    "\u{1b}[1 A",
    "\u{1b}[200~",
    "\u{1b}[@",
    "\u{1b}]0;títle\u{7}",
  )
  expect first_command("{control}after") == (:discard, control.size)
}

test "of all the one-byte controls, just six are applied" {
  for byte in 0..0x20 {
    input = [u8(byte)]
    (command, size) = first_command(input)
    expect size == 1 and (command is not :discard) == (byte is 0x08..=0x0d)
  }
}

test "of all the control sequences, just thirteen are applied" {
  parameters = each("", "0", "1", "2", "3", "1;1", "!")
  previous = each("", "x")
  for final in 0x40..=0x7e {
    letter = Char(u8(final))
    sequence = "\u{1b}[{parameters}{letter}"
    is_applied = match letter {
      _ if parameters == "!" => letter == 'p'
      'm' | 'A'..='G' | 'X' => true
      'b' => previous == "x"
      'J' => parameters is "" | "0"
      'K' => parameters != "3"
      else => false
    }

    input = "{sequence}after"
    (command, size) = first_command(input, previous)
    expect size == sequence.size and (command is not :discard) == is_applied
  }
}

test "every other escape sequence is discarded whole" {
  for final in 0x30..=0x7e {
    letter = Char(u8(final))
    if letter is not '[' | ']' | 'P' | 'X' | '^' | '_' | 'D' | 'E' | 'M' | 'c' {
      expect first_command("\u{1b}{letter}after") == (:discard, 2)
    }

    for intermediate in 0x20..=0x2f {
      expect first_command("\u{1b}{Char(u8(intermediate))}{letter}after") == (:discard, 3)
    }
  }
}

test "a control string runs up to its terminator" {
  string = "\u{1b}{each("]", "P", "X", "^", "_")}8;;http://example.com"
  expect first_command("{string}{each("\u{1b}\\", "\u{18}", "\u{1a}")}x") == (:discard, string.size)
}

test "a sequence that's cut off takes nothing with it" {
  start = each("\u{1b}", "\u{1b}(", "\u{1b}[", "\u{1b}[38;5", "\u{1b}]0;title")
  expect first_command("{start}{each("", "\nnext", "\u{1b}[0m")}") == (:discard, start.size)
}

test "a string that's cut off isn't closed by a later line's bell or link" {
  start = "\u{1b}{each("]", "P", "_")}cut"
  later = each("beep\u{7}", "\u{1b}]8;;http://example.com\u{1b}\\")
  expect first_command("{start}\nerror\n{later}") == (:discard, start.size)
}

test "a repeat takes the character that damaged text ends with" {
  bytes: [u8; 7] = ['a', 0x90, 0xb8, 0xc3, 0xe4, 0xf0, 0xff]
  for number in 0..7.pow(5) {
    previous = List.filled_by(5, at => bytes[number / 7.pow(at) % 7])
    expect char_to_repeat(previous) == previous.utf8_lossy().char_list().last()
  }
}
