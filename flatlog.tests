// What holds of any log, however damaged. These tests need flatlog.stet's private names, and those
// in tests/ use only what a caller can.

import random
import ./tests/helpers { csi, no_limit }

// Bits of sequences, which generated lists join into whole, broken and unknown ones.
table Fragment    | text: Str {
  escape          | "\u{1b}"
  sequence        | "\u{1b}["
  title           | "\u{1b}]"
  red             | "\u{1b}[31m"
  bold            | "\u{1b}[1m"
  repeat          | "\u{1b}[3b"
  one             | "1"
  semicolon       | ";"
  style           | "m"
  up              | "A"
  down            | "B"
  right           | "C"
  left            | "D"
  erase           | "K"
  erase_columns   | "X"
  erase_below     | "J"
  newline         | "\n"
  form_feed       | "\u{c}"
  carriage_return | "\r"
  backspace       | "\u{8}"
  tab             | "\t"
  bell            | "\u{7}"
  c1_sequence     | "\u{9b}"
  wide            | "世"
  accent          | "\u{301}"
  markup          | "<&\">"
}

type Piece = fragment(Fragment) | byte(u8)

fn log_of(pieces: [Piece]) -> Log { flatten(bytes_of(pieces), no_limit) }

fn bytes_of(pieces: [Piece]) -> List<u8> {
  var captured = List<u8>()
  for piece in pieces {
    match piece {
      :fragment(fragment) => captured.extend(fragment.text)
      :byte(byte) => captured.push(byte)
    }
  }

  captured
}

test "any excerpt of any log reads back as the same lines" (pieces: List<Piece>) {
  log = log_of(pieces)
  for end in 0..=log.line_count() {
    for start in 0..=end {
      expect flatten(log.terminal_text(start, end), no_limit).lines == log.lines[start..end]
    }
  }
}

test "any excerpt in HTML is those lines of the whole log's HTML" (pieces: List<Piece>) {
  log = log_of(pieces)
  whole = log.html(0, log.line_count())
  for end in 0..=log.line_count() {
    for start in 0..=end {
      expect log.html(start, end).lines() == whole.lines()[start..end]
    }
  }
}

// These logs are too short to scroll at the usual reach, so that gives what tests/model.tests
// checks.
fn expect_same_however_it_scrolls(captured: [u8], max_bytes: u8, share: u8) {
  full = flatten(captured, no_limit)
  unscrolled = flatten_ends(captured, max_bytes, share)
  for reach in [u16(0), 1, 2, 4, 8] {
    expect keep_ends(captured, 1 << 56, share, reach) == full
    expect keep_ends(captured, max_bytes, share, reach) == unscrolled
  }
}

test "scrolling changes nothing in any log" (pieces: List<Piece>, max_bytes: u8, share: u8) {
  expect_same_however_it_scrolls(bytes_of(pieces), max_bytes, share)
}

test "scrolling changes nothing in a log that redraws as it grows" (seed: u32) {
  var rng = random.new(seed), captured = ""
  redraws = ["x", "世", "\u{301}", "\n", "\r", "{csi}B", "{csi}J", "{csi}1K", "{csi}31m", "{csi}m"]
  max_height = rng.below(10) + 1
  for frame in 0..20 {
    captured.add("{csi}99E{frame}{"\n".repeat(rng.below(4))}")
    captured.add("{csi}{rng.below(max_height) + 1}{["A", "F"][rng.below(2)]}")
    for _ in 0..rng.below(5) { captured.add(redraws[rng.below(redraws.size)]) }
  }

  expect_same_however_it_scrolls(captured, u8(rng.below(80)), u8(rng.below(40)))
}
