import random
import ./src/style { Style, plain }
import ./tests/helpers { csi, flat, no_limit, text_of }

const red = Style { foreground: :palette(1) }

test "a carriage return or a backspace overwrites, and erases nothing by itself" {
  expect flat(" 10%\r 55%\r100%\n") == "100%\n"
  expect flat("downloading\rdone\r") == "doneloading\n"
  expect flat("wait |\u{8}/\u{8}-\u{8}") == "wait -\n"
  expect flat("a\nb\u{8}\u{8}\u{8}c") == "a\nc\n"
}

test "a tab moves to the next of every eight columns" {
  expect flat("ok\tpkg\n12345678\tx\t") == "ok      pkg\n12345678        x\n"
  expect flat("0123456789\r\tx") == "01234567x9\n"
}

test "a move up keeps its column, and stops at the first line" {
  expect flat("a\nb\nxyz{csi}2A!") == "a  !\nb\nxyz\n"
  expect flat("a\nb\nxyz{csi}F!") == "a\n!\nxyz\n"
  expect flat("a\nb{csi}99999999999999999999A!\nc") == "a!\nc\n"
}

test "a move down keeps its column or goes to the first, and stops at the lowest line" {
  expect flat("one\ntwo{csi}A{csi}9B!{csi}F1{csi}9E2\n") == "1ne\n2wo!\n"
  expect flat("a\nb\nc{csi}2A{csi}{each("", "0", "1;2", ";2")}B!") == "a\nb!\nc\n"
  expect flat("a\nb{csi}2K{csi}A{csi}99999999999999999999B!") == "a\n !\n"
}

test "a redraw that goes up to a line and back down leaves the other lines alone" {
  start = "warning: old base image\nstep 2\n"
  layers = "layer a: waiting\nlayer b: waiting\n"
  redraws = "{csi}2A{csi}2Klayer a: done\r{csi}2B{csi}1A{csi}2Klayer b: done\r{csi}1B"
  expect flat("{start}{layers}{redraws}pulled\n") == "{start}layer a: done\nlayer b: done\npulled\n"
}

test "a move left stops at the first column, and can land inside a wide character" {
  log = flatten("10%{csi}1000D55%{csi}1000D100%\n世界{csi}3D{csi}31mx\n", no_limit)
  expect text_of(log) == "100%\n {csi}0;31mx{csi}0m界\n"
  expect log.spans(0) == [Span { text: "100%", style: plain }]
  expect log.spans(1) == [
    Span { text: " ", style: plain },
    Span { text: "x", style: red },
    Span { text: "界", style: plain },
  ]
}

test "a move right leaves unstyled spaces, or nothing at the end of a line" {
  log = flatten("test a{csi}12Gok\n{csi}41mb{csi}3Cc{csi}9C\n", no_limit)
  on_red = Style { background: :palette(1) }
  expect log.line_count() == 2
  expect log.spans(0) == [Span { text: "test a     ok", style: plain }]
  expect log.spans(1) == [
    Span { text: "b", style: on_red },
    Span { text: "   ", style: plain },
    Span { text: "c", style: on_red },
  ]
}

test "one damaged number doesn't fill the limit with spaces" {
  captured = "a{csi}99999999999999999999Cb{csi}5Cc\nerror\n"
  first = "a{" ".repeat(998)}bc\n"
  (max_bytes, kept, omitted) = each((1008, "{first}error\n", 0), (1007, first, 1))
  log = flatten(captured, u64(max_bytes))
  expect text_of(log) == kept and log.omitted_line_count() == omitted
}

test "past column 1,000 a move can go left but not right, and a tab carries on" {
  long = "-".repeat(1500)
  expect flat("{long}{csi}{each("C", "1502G", "9999G")}x\ty") == "{long}x   y\n"
  expect flat("{long}{csi}{each("301D", "1200G")}{csi}9Cx") == "{long[..1199]}x{long[1200..]}\n"
  expect flat("{long}\r{csi}{each("1200C", "1200G")}x") == "{long[..999]}x{long[1000..]}\n"
}

test "a display of several bars ends in its last state" {
  frames = [0, 50, 100].map(percent => "{csi}2Ka {percent}%\n{csi}2Kb {percent}%\n")
  expect flat("start\n{frames.join("{csi}2A")}end\n") == "start\na 100%\nb 100%\nend\n"
}

data Redraw { line: u8, letter_count: u8, is_by_line_starts: Bool }

test "whichever lines are redrawn, each ends as it was last drawn" (redraws: List<Redraw>) {
  var lines = List.filled_by(5, line => "line {line}\n"), captured = lines.join("")
  for redraw in redraws {
    line = Int(redraw.line) % lines.size
    height = lines.size - line
    text = "x".repeat(redraw.letter_count)
    captured.add(
      if redraw.is_by_line_starts {
        "{csi}{height}F{csi}2K{text}{csi}{height}E"
      } else {
        "{csi}{height}A{csi}2K{text}\r{csi}{height}B"
      }
    )

    lines[line] = "{text}\n"
  }

  expect flat("{captured}end\n") == "{lines.join("")}end\n"
}

test "the first lines that fit are kept, and the rest are counted" {
  (max_bytes, kept, omitted) = each(
    (0, "", 3),
    (2, "", 3),
    (3, "ab\n", 2),
    (7, "ab\n", 2),
    (8, "ab\ncdé\n", 1),
    (9, "ab\ncdé\n\n", 0),
  )
  log = flatten("ab\ncdé\n\n", u64(max_bytes))
  expect text_of(log) == kept and log.omitted_line_count() == omitted
}

test "a limit that's large enough leaves nothing out, however large it is" {
  log = flatten("ab\ncdé\n", u64(1) << each(3..64))
  expect text_of(log) == "ab\ncdé\n" and log.omitted_line_count() == 0
}

test "what was redrawn or erased doesn't count against the limit" {
  expect text_of(flatten("{"a long progress bar\r".repeat(1000)}{csi}Kok", 3)) == "ok\n"
}

test "the gaps that cursor moves leave count against the limit" {
  log = flatten("\n".repeat(1000) + "\t".repeat(1000) + "{csi}Ax".repeat(1000), 20_000)
  expect text_of(log) == "{" ".repeat(8999)}x\n{" ".repeat(8998)}x\n"
  expect log.line_count() == 2 and log.omitted_line_count() == 998
}

test "a line that isn't in the log is refused" {
  expect flatten("a\nb\n", no_limit).spans(each(-1, 2)) fails BadRange { line_count: 2 }
}

test "an excerpt for a terminal begins in the color that was set before it" {
  log = flatten("{csi}31mone\ntwo{csi}1;104m!{csi}m ok\n{csi}38;5;208mnever reset", no_limit)
  expect log.terminal_text(1, 2) == "{csi}0;31mtwo{csi}0m{csi}0;1;31;104m!{csi}0m ok\n"
  expect log.terminal_text(2, 3) == "{csi}0;38;5;208mnever reset{csi}0m\n"
  expect log.terminal_text(3, 3) == ""
}

test "a plain log is written with no escapes" {
  expect flatten("a\n\nb{csi}?25h\u{1b}]0;title\u{7}\n", no_limit).terminal_text(0, 3) == "a\n\nb\n"
}

test "an excerpt in HTML begins in the color that was set before it" {
  log = flatten("{csi}31mone\n\ntwo{csi}m ok\n", no_limit)
  expect log.html(1, 3) == """
    <span class="line"></span>
    <span class="line"><span style="color:#cd3131;">two</span> ok</span>

    """
}

test "markup in a log is shown as text" {
  log = flatten("<b a='1'>{csi}1m&lt;\"</span>", no_limit)
  expect log.html(0, 1) == """
    <span class="line">&lt;b a=&#39;1&#39;&gt;<span style="font-weight:bold;">&amp;lt;&quot;&lt;/span&gt;</span></span>

    """
}

test "a range that isn't in the log is refused" {
  log = flatten("a\nb\n", no_limit)
  (start, end) = each((-1, 1), (0, 3), (2, 1), (3, 3), (Int.min_value(), Int.max_value()))
  expect log.terminal_text(start, end) fails BadRange { line_count: 2 }
  expect log.html(start, end) fails BadRange { line_count: 2 }
}

// Bits of sequences, which generated lists join into whole, broken and unknown ones.
table Fragment    | text: Str {
  escape          | "\u{1b}"
  sequence        | "\u{1b}["
  title           | "\u{1b}]"
  red             | "\u{1b}[31m"
  bold            | "\u{1b}[1m"
  repeat          | "\u{1b}[3b"
  one             | "1"
  semicolon       | ";"
  style           | "m"
  up              | "A"
  down            | "B"
  right           | "C"
  left            | "D"
  erase           | "K"
  erase_columns   | "X"
  erase_below     | "J"
  newline         | "\n"
  form_feed       | "\u{c}"
  carriage_return | "\r"
  backspace       | "\u{8}"
  tab             | "\t"
  bell            | "\u{7}"
  c1_sequence     | "\u{9b}"
  wide            | "世"
  accent          | "\u{301}"
  markup          | "<&\">"
}

type Piece = fragment(Fragment) | byte(u8)

fn log_of(pieces: [Piece]) -> Log { flatten(bytes_of(pieces), no_limit) }

fn bytes_of(pieces: [Piece]) -> List<u8> {
  var captured = List<u8>()
  for piece in pieces {
    match piece {
      :fragment(fragment) => captured.extend(fragment.text)
      :byte(byte) => captured.push(byte)
    }
  }

  captured
}

test "any excerpt of any log reads back as the same lines" (pieces: List<Piece>) {
  log = log_of(pieces)
  for end in 0..=log.line_count() {
    for start in 0..=end {
      expect flatten(log.terminal_text(start, end), no_limit).lines == log.lines[start..end]
    }
  }
}

test "any excerpt in HTML is those lines of the whole log's HTML" (pieces: List<Piece>) {
  log = log_of(pieces)
  whole = log.html(0, log.line_count())
  for end in 0..=log.line_count() {
    for start in 0..=end {
      expect log.html(start, end).lines() == whole.lines()[start..end]
    }
  }
}

// These logs are too short to scroll at the usual reach, so that gives what tests/model.tests
// checks.
fn expect_same_however_it_scrolls(captured: [u8], max_bytes: u8, share: u8) {
  full = flatten(captured, no_limit)
  unscrolled = flatten_ends(captured, max_bytes, share)
  for reach in [u16(0), 1, 2, 4, 8] {
    expect keep_ends(captured, 1 << 56, share, reach) == full
    expect keep_ends(captured, max_bytes, share, reach) == unscrolled
  }
}

test "scrolling changes nothing in any log" (pieces: List<Piece>, max_bytes: u8, share: u8) {
  expect_same_however_it_scrolls(bytes_of(pieces), max_bytes, share)
}

test "scrolling changes nothing in a log that redraws as it grows" (seed: u32) {
  var rng = random.new(seed), captured = ""
  redraws = ["x", "世", "\u{301}", "\n", "\r", "{csi}B", "{csi}J", "{csi}1K", "{csi}31m", "{csi}m"]
  max_height = rng.below(10) + 1
  for frame in 0..20 {
    captured.add("{csi}99E{frame}{"\n".repeat(rng.below(4))}")
    captured.add("{csi}{rng.below(max_height) + 1}{["A", "F"][rng.below(2)]}")
    for _ in 0..rng.below(5) { captured.add(redraws[rng.below(redraws.size)]) }
  }

  expect_same_however_it_scrolls(captured, u8(rng.below(80)), u8(rng.below(40)))
}
