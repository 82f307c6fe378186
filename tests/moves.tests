// Moves of the cursor, and the redraws that are made of them.

import /flatlog { flatten }
import /src/line { Span }
import /src/style { Style, plain }
import ./helpers { csi, flat, no_limit, text_of }

test "a carriage return or a backspace overwrites, and erases nothing by itself" {
  expect flat(" 10%\r 55%\r100%\n") == "100%\n"
  expect flat("downloading\rdone\r") == "doneloading\n"
  expect flat("wait |\u{8}/\u{8}-\u{8}") == "wait -\n"
  expect flat("a\nb\u{8}\u{8}\u{8}c") == "a\nc\n"
}

test "a tab moves to the next of every eight columns" {
  expect flat("ok\tpkg\n12345678\tx\t") == "ok      pkg\n12345678        x\n"
  expect flat("0123456789\r\tx") == "01234567x9\n"
}

test "a move up keeps its column, and stops at the first line" {
  expect flat("a\nb\nxyz{csi}2A!") == "a  !\nb\nxyz\n"
  expect flat("a\nb\nxyz{csi}F!") == "a\n!\nxyz\n"
  expect flat("a\nb{csi}99999999999999999999A!\nc") == "a!\nc\n"
}

test "a move down keeps its column or goes to the first, and stops at the lowest line" {
  expect flat("one\ntwo{csi}A{csi}9B!{csi}F1{csi}9E2\n") == "1ne\n2wo!\n"
  expect flat("a\nb\nc{csi}2A{csi}{each("", "0", "1;2", ";2")}B!") == "a\nb!\nc\n"
  expect flat("a\nb{csi}2K{csi}A{csi}99999999999999999999B!") == "a\n !\n"
}

test "a move left stops at the first column, and can land inside a wide character" {
  log = flatten("10%{csi}1000D55%{csi}1000D100%\n世界{csi}3D{csi}31mx\n", no_limit)
  expect text_of(log) == "100%\n {csi}0;31mx{csi}0m界\n"
  expect log.spans(0) == [Span { text: "100%", style: plain }]
  expect log.spans(1) == [
    Span { text: " ", style: plain },
    Span { text: "x", style: Style { foreground: :palette(1) } },
    Span { text: "界", style: plain },
  ]
}

test "a move right leaves unstyled spaces, or nothing at the end of a line" {
  log = flatten("test a{csi}12Gok\n{csi}41mb{csi}3Cc{csi}9C\n", no_limit)
  on_red = Style { background: :palette(1) }
  expect log.line_count() == 2
  expect log.spans(0) == [Span { text: "test a     ok", style: plain }]
  expect log.spans(1) == [
    Span { text: "b", style: on_red },
    Span { text: "   ", style: plain },
    Span { text: "c", style: on_red },
  ]
}

test "one damaged number doesn't fill the limit with spaces" {
  captured = "a{csi}99999999999999999999Cb{csi}5Cc\nerror\n"
  first = "a{" ".repeat(998)}bc\n"
  (max_bytes, kept, omitted) = each((1008, "{first}error\n", 0), (1007, first, 1))
  log = flatten(captured, u64(max_bytes))
  expect text_of(log) == kept and log.omitted_line_count() == omitted
}

test "past column 1,000 a move can go left but not right, and a tab carries on" {
  long = "-".repeat(1500)
  expect flat("{long}{csi}{each("C", "1502G", "9999G")}x\ty") == "{long}x   y\n"
  expect flat("{long}{csi}{each("301D", "1200G")}{csi}9Cx") == "{long[..1199]}x{long[1200..]}\n"
  expect flat("{long}\r{csi}{each("1200C", "1200G")}x") == "{long[..999]}x{long[1000..]}\n"
}

test "a redraw that goes up to a line and back down leaves the other lines alone" {
  start = "warning: old base image\nstep 2\n"
  layers = "layer a: waiting\nlayer b: waiting\n"
  redraws = "{csi}2A{csi}2Klayer a: done\r{csi}2B{csi}1A{csi}2Klayer b: done\r{csi}1B"
  expect flat("{start}{layers}{redraws}pulled\n") == "{start}layer a: done\nlayer b: done\npulled\n"
}

test "a display of several bars ends in its last state" {
  frames = [0, 50, 100].map(percent => "{csi}2Ka {percent}%\n{csi}2Kb {percent}%\n")
  expect flat("start\n{frames.join("{csi}2A")}end\n") == "start\na 100%\nb 100%\nend\n"
}

data Redraw { line: u8, letter_count: u8, is_by_line_starts: Bool }

test "whichever lines are redrawn, each ends as it was last drawn" (redraws: List<Redraw>) {
  var lines = List.filled_by(5, line => "line {line}\n"), captured = lines.join("")
  for redraw in redraws {
    line = Int(redraw.line) % lines.size
    height = lines.size - line
    text = "x".repeat(redraw.letter_count)
    captured.add(
      if redraw.is_by_line_starts {
        "{csi}{height}F{csi}2K{text}{csi}{height}E"
      } else {
        "{csi}{height}A{csi}2K{text}\r{csi}{height}B"
      }
    )

    lines[line] = "{text}\n"
  }

  expect flat("{captured}end\n") == "{lines.join("")}end\n"
}
