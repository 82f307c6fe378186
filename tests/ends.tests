// Keeping the beginning and the end of a log.

import /flatlog { BadRange, Log, flatten, flatten_ends }
import ./helpers { csi, esc }

const build = "start\n{csi}31mone\ntwo\nthree\nerror\n"

fn red(line: Str) -> Text { "{csi}0;31m{line}{csi}0m" }

// The lines are as they're written for a terminal.
data Kept { lines: List<Text>, numbers: List<Int>, before_cut: Int, omitted: Int }

fn kept(log: Log) -> Kept {
  Kept {
    lines: log.terminal_text(0, log.line_count()).lines().map(line => "{line}"),
    numbers: List.filled_by(log.line_count(), line => log.line_number(line)),
    before_cut: log.line_count_before_cut(),
    omitted: log.omitted_line_count(),
  }
}

test "the end gets what the beginning leaves, and a style from a line that's left out" {
  expect kept(flatten_ends(build, 18, 7)) == Kept {
    lines: ["start", red("three"), red("error")],
    numbers: [0, 3, 4],
    before_cut: 1,
    omitted: 2,
  }

  expect kept(flatten_ends(build, 17, 7))
    == Kept { lines: ["start", red("error")], numbers: [0, 4], before_cut: 1, omitted: 3 }
}

test "a reset in a line that's left out still turns styling off" {
  expect kept(flatten_ends("{csi}31mstart\nmid{esc}cdle\nerror\n", 12, 6))
    == Kept { lines: [red("start"), "error"], numbers: [0, 2], before_cut: 1, omitted: 1 }
}

test "a log that fits is kept whole, whatever the share" {
  log = flatten_ends(build, each(26, u64.max_value()), each(0, 7, 26, u64.max_value()))
  lines: List<Text> = ["start", red("one"), red("two"), red("three"), red("error")]
  expect kept(log) == Kept { lines, numbers: [0, 1, 2, 3, 4], before_cut: 5, omitted: 0 }
}

test "an excerpt that crosses the cut has nothing there" {
  log = flatten_ends(build, 18, 7)
  expect log.terminal_text(0, 2) == "start\n{red("three")}\n"
  expect log.html(0, 2) == """
    <span class="line">start</span>
    <span class="line"><span style="color:#cd3131;">three</span></span>

    """
}

test "a range or a line that isn't among the kept lines is refused" {
  log = flatten_ends(build, 18, 7)
  expect log.html(0, 4) fails BadRange { line_count: 3 }
  expect log.terminal_text(0, 4) fails BadRange { line_count: 3 }
  line = each(-1, 3, Int.min_value(), Int.max_value())
  expect log.spans(line) fails BadRange { line_count: 3 }
  expect log.line_number(line) fails BadRange { line_count: 3 }
}

test "either side of the cut may be empty" {
  expect kept(flatten_ends(build, 12, 0))
    == Kept { lines: [red("three"), red("error")], numbers: [3, 4], before_cut: 0, omitted: 3 }
  expect kept(flatten_ends(build, 16, 99)) == Kept {
    lines: ["start", red("one"), red("two")],
    numbers: [0, 1, 2],
    before_cut: 3,
    omitted: 2,
  }

  expect kept(flatten_ends(build, 0, 0))
    == Kept { lines: [], numbers: [], before_cut: 0, omitted: 5 }
  expect kept(flatten_ends("", 0, 0)) == Kept { lines: [], numbers: [], before_cut: 0, omitted: 0 }
}

test "each side stops at the first line that doesn't fit" {
  expect kept(flatten_ends("a\nbbbbbbbbbb\nc\ndddddddddd\ne\n", 12, each(6, 99)))
    == Kept { lines: ["a", "e"], numbers: [0, 4], before_cut: 1, omitted: 3 }
}

test "a late redraw decides which lines are kept" {
  captured = "job: waiting\nb\nc\nd\n 10%\r100%{csi}4F{csi}2Kok{csi}4E\n"
  expect kept(flatten_ends(captured, 12, 5))
    == Kept { lines: ["ok", "b", "d", "100%"], numbers: [0, 1, 3, 4], before_cut: 2, omitted: 1 }
}

test "a display that's erased doesn't push out the lines above it" {
  expect kept(flatten_ends("a\nb\nc\nd\nbar one\nbar two\n{csi}2A{csi}J", 6, 2))
    == Kept { lines: ["a", "c", "d"], numbers: [0, 2, 3], before_cut: 1, omitted: 1 }
}

test "gaps, wide characters and empty lines count against the limit" {
  captured = "a\nskipped\n\n世{csi}6Gx\n"
  expect kept(flatten_ends(captured, 11, 2))
    == Kept { lines: ["a", "", "世   x"], numbers: [0, 2, 3], before_cut: 1, omitted: 1 }
  expect kept(flatten_ends(captured, 10, 2))
    == Kept { lines: ["a", "世   x"], numbers: [0, 3], before_cut: 1, omitted: 2 }
  expect kept(flatten_ends(captured, 9, 2))
    == Kept { lines: ["a"], numbers: [0], before_cut: 1, omitted: 3 }
}

test "the gap before a line that keeps its column counts against the limit" {
  captured = "ab\u{c}cd\u{c}ef"
  expect kept(flatten_ends(captured, 10, 3))
    == Kept { lines: ["ab", "    ef"], numbers: [0, 2], before_cut: 1, omitted: 1 }
  expect kept(flatten_ends(captured, 9, 3))
    == Kept { lines: ["ab"], numbers: [0], before_cut: 1, omitted: 2 }
}

test "a redraw counts however far up it reaches" {
  expect kept(flatten_ends("old\n{"y\n".repeat(5000)}end{csi}9999Fnew", 12, 6)) == Kept {
    lines: ["new", "y", "y", "end"],
    numbers: [0, 1, 5000, 5001],
    before_cut: 2,
    omitted: 4998,
  }
}

test "an erasure from far up brings back lines that had been pushed out" {
  captured = "a\nb\nc\nd\n{"y\n".repeat(5000)}{each("{csi}5000A", "\u{1b}M".repeat(5000))}{csi}J"
  expect kept(flatten_ends(captured, 6, 2))
    == Kept { lines: ["a", "c", "d"], numbers: [0, 2, 3], before_cut: 1, omitted: 1 }
}

test "from flatten, each line's number is its own and all come before the cut" {
  expect kept(flatten(build, 12))
    == Kept { lines: ["start", red("one")], numbers: [0, 1], before_cut: 2, omitted: 3 }
  expect flatten(build, 12).line_number(2) fails BadRange { line_count: 2 }
}
