// The controls that start a new line.

import ./helpers { csi, esc, flat }

const form_feed = "\u{c}"
const vertical_tab = "\u{b}"

test "lines end at a newline or at the end of the log" {
  expect flat("") == ""
  expect flat("\n") == "\n"
  expect flat("a\n\nb") == "a\n\nb\n"
  expect flat("a\r\nb\r\n{csi}0m") == "a\nb\n"
}

test "a new line doesn't overwrite the one before it" {
  line_end = each("\r{esc}D", "\r{form_feed}", "\r{vertical_tab}", "{esc}E")
  expect flat("error{line_end}ok") == "error\nok\n"
}

test "ESC D, a form feed and a vertical tab keep the column, and ESC E doesn't" {
  feed = each("{esc}D", "{form_feed}", "{vertical_tab}")
  expect flat("ab{feed}cd{csi}Ax{esc}Ey") == "ab  x\ny cd\n"
}

test "a form feed or a vertical tab ends a cut-off string, but not a closed one" {
  feed = each(form_feed, vertical_tab)
  string = "{esc}{each("]", "P", "X", "^", "_")}0;cut"
  expect flat("a{string}{feed}b{each("", "\u{7}")}") == "a\n b\n"
  expect flat("a{string}{feed}more{esc}\\b") == "ab\n"
}
