// The controls that aren't applied.

import ./helpers { csi, esc, flat }

test "other controls leave no trace" {
  link = "\u{1b}]8;;http://example.com\u{1b}\\docs\u{1b}]8;;\u{1b}\\"
  expect flat("see{csi}2J{csi}H{csi}?25l\u{7}\u{0} {link}{csi}5d{csi}5;5f!") == "see docs!\n"
}

test "a watcher that clears its screen or restores its cursor doesn't wipe the log" {
  expect flat("a\n{csi}H{csi}2J{csi}3Jb\u{1b}7{csi}1Jc\u{1b}8d\n") == "a\nbcd\n"
}

test "a picture or a clipboard's contents leaves no trace, even if it has newlines or bells" {
  string = each("Pq\n#0;2;0;0;0\n#0~~@@vv$-\n", "]52;c;c2Vj\r\ncmV0\r\n", "_one\u{7}two")
  expect flat("a\u{1b}{string}\u{1b}\\b") == "ab\n"
}

test "a palette control doesn't take the rest of its line" {
  expect flat("{esc}c{esc}]Rerror: x\nnext\n") == "error: x\nnext\n"
  expect flat("{esc}]P200cC00failed\n{esc}\\next") == "failed\nnext\n"
}

test "a later terminator doesn't make a palette control into a string" {
  control = each("R", "P0123456", "Pabcdef9", "PABCDEF9")
  expect flat("{esc}]{control}bad{each("\u{7}", "{esc}\\")}!") == "bad!\n"
}

test "without seven hexadecimal digits, ESC ] P begins a string" {
  string = each("P12;title", "P", "P123456", "P123456g", "Pg1234567", "p1234567", "r")
  expect flat("a{esc}]{string}{each("\u{7}", "{esc}\\")}b") == "ab\n"
  expect flat("a{esc}]{string}") == "a\n"
}

test "inserting and deleting characters and lines does nothing" {
  expect flat("abcdef\r{csi}3P{csi}2@{csi}L{csi}Mx") == "xbcdef\n"
}

test "a title for screen or tmux, and line drawing, show as letters" {
  expect flat("{esc}kmake{esc}\\hello") == "makehello\n"
  expect flat("[{esc}(0a{csi}2bq{csi}3b{esc}(B]") == "[aaaqqqq]\n"
}
