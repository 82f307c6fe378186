// Palette controls, resets, line feeds and erased characters, through both ways of flattening.

import ./helpers { flat }

const esc = "\u{1b}"

test "a palette control doesn't take the rest of its line" {
  expect flat("{esc}c{esc}]Rerror: x\nnext\n") == "error: x\nnext\n"
  expect flat("{esc}]P200cC00failed\n{esc}\\next") == "failed\nnext\n"
}

test "a later terminator doesn't make a palette control into a string" {
  control = each("R", "P0123456", "Pabcdef9", "PABCDEF9")
  expect flat("{esc}]{control}bad{each("\u{7}", "{esc}\\")}!") == "bad!\n"
}

test "without seven hexadecimal digits, ESC ] P begins a string" {
  string = each("P12;title", "P", "P123456", "P123456g", "Pg1234567", "p1234567", "r")
  expect flat("a{esc}]{string}{each("\u{7}", "{esc}\\")}b") == "ab\n"
  expect flat("a{esc}]{string}") == "a\n"
}
