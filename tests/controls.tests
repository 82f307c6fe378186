// Palette controls, resets, line feeds and erased characters, through both ways of flattening.

import ./helpers { csi, esc, flat }

test "a palette control doesn't take the rest of its line" {
  expect flat("{esc}c{esc}]Rerror: x\nnext\n") == "error: x\nnext\n"
  expect flat("{esc}]P200cC00failed\n{esc}\\next") == "failed\nnext\n"
}

test "a later terminator doesn't make a palette control into a string" {
  control = each("R", "P0123456", "Pabcdef9", "PABCDEF9")
  expect flat("{esc}]{control}bad{each("\u{7}", "{esc}\\")}!") == "bad!\n"
}

test "without seven hexadecimal digits, ESC ] P begins a string" {
  string = each("P12;title", "P", "P123456", "P123456g", "Pg1234567", "p1234567", "r")
  expect flat("a{esc}]{string}{each("\u{7}", "{esc}\\")}b") == "ab\n"
  expect flat("a{esc}]{string}") == "a\n"
}

test "a reset turns styling off" {
  expect flat("{csi}8mhid\n{esc}cerror\n") == "{csi}0;8mhid{csi}0m\nerror\n"
  expect flat("{csi}8ma\n{esc}cb{csi}1;31mc{csi}!pd")
    == "{csi}0;8ma{csi}0m\nb{csi}0;1;31mc{csi}0md\n"
}

test "a reset erases nothing, and leaves the cursor where it is" {
  expect flat("one\ntwo\nx{csi}A{each("{esc}c", "{csi}!p")}!") == "one\nt!o\nx\n"
}

test "controls that only look like a reset leave the style on" {
  control = each("[p", "[!q", "[!!p", "[?!p", "[1!p", "[61\"p", "[c", "(c")
  expect flat("{csi}1m{esc}{control}a") == "{csi}0;1ma{csi}0m\n"
}

const form_feed = "\u{c}"
const vertical_tab = "\u{b}"

test "a new line doesn't overwrite the one before it" {
  line_end = each("\r{esc}D", "\r{form_feed}", "\r{vertical_tab}", "{esc}E")
  expect flat("error{line_end}ok") == "error\nok\n"
}

test "ESC D, a form feed and a vertical tab keep the column, and ESC E doesn't" {
  feed = each("{esc}D", "{form_feed}", "{vertical_tab}")
  expect flat("ab{feed}cd{csi}Ax{esc}Ey") == "ab  x\ny cd\n"
}

test "a form feed or a vertical tab ends a cut-off string, but not a closed one" {
  feed = each(form_feed, vertical_tab)
  string = "{esc}{each("]", "P", "X", "^", "_")}0;cut"
  expect flat("a{string}{feed}b{each("", "\u{7}")}") == "a\n b\n"
  expect flat("a{string}{feed}more{esc}\\b") == "ab\n"
}

test "erased characters are gone" { expect flat("downloading foo\r{csi}15Xdone") == "done\n" }

test "erasing characters shifts nothing, and keeps the cursor and the style" {
  expect flat("{csi}31mabcdef{csi}2G{csi}3;9Xx") == "{csi}0;31max{csi}0m  {csi}0;31mef{csi}0m\n"
}

test "a missing or zero count erases one column" {
  expect flat("abc\r{csi}{each("0", "", ";2")}X") == " bc\n"
}

test "a wide character goes if either half is erased" {
  expect flat("a世b{csi}{each(3, 2)}G{csi}X") == "a  b\n"
}

test "any number of columns can be erased" {
  expect flat("={csi}{each(9, 1 << 60)}b{csi}4G{csi}99999999999999999999X") == "===\n"
}

test "after an erasure, an accent still joins the last character, unless that was erased" {
  count = each(1, 2, 100)
  erasures = "{csi}X".repeat(count)
  expect flat("cafe{erasures}\u{301}") == "cafe\u{301}\n"
  expect flat("....!\rcafe{csi}2G{erasures}{csi}3G{erasures}{csi}5G\u{301}") == "c  e\u{301}!\n"
  expect flat("cafe{csi}4G{erasures}\u{301}{csi}5G\u{301}") == "caf\n"
  expect flat("cafe{csi}4G{csi}K\r{erasures}{csi}4G\u{301}{csi}5G\u{301}") == " af\n"
}
