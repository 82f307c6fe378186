// Erasures in a line, of some characters, and below the cursor.

import ./helpers { csi, flat }

test "an erasure leaves the cursor where it is" {
  at_c = "abcde\u{8}\u{8}\u{8}"
  expect flat("{at_c}{csi}K") == "ab\n"
  expect flat("{at_c}{csi}1K") == "   de\n"
  expect flat("{at_c}{csi}2Kx") == "  x\n"
}

test "a display that's cleared away leaves no empty lines at the end" {
  expect flat("a\nb\nc\n{"{csi}A{csi}2K".repeat(3)}done\n") == "done\n"
  expect flat("done\nBuilding 9/9\r{csi}K") == "done\n"
}

test "erased characters are gone" { expect flat("downloading foo\r{csi}15Xdone") == "done\n" }

test "erasing characters shifts nothing, and keeps the cursor and the style" {
  expect flat("{csi}31mabcdef{csi}2G{csi}3;9Xx") == "{csi}0;31max{csi}0m  {csi}0;31mef{csi}0m\n"
}

test "a missing or zero count erases one column" {
  expect flat("abc\r{csi}{each("0", "", ";2")}X") == " bc\n"
}

test "a wide character goes if either half is erased" {
  expect flat("a世b{csi}{each(3, 2)}G{csi}X") == "a  b\n"
}

test "any number of columns can be erased" {
  expect flat("={csi}{each(9, 1 << 60)}b{csi}4G{csi}99999999999999999999X") == "===\n"
}

test "after an erasure, an accent still joins the last character, unless that was erased" {
  count = each(1, 2, 100)
  erasures = "{csi}X".repeat(count)
  expect flat("cafe{erasures}\u{301}") == "cafe\u{301}\n"
  expect flat("....!\rcafe{csi}2G{erasures}{csi}3G{erasures}{csi}5G\u{301}") == "c  e\u{301}!\n"
  expect flat("cafe{csi}4G{erasures}\u{301}{csi}5G\u{301}") == "caf\n"
  expect flat("cafe{csi}4G{csi}K\r{erasures}{csi}4G\u{301}{csi}5G\u{301}") == " af\n"
}

test "a display that's erased from its top leaves no old text" {
  display = "compiling module 75\nlinking\n"
  expect flat("start\n{display}{csi}2A{csi}1G{csi}0Jdone\n") == "start\ndone\n"
}

test "erasing below leaves the cursor where it is, and the lines as empty ones" {
  expect flat("abcdef\nsecond\nthird{csi}2A{csi}3G{csi}J{csi}2Bx\n") == "ab\n\n  x\n"
}

test "nothing wraps, so redrawing a line that took two rows erases the one above it" {
  expect flat("one\nerror\n{"x".repeat(100)}\n{csi}2A{csi}Jdone\n") == "one\ndone\n"
}

test "erasing below takes repeats that were written since the last such erasure" {
  captured = "a\n\n{csi}2A{csi}C{csi}J{csi}2E={csi}4b{csi}2F{csi}C"
  expect flat(captured) == "a\n\n=====\n"
  expect flat("{captured}{csi}J") == "a\n"
}

test "erasing characters takes just the wide repeats that it touches" {
  expect flat("世{csi}4b{csi}4G{csi}4X") == "世      世\n"
}
