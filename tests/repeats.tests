// The control that repeats a character.

import /flatlog { flatten, flatten_ends }
import ./helpers { csi, esc, flat, no_limit, text_of }

const huge = "99999999999999999999999"

test "a curses bar ends as the terminal showed it" {
  captured = "tests [.{csi}39b] 0/40{csi}8G#{csi}11b{csi}50G12/40{csi}20G#{csi}17b{csi}50G30/40\r\n"
  expect flat(captured) == "tests [##############################..........] 30/40\n"
}

test "a missing or zero count means 1, and only the first parameter counts" {
  expect flat("a{csi}bc{csi}0bd{csi}2;9b!") == "aaccddd!\n"
}

test "repeats have their character's style" {
  expect flat("{csi}31m={csi}4b{csi}0m>{csi}3Gx") == "{csi}0;31m=={csi}0mx{csi}0;31m=={csi}0m>\n"
}

test "repeats overwrite, and can be erased in part" {
  expect flat("abcdefgh\r-{csi}3b!") == "----!fgh\n"
  expect flat("={csi}9b{csi}4G{csi}K") == "===\n"
}

test "a wide character or a space repeats" {
  expect flat("世{csi}2b{csi}4Gx") == "世 x世\n"
  expect flat("a {csi}2b") == "a   \n"
}

test "bytes that aren't UTF-8 repeat as U+FFFD" {
  damaged: List<u8> = each([0xff], [0x9b], [0xe4, 0xb8], [0xef, 0xbf, 0xbd])
  expect flat(concat(["世", damaged, "{csi}2b"])) == "世\u{fffd}\u{fffd}\u{fffd}\n"
}

test "a repeat does nothing at the start, or after a newline, a style, a repeat or an accent" {
  expect flat("{csi}3ba\n{csi}3bc{csi}m{csi}3bd{csi}b{csi}3b") == "a\ncdd\n"
  expect flat("e\u{301}{csi}3b") == "e\u{301}\n"
}

test "a repeat does nothing after a discarded character" {
  expect flat("a{each("\u{7f}", "\u{85}", "\u{2028}", "\u{202e}")}{csi}3bc{csi}b") == "acc\n"
}

test "a repeat does nothing after a control that's discarded or cut off" {
  control = each("\u{0}", "\u{1b}(B", "{csi}?25l", "{csi}3", "\u{1b}", "\u{1b}]0;title")
  expect flat("a{control}{csi}3b") == "a\n"
}

test "a repeat does nothing after a reset, a palette control, an erasure or a form feed" {
  expect flat("a{esc}c{csi}3bb{esc}]R{csi}3bc{csi}X{csi}3bd\u{c}{csi}3be") == "abcd\n    e\n"
}

test "other controls that end in b are discarded" {
  expect flat("a{csi}{each("?3", "3 ", "3:1")}b") == "a\n"
}

test "repeats go past column 1,000" { expect flat("={csi}1199b|") == "{"=".repeat(1200)}|\n" }

test "repeats count against the limit by their bytes" {
  expect text_of(flatten("世{csi}2b", 10)) == "世世世\n"
  expect flatten("世{csi}2b", 9).omitted_line_count() == 1
}

test "a line with a huge repeat is left out like any other that's too long" {
  (count, max_bytes) = each(("999999999999", u64(65536)), (huge, u64(65536)), (huge, no_limit))
  repeats = "{each("x", "世", "𝄞")}{csi}{count}b\t".repeat(each(1, 300))
  captured = "start\n{repeats}\nerror\n"
  first = flatten(captured, max_bytes)
  expect text_of(first) == "start\n" and first.omitted_line_count() == 2
  ends = flatten_ends(captured, max_bytes, 100)
  expect text_of(ends) == "start\nerror\n" and ends.omitted_line_count() == 1
}

test "what's left of a huge repeat is kept" {
  repeat = "世{csi}{each("999999999999", huge)}b!"
  expect flat("{repeat}\r{csi}Kok") == "ok\n"
  expect flat("{repeat}{csi}8G{csi}K{csi}3Gx") == "世x 世\n"
  expect flat("ok\n{repeat}{csi}A{csi}J") == "ok\n"
}

test "a huge repeat moves the cursor by exactly its count" {
  count = each(5000, 1 << 32, (1 << 53) - 1)
  expect flat("x{csi}{count}b{csi}{count - 2}D{csi}K") == "xxx\n"
  expect flat("a\nx{csi}{count}b{csi}2K{csi}Ay{csi}{count - 1}D{csi}Kz") == "a  z\n"
}

table Symbol | text: Str {
  hash       | "#"
  space      | " "
  block      | "█"
  wide       | "世"
}

table Sequel           | text: Str {
  nothing              | ""
  accent               | "\u{301}"
  red                  | "\u{1b}[31m"
  erase_to_end         | "\u{8}\u{1b}[K"
  erase_through_cursor | "\u{1b}[4D\u{1b}[1K"
}

data Segment { column: u8, symbol: Symbol, length: u8, sequel: Sequel }

test "a bar that's drawn with repeats looks the same as one that's spelled out" (
  segments: List<Segment>,
) {
  var repeated = "", spelled = ""
  for segment in segments {
    start = "{csi}{segment.column % 64}G{segment.symbol.text}"
    count = segment.length % 32 + 1
    repeated.add("{start}{csi}{count}b{segment.sequel.text}")
    spelled.add("{start}{segment.symbol.text.repeat(count)}{segment.sequel.text}")
  }

  expect flat(repeated) == flat(spelled)
}
