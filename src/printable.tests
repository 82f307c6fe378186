// By Unicode's own lists: category Cc, categories Zl and Zp, and the property Bidi_Control.
fn list_discarded() -> List<Int> {
  var codes = List<Int>()
  for code in 0x00..=0x1f { codes.push(code) }
  for code in 0x7f..=0x9f { codes.push(code) }
  codes.extend([0x2028, 0x2029])
  codes.extend([0x061c, 0x200e, 0x200f, 0x202a, 0x202b, 0x202c, 0x202d, 0x202e])
  codes.extend([0x2066, 0x2067, 0x2068, 0x2069])
  codes.sorted()
}

test "of all characters, just the controls are discarded" {
  var discarded = List<Int>()
  for code in 0..=0x10ffff {
    char = Char.of(u32(code)) else continue
    text = "{char}"
    kept = Printable.of(text).text
    if kept != text {
      expect kept == ""
      discarded.push(code)
    }
  }

  expect discarded == list_discarded()
}
