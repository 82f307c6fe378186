// Text that has no control characters. All that a log shows passes through this type.

import unicode

pub type Printable { pub readonly text: Text = "" }
  claim is_printable(@text)

// A character that takes a column or two, so it isn't an accent or one that's discarded.
pub type SpacingChar = Char where unicode.char_width(it) > 0 and not is_control(it)

// Rules out the ASCII controls, and U+0080 to U+009F, which are 0xc2 and then a byte below 0xa0.
// Some terminals take U+009B as `ESC [`.
pub spec fn is_printable(bytes: [u8]) -> Bool {
  every at, byte in bytes {
    if byte == 0xc2 { bytes.get(at + 1) is some(0xa0..=0xbf) } else { byte >= ' ' and byte != 0x7f }
  }
}

pub fn Printable.new() -> Printable { Printable {} }

// Decodes the bytes as UTF-8, with U+FFFD for what's invalid, and leaves out the controls.
pub fn Printable.of(bytes: [u8]) -> Printable {
  text = bytes.utf8_lossy()
  if text.bytes.all(byte => ' ' <= byte <= '~') { return Printable { text } }

  var kept = Printable {}
  for char in text.chars { kept.add_unless_control(char) }
  kept
}

pub fn Printable.spaces(count: Size) -> Printable { Printable { text: " ".repeat(count) } }

pub fn Printable.copies(char: SpacingChar, count: Size) -> Printable {
  claim result.text.size == char.utf8_size() * count

  var one = Printable {}
  one.add_unless_control(char)
  Printable { text: one.text.repeat(count) }
}

pub fn Printable.add(edit self, more: Printable) { @text.add(more.text) }

pub fn Printable.add_unless_control(edit self, char: Char) {
  if not is_control(char) { @text.push_char(char) }
}

// `Char.is_unsafe_to_print` would also drop some private-use characters, which a log may show.
fn is_control(char: Char) -> Bool {
  match Int(char) {
    0x00..=0x1f | 0x7f..=0x9f => true
    // The line and paragraph separators.
    0x2028 | 0x2029 => true
    // The marks that reorder text, which can make a line read as another.
    0x061c | 0x200e | 0x200f | 0x202a..=0x202e | 0x2066..=0x2069 => true
    else => false
  }
}

// Counts columns a character at a time, as most terminals do, even in an emoji made of several.
pub fn Printable.width(self) -> Size {
  if @text.is_ascii() { return @text.size }

  var width: Size = 0
  for char in @text.chars { width += unicode.char_width(char) }
  width
}

expect Printable.of("e\u{301} 世界").width() == 6
expect Printable.of("café 世界").text == "café 世界"
expect Printable.of("\u{a0}\u{200d}\u{10fe80}").text == "\u{a0}\u{200d}\u{10fe80}"
expect Printable.of("\u{0}\u{1f}\u{80}\u{9f}\u{61c}\u{200e}\u{200f}\u{2066}\u{2069}").text == ""
expect Printable.of("a\u{7f}b\u{9b}c\u{202e}d\u{2028}").text == "abcd"
expect Printable.of(['a', 0x9b, 'b', 0xe4, 0xb8]).text == "a\u{fffd}b\u{fffd}"
