// Text that has no control characters. All that a log shows passes through this type.

import unicode

pub type Printable { pub readonly text: Text = "" }
  claim is_printable(@text)

// Rules out the ASCII controls, and U+0080 to U+009F, which are 0xc2 and then a byte below 0xa0.
// Some terminals take U+009B as `ESC [`.
pub spec fn is_printable(bytes: [u8]) -> Bool {
  every at, byte in bytes {
    if byte == 0xc2 { bytes.get(at + 1) is some(0xa0..=0xbf) } else { byte >= ' ' and byte != 0x7f }
  }
}

pub fn Printable.new() -> Printable { Printable {} }

// Decodes the bytes as UTF-8, with U+FFFD for what's invalid, and leaves out the controls.
pub fn Printable.of(bytes: [u8]) -> Printable {
  text = bytes.utf8_lossy()
  if text.bytes.all(byte => ' ' <= byte <= '~') { return Printable { text } }

  var kept = Printable {}
  for char in text.chars { kept.add_unless_control(char) }
  kept
}

pub fn Printable.spaces(count: Size) -> Printable { Printable { text: " ".repeat(count) } }

pub fn Printable.add(edit self, more: Printable) { @text.add(more.text) }

// The marks that reorder text count as controls, since they can make a line read as another.
pub fn Printable.add_unless_control(edit self, char: Char) {
  if not char.is_unsafe_to_print() { @text.push_char(char) }
}

// Counts columns a character at a time, as most terminals do, even in an emoji made of several.
pub fn Printable.width(self) -> Size {
  if @text.is_ascii() { return @text.size }

  var width: Size = 0
  for char in @text.chars { width += unicode.char_width(char) }
  width
}

expect Printable.of("e\u{301} 世界").width() == 6
expect Printable.of("café 世界").text == "café 世界"
expect Printable.of("a\u{7f}b\u{9b}c\u{202e}d\u{2028}").text == "abcd"
expect Printable.of(['a', 0x9b, 'b', 0xe4, 0xb8]).text == "a\u{fffd}b\u{fffd}"
