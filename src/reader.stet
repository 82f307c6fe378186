// What it means for terminal text to be safe. This is only for claims, and none of it is built.

import ./printable { is_printable }

// The state of a wary terminal, as it reads text a byte at a time. It accepts printable text, style
// sequences, and newlines while styling is off. Anything else leaves it `harmed` for good. It takes
// styling to be off only after exactly `ESC[0m`.
pub type Reader =
  | unstyled
  | styled
  | unstyled_after_c2
  | styled_after_c2
  | after_escape
  | after_bracket
  | after_zero
  | in_parameters
  | harmed

pub spec fn Reader.next(self, byte: u8) -> Reader {
  match (self, byte) {
    (:unstyled, '\n') => :unstyled
    (:unstyled | :styled, 0x1b) => :after_escape
    (:unstyled | :styled, 0x00..=0x1f | 0x7f) => :harmed
    (:unstyled, 0xc2) => :unstyled_after_c2
    (:styled, 0xc2) => :styled_after_c2
    (:unstyled, _) | (:unstyled_after_c2, 0xa0..=0xbf) => :unstyled
    (:styled, _) | (:styled_after_c2, 0xa0..=0xbf) => :styled
    (:after_escape, '[') => :after_bracket
    (:after_bracket, '0') => :after_zero
    (:after_zero, 'm') => :unstyled
    (:after_bracket | :after_zero | :in_parameters, '0'..='9' | ';') => :in_parameters
    (:in_parameters, 'm') => :styled
    else => :harmed
  }
}

pub spec fn Reader.after(self, bytes: [u8]) -> Reader {
  last = bytes.last() else return self
  @after(bytes[..bytes.size - 1]).next(last)
}

pub spec fn ends_unstyled(bytes: [u8]) -> Bool { Reader.unstyled.after(bytes) is :unstyled }

// Printable text leaves the style as it was.
pub proof fn reads_printable(start: Reader, before: [u8], text: [u8]) {
  require start.after(before) is :unstyled | :styled, is_printable(text)
  claim start.after(before + text) == start.after(before)
  decreases text.size

  size = text.size
  if size >= 2 and text[size - 2] == 0xc2 {
    reads_printable(start, before, text[..size - 2])
  } else if size >= 1 {
    reads_printable(start, before, text[..size - 1])
  }
}
