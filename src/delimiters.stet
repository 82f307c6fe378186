// Tells an excerpt's characters from its styling. This is only for claims, and none of it is built.

// The bytes that begin and end a piece of styling.
pub data Delimiters { open: u8, close: u8 }

pub const html_tags = Delimiters { open: '<', close: '>' }

pub spec fn Delimiters.is_open_after(self, bytes: [u8]) -> Bool {
  last = bytes.last() else return false
  if @is_open_after(bytes[..bytes.size - 1]) { last != @close } else { last == @open }
}

// Returns what's left of the bytes without their styling.
pub spec fn Delimiters.strip(self, bytes: [u8]) -> [u8] {
  last = bytes.last() else return []
  before = bytes[..bytes.size - 1]
  if @is_open_after(before) or last == @open { @strip(before) } else { @strip(before) + [last] }
}

// Whether the bytes show exactly `text`, and don't stop partway through any styling.
pub spec fn Delimiters.shows(self, bytes: [u8], text: [u8]) -> Bool {
  not @is_open_after(bytes) and @strip(bytes) == text
}

pub proof fn text_is_shown(delimiters: Delimiters, before: [u8], text: [u8]) {
  require not delimiters.is_open_after(before), every byte in text { byte != delimiters.open }
  claim delimiters.shows(before + text, delimiters.strip(before) + text)
  decreases text.size

  if text.size > 0 { text_is_shown(delimiters, before, text[..text.size - 1]) }
}

pub proof fn inside_is_hidden(delimiters: Delimiters, before: [u8], inside: [u8]) {
  require delimiters.is_open_after(before), every byte in inside { byte != delimiters.close }
  claim delimiters.is_open_after(before + inside)
  claim delimiters.strip(before + inside) == delimiters.strip(before)
  decreases inside.size

  if inside.size > 0 {
    inside_is_hidden(delimiters, before, inside[..inside.size - 1])
  }
}
