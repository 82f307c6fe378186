// Writes lines as terminal text.
//
// Each span turns its own style on and then off, so no line depends on the one before it, and text
// that's later cut at a line's end is still safe to show.

import ./line { Line, Span }
import ./style { Color, Style, plain }

pub fn write(lines: [Line]) -> Text {
  var out = ""
  for line in lines {
    for span in line.spans { add_span(edit out, span) }
    out.push('\n')
  }

  out
}

fn add_span(edit out: Text, span: Span) {
  if span.style == plain {
    out.add(span.text)
  } else {
    out.add("\u{1b}[0")
    for code in codes(span.style) { out.add(";{code}") }
    out.add("m{span.text}\u{1b}[0m")
  }
}

fn codes(style: Style) -> List<u8> {
  var codes = List<u8>()
  if style.is_bold { codes.push(1) }
  if style.is_dim { codes.push(2) }
  if style.is_italic { codes.push(3) }
  if style.is_underlined { codes.push(4) }
  if style.is_inverse { codes.push(7) }
  if style.is_hidden { codes.push(8) }
  if style.is_struck { codes.push(9) }
  add_color_codes(edit codes, style.foreground, :foreground)
  add_color_codes(edit codes, style.background, :background)
  codes
}

table Layer  | first_basic: u8 | first_bright: u8 | extended: u8 {
  foreground | 30              | 90               | 38
  background | 40              | 100              | 48
}

fn add_color_codes(edit codes: List<u8>, color: Color, layer: Layer) {
  match color {
    :unset => {}
    :palette(index) if index < 8 => codes.push(layer.first_basic + index)
    :palette(index) if index < 16 => codes.push(layer.first_bright + (index - 8))
    :palette(index) => codes.extend([layer.extended, 5, index])
    :rgb(rgb) => codes.extend([layer.extended, 2, rgb.red, rgb.green, rgb.blue])
  }
}
