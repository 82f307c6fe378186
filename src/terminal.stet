// Writes lines as terminal text.
//
// Each span turns its own style on and then off, so no line depends on the one before it, and text
// that's later cut at a line's end is still safe to show.

import ./printable { is_printable }
import ./reader { Reader, reads_printable }
import ./line { Line, Span }
import ./style { Color, Style, plain }

pub fn write(lines: [Line]) -> Text {
  claim Reader.unstyled.after(result) is :unstyled

  var out = ""
  for line in lines {
    invariant Reader.unstyled.after(out) is :unstyled

    for span in line.spans {
      invariant Reader.unstyled.after(out) is :unstyled

      add_span(edit out, span)
    }

    out.push('\n')
  }

  out
}

fn add_span(edit out: Text, span: Span) {
  proved require is_printable(span.text) and Reader.unstyled.after(out) is :unstyled
  claim Reader.unstyled.after(out) is :unstyled

  if span.style == plain {
    proof reads_printable(:unstyled, out, span.text)
    out.add(span.text)
  } else {
    out.add("\u{1b}[0")
    for code in codes(span.style) {
      invariant Reader.unstyled.after(out) is :after_zero | :in_parameters

      out.add(";{code}")
    }

    out.add("m")
    proof reads_printable(:unstyled, out, span.text)
    out.add(span.text)
    prove Reader.unstyled.after(out) is :unstyled | :styled
    out.add("\u{1b}[0m")
  }
}

fn codes(style: Style) -> List<u8> {
  var codes = List<u8>()
  if style.is_bold { codes.push(1) }
  if style.is_dim { codes.push(2) }
  if style.is_italic { codes.push(3) }
  if style.is_underlined { codes.push(4) }
  if style.is_inverse { codes.push(7) }
  if style.is_hidden { codes.push(8) }
  if style.is_struck { codes.push(9) }
  add_color_codes(edit codes, style.foreground, :foreground)
  add_color_codes(edit codes, style.background, :background)
  codes
}

table Layer  | first_basic: u8 | first_bright: u8 | extended: u8 {
  foreground | 30              | 90               | 38
  background | 40              | 100              | 48
}

fn add_color_codes(edit codes: List<u8>, color: Color, layer: Layer) {
  match color {
    :unset => {}
    :palette(index) if index < 8 => codes.push(layer.first_basic + index)
    :palette(index) if index < 16 => codes.push(layer.first_bright + (index - 8))
    :palette(index) => codes.extend([layer.extended, 5, index])
    :rgb(rgb) => codes.extend([layer.extended, 2, rgb.red, rgb.green, rgb.blue])
  }
}
