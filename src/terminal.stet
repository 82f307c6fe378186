// Writes lines as terminal text.
//
// Each span turns its own style on and then off, so no line depends on the one before it, and text
// that's later cut at a line's end is still safe to show.

import ./delimiters { inside_is_hidden, style_sequences, text_is_shown }
import ./printable { is_printable }
import ./reader { Reader, ends_unstyled, reads_printable }
import ./line { Line, Span }
import ./style { Color, Style, plain }

pub fn write(lines: [Line]) -> Text {
  claim ends_unstyled(result)
  claim style_sequences.shows(result, lines.flat_map(line => line.text()))

  var out = ""
  for line in lines { add_line(edit out, line) }

  out
}

fn add_line(edit out: Text, line: Line) {
  proved require ends_unstyled(out) and not style_sequences.is_open_after(out)
  claim ends_unstyled(out)
  claim style_sequences.shows(out, style_sequences.strip(old out) + line.text())

  for span in line.spans {
    invariant ends_unstyled(out)

    add_span(edit out, span)
  }

  out.push('\n')
}

fn add_span(edit out: Text, span: Span) {
  proved require ends_unstyled(out) and not style_sequences.is_open_after(out)
  proved require is_printable(span.text)
  claim ends_unstyled(out)
  claim style_sequences.shows(out, style_sequences.strip(old out) + span.text)

  if span.style != plain { add_sequence(edit out, codes(span.style)) }
  proof reads_printable(:unstyled, out, span.text)
  proof text_is_shown(style_sequences, out, span.text)
  out.add(span.text)
  if span.style != plain { add_sequence(edit out, []) }
}

// Turns all styling off, and then sets the given codes.
fn add_sequence(edit out: Text, codes: [u8]) {
  proved require Reader.unstyled.after(out) is :unstyled | :styled
  proved require not style_sequences.is_open_after(out)
  claim Reader.unstyled.after(out) == if codes.is_empty() { :unstyled } else { :styled }
  claim style_sequences.shows(out, style_sequences.strip(old out))

  out.add("\u{1b}[0")
  for at, code in codes {
    invariant Reader.unstyled.after(out) == if at == 0 { :after_zero } else { :in_parameters }

    proof inside_is_hidden(style_sequences, out, ";{code}")
    out.add(";{code}")
  }

  out.push('m')
}

fn codes(style: Style) -> List<u8> {
  var codes = List<u8>()
  if style.is_bold { codes.push(1) }
  if style.is_dim { codes.push(2) }
  if style.is_italic { codes.push(3) }
  if style.is_underlined { codes.push(4) }
  if style.is_inverse { codes.push(7) }
  if style.is_hidden { codes.push(8) }
  if style.is_struck { codes.push(9) }
  add_color_codes(edit codes, style.foreground, :foreground)
  add_color_codes(edit codes, style.background, :background)
  codes
}

table Layer  | first_basic: u8 | first_bright: u8 | extended: u8 {
  foreground | 30              | 90               | 38
  background | 40              | 100              | 48
}

fn add_color_codes(edit codes: List<u8>, color: Color, layer: Layer) {
  match color {
    :unset => {}
    :palette(index) if index < 8 => codes.push(layer.first_basic + index)
    :palette(index) if index < 16 => codes.push(layer.first_bright + (index - 8))
    :palette(index) => codes.extend([layer.extended, 5, index])
    :rgb(rgb) => codes.extend([layer.extended, 2, rgb.red, rgb.green, rgb.blue])
  }
}
