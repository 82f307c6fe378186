// Writes lines as terminal text.
//
// Each span turns its own style on and then off, so no line depends on the one before it, and text
// that's later cut at a line's end is still safe to show.

import ./display {
  Pen, cells, digits_are_read, display_after, displays, line_cells, pen_after, text_is_displayed,
}
import ./printable { is_printable }
import ./reader { Reader, ends_unstyled, reads_printable }
import ./line { Line, Span }
import ./style { Color, Style, plain }

pub fn write(lines: [Line]) -> Text {
  claim ends_unstyled(result)
  claim displays(result, lines.flat_map(line => line_cells(line)), plain)

  var out = ""
  for at, line in lines {
    invariant displays(out, lines[..at].flat_map(done => line_cells(done)), plain)

    add_line(edit out, line)
  }

  out
}

fn add_line(edit out: Text, line: Line) {
  spec shown = display_after(old out).shown
  proved require ends_unstyled(out) and displays(out, shown, plain)
  claim ends_unstyled(out)
  claim displays(out, shown + line_cells(line), plain)

  for at, span in line.spans {
    invariant ends_unstyled(out)
    invariant displays(
      out,
      shown + line.spans[..at].flat_map(done => cells(done.text, done.style)),
      plain,
    )

    add_span(edit out, span)
  }

  out.push('\n')
}

fn add_span(edit out: Text, span: Span) {
  spec shown = display_after(old out).shown
  proved require ends_unstyled(out) and displays(out, shown, plain)
  proved require is_printable(span.text)
  claim ends_unstyled(out)
  claim displays(out, shown + cells(span.text, span.style), plain)

  if span.style != plain { add_sequence(edit out, codes(span.style)) }
  proof reads_printable(:unstyled, out, span.text)
  proof text_is_displayed(out, span.text)
  out.add(span.text)
  if span.style != plain { add_sequence(edit out, []) }
}

// Turns all styling off, and then sets the given codes.
fn add_sequence(edit out: Text, codes: [u8]) {
  proved require Reader.unstyled.after(out) is :unstyled | :styled
  proved require display_after(out).code is none and display_after(out).pen.awaiting is :code
  proved require pen_after(codes).awaiting is :code
  claim Reader.unstyled.after(out) == if codes.is_empty() { :unstyled } else { :styled }
  claim displays(out, display_after(old out).shown, pen_after(codes).style)

  out.add("\u{1b}[0")
  for at, code in codes {
    invariant Reader.unstyled.after(out) == if at == 0 { :after_zero } else { :in_parameters }
    invariant display_after(out).shown == display_after(old out).shown
    invariant display_after(out).code is some(last)
      and display_after(out).pen.next(last) == pen_after(codes[..at])

    proof digits_are_read(out + [';'], signed_decimal(code))
    proof decimal_back(code)
    out.add(";{code}")
  }

  out.push('m')
}

fn codes(style: Style) -> List<u8> {
  claim pen_after(result) == Pen { style }

  spec uncolored = Style { ..style, foreground: :unset, background: :unset }
  var codes = List<u8>()
  if style.is_bold { codes.push(1) }
  if style.is_dim { codes.push(2) }
  if style.is_italic { codes.push(3) }
  if style.is_underlined { codes.push(4) }

  // Stopping halfway spares the proof from trying all 128 mixes.
  spec halfway = Style { ..uncolored, is_inverse: false, is_hidden: false, is_struck: false }
  prove pen_after(codes) == Pen { style: halfway }
  if style.is_inverse { codes.push(7) }
  if style.is_hidden { codes.push(8) }
  if style.is_struck { codes.push(9) }
  prove pen_after(codes) == Pen { style: uncolored }
  add_color_codes(edit codes, style.foreground, :foreground)
  add_color_codes(edit codes, style.background, :background)
  codes
}

table Layer  | first_basic: u8 | first_bright: u8 | extended: u8 {
  foreground | 30              | 90               | 38
  background | 40              | 100              | 48
}

fn add_color_codes(edit codes: List<u8>, color: Color, layer: Layer) {
  spec before = pen_after(old codes)
  proved require before.awaiting is :code
  spec after = before.colored(if layer is :foreground { :front } else { :back }, color)
  claim pen_after(codes) == if color is :unset { before } else { after }

  match color {
    :unset => {}
    :palette(index) if index < 8 => codes.push(layer.first_basic + index)
    :palette(index) if index < 16 => codes.push(layer.first_bright + (index - 8))
    :palette(index) => codes.extend([layer.extended, 5, index])
    :rgb(rgb) => codes.extend([layer.extended, 2, rgb.red, rgb.green, rgb.blue])
  }
}
