// Writes lines as HTML, for the inside of a `<pre>`. It needs no style sheet.

import codec
import ./line { Line, Span }
import ./look {
  Look, Paint, declaration_is_read, is_inert, look_of, paint_of, read_css, read_paint,
}
import ./page {
  line_marks, look_in, page_after, renders, span_marks, tag_is_read, text_is_rendered,
}
import ./palette { palette_color }
import ./style { Color, Rgb, Style, plain }

// Each line has an element of its own. Besides giving a page something to number, that keeps an
// empty first line, since a browser drops a newline that comes straight after `<pre>`.
pub fn write(lines: [Line]) -> Text {
  claim renders(result, lines.flat_map(line => line_marks(line)), :between_lines)

  var out = ""
  for line in lines { add_line(edit out, line) }

  out
}

fn add_line(edit out: Text, line: Line) {
  spec shown = page_after(old out).shown
  proved require renders(out, shown, :between_lines)
  claim renders(out, shown + line_marks(line), :between_lines)

  add_tag(edit out, `span class="line"`)
  for at, span in line.spans {
    invariant renders(out, shown + line.spans[..at].flat_map(done => span_marks(done)), :in_line)

    add_span(edit out, span)
  }

  add_tag(edit out, "/span")
  out.push('\n')
}

fn add_span(edit out: Text, span: Span) {
  spec shown = page_after(old out).shown
  proved require renders(out, shown, :in_line)
  claim renders(out, shown + span_marks(span), :in_line)

  if span.style != plain { add_tag(edit out, styled_tag(span.style)) }
  proof html_reads_back(span.text)
  proof text_is_rendered(out, span.text.html_escaped(), look_of(span.style))
  out.add_html_escaped(span.text)
  if span.style != plain { add_tag(edit out, "/span") }
}

fn add_tag(edit out: Text, inside: Str) {
  spec before = page_after(old out)
  proved require before.tag is none and every byte in inside.bytes { byte != '>' }
  claim renders(out, before.shown, before.place.after_tag(inside))

  out.push('<')
  proof tag_is_read(out, inside)
  out.add(inside)
  out.push('>')
}

fn styled_tag(style: Style) -> Text {
  claim look_in(result) == some(look_of(style))
  claim every byte in result.bytes { byte != '>' }

  `span style="` + css(style) + `"`
}

// Inverse text needs the page's own colors, which a page can give in these two variables.
const page_foreground = "var(--log-foreground,CanvasText)"
const page_background = "var(--log-background,Canvas)"

fn css(style: Style) -> Text {
  claim read_css(result) == some(look_of(style))
  claim not result.has('>')

  spec look = look_of(style)
  var foreground = css_color(style.foreground), background = css_color(style.background)
  if style.is_inverse {
    (foreground, background) = (background else page_background, foreground else page_foreground)
  }

  if style.is_hidden { foreground = "transparent" }
  prove spells(foreground, look.text) and spells(background, look.background)

  var out = ""
  if foreground is some(color) { declare(edit out, "color:", color) }
  prove read_css(out) == some(Look { text: look.text })
  if background is some(color) { declare(edit out, "background:", color) }
  prove read_css(out) == some(Look { text: look.text, background: look.background })
  if style.is_bold { declare(edit out, "font-weight:", "bold") }
  prove read_css(out)
    == some(Look { text: look.text, background: look.background, is_bold: look.is_bold })
  if style.is_dim { declare(edit out, "opacity:", ".6") }
  if style.is_italic { declare(edit out, "font-style:", "italic") }
  prove read_css(out) == some(Look { ..look, is_underlined: false, is_struck: false })
  match (style.is_underlined, style.is_struck) {
    (true, true) => declare(edit out, "text-decoration:", "underline line-through")
    (true, false) => declare(edit out, "text-decoration:", "underline")
    (false, true) => declare(edit out, "text-decoration:", "line-through")
    (false, false) => {}
  }

  out
}

fn declare(edit css: Text, property: Str, value: Str) {
  proved require read_css(css) is not none and not css.has('>')
  proved require is_inert(property) and is_inert(value)
  claim read_css(css) == read_css(old css)?.declare(property + value)
  claim not css.has('>')

  proof declaration_is_read(css, property + value)
  css.add("{property}{value};")
}

spec fn spells(value: Text?, paint: Paint) -> Bool {
  if value is some(text) {
    is_inert(text) and read_paint(text) == some(paint)
  } else {
    paint is :unset
  }
}

fn css_color(color: Color) -> Text? {
  claim spells(result, paint_of(color, :unset))
  claim (result is none) == (color is :unset)

  match color {
    :unset => none
    :palette(index) => hex_color(palette_color(index))
    :rgb(rgb) => hex_color(rgb)
  }
}

fn hex_color(rgb: Rgb) -> Text {
  claim is_inert(result) and read_paint(result) == some(:rgb(rgb))

  "#{codec.hex([rgb.red, rgb.green, rgb.blue])}"
}
