// Writes lines as HTML, for the inside of a `<pre>`. It needs no style sheet.

import codec
import ./delimiters { html_tags, inside_is_hidden, text_is_shown }
import ./line { Line, Span }
import ./look {
  Look, Paint, declaration_is_read, is_inert, look_of, paint_of, read_css, read_paint,
}
import ./palette { palette_color }
import ./style { Color, Rgb, Style, plain }

// Each line has an element of its own. Besides giving a page something to number, that keeps an
// empty first line, since a browser drops a newline that comes straight after `<pre>`.
pub fn write(lines: [Line]) -> Text {
  claim html_tags.shows(result, lines.flat_map(line => line.escaped_text()))

  var out = ""
  for line in lines { add_line(edit out, line) }

  out
}

fn add_line(edit out: Text, line: Line) {
  proved require not html_tags.is_open_after(out)
  claim html_tags.shows(out, html_tags.strip(old out) + line.escaped_text())

  spec shown = html_tags.strip(out)
  add_tag(edit out, `span class="line"`)
  for at, span in line.spans {
    invariant html_tags.shows(
      out,
      shown + line.spans[..at].flat_map(done => done.text.html_escaped()),
    )

    add_span(edit out, span)
  }

  add_tag(edit out, "/span")
  out.push('\n')
}

fn add_span(edit out: Text, span: Span) {
  proved require not html_tags.is_open_after(out)
  claim html_tags.shows(out, html_tags.strip(old out) + span.text.html_escaped())

  if span.style != plain { add_tag(edit out, styled_tag(span.style)) }
  proof html_reads_back(span.text)
  proof text_is_shown(html_tags, out, span.text.html_escaped())
  out.add_html_escaped(span.text)
  if span.style != plain { add_tag(edit out, "/span") }
}

fn add_tag(edit out: Text, inside: Str) {
  proved require not html_tags.is_open_after(out) and every byte in inside.bytes { byte != '>' }
  claim html_tags.shows(out, html_tags.strip(old out))

  out.push('<')
  proof inside_is_hidden(html_tags, out, inside)
  out.add(inside)
  out.push('>')
}

fn styled_tag(style: Style) -> Text {
  claim every byte in result.bytes { byte != '>' }

  var tag = `span style="`
  tag.add(css(style))
  tag.push('"')
  tag
}

// Inverse text needs the page's own colors, which a page can give in these two variables.
const page_foreground = "var(--log-foreground,CanvasText)"
const page_background = "var(--log-background,Canvas)"

fn css(style: Style) -> Text {
  claim read_css(result) == some(look_of(style))
  claim not result.has('>')

  spec look = look_of(style)
  var foreground = css_color(style.foreground), background = css_color(style.background)
  if style.is_inverse {
    (foreground, background) = (background else page_background, foreground else page_foreground)
  }

  if style.is_hidden { foreground = "transparent" }
  prove spells(foreground, look.text) and spells(background, look.background)

  var out = ""
  if foreground is some(color) { declare(edit out, "color:", color) }
  prove read_css(out) == some(Look { text: look.text })
  if background is some(color) { declare(edit out, "background:", color) }
  prove read_css(out) == some(Look { text: look.text, background: look.background })
  if style.is_bold { declare(edit out, "font-weight:", "bold") }
  prove read_css(out)
    == some(Look { text: look.text, background: look.background, is_bold: look.is_bold })
  if style.is_dim { declare(edit out, "opacity:", ".6") }
  if style.is_italic { declare(edit out, "font-style:", "italic") }
  prove read_css(out) == some(Look { ..look, is_underlined: false, is_struck: false })
  match (style.is_underlined, style.is_struck) {
    (true, true) => declare(edit out, "text-decoration:", "underline line-through")
    (true, false) => declare(edit out, "text-decoration:", "underline")
    (false, true) => declare(edit out, "text-decoration:", "line-through")
    (false, false) => {}
  }

  out
}

fn declare(edit css: Text, property: Str, value: Str) {
  proved require read_css(css) is not none and not css.has('>')
  proved require is_inert(property) and is_inert(value)
  claim read_css(css) == read_css(old css)?.declare(property + value)
  claim not css.has('>')

  proof declaration_is_read(css, property + value)
  css.add("{property}{value};")
}

spec fn spells(value: Text?, paint: Paint) -> Bool {
  if value is some(text) {
    is_inert(text) and read_paint(text) == some(paint)
  } else {
    paint is :unset
  }
}

fn css_color(color: Color) -> Text? {
  claim spells(result, paint_of(color, :unset))
  claim (result is none) == (color is :unset)

  match color {
    :unset => none
    :palette(index) => hex_color(palette_color(index))
    :rgb(rgb) => hex_color(rgb)
  }
}

fn hex_color(rgb: Rgb) -> Text {
  claim is_inert(result) and read_paint(result) == some(:rgb(rgb))

  proof codec.hex_digits_match_bytes([rgb.red, rgb.green, rgb.blue])
  "#{codec.hex([rgb.red, rgb.green, rgb.blue])}"
}
