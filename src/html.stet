// Writes lines as HTML, for the inside of a `<pre>`. It needs no style sheet.

import codec
import ./delimiters { html_tags, inside_is_hidden, text_is_shown }
import ./line { Line, Span }
import ./palette { palette_color }
import ./style { Color, Rgb, Style, plain }

// Each line has an element of its own. Besides giving a page something to number, that keeps an
// empty first line, since a browser drops a newline that comes straight after `<pre>`.
pub fn write(lines: [Line]) -> Text {
  claim html_tags.shows(result, lines.flat_map(line => line.escaped_text()))

  var out = ""
  for line in lines { add_line(edit out, line) }

  out
}

fn add_line(edit out: Text, line: Line) {
  proved require not html_tags.is_open_after(out)
  claim html_tags.shows(out, html_tags.strip(old out) + line.escaped_text())

  spec shown = html_tags.strip(out)
  add_tag(edit out, `span class="line"`)
  for at, span in line.spans {
    invariant html_tags.shows(
      out,
      shown + line.spans[..at].flat_map(done => done.text.html_escaped()),
    )

    add_span(edit out, span)
  }

  add_tag(edit out, "/span")
  out.push('\n')
}

fn add_span(edit out: Text, span: Span) {
  proved require not html_tags.is_open_after(out)
  claim html_tags.shows(out, html_tags.strip(old out) + span.text.html_escaped())

  if span.style != plain { add_tag(edit out, styled_tag(span.style)) }
  proof html_reads_back(span.text)
  proof text_is_shown(html_tags, out, span.text.html_escaped())
  out.add_html_escaped(span.text)
  if span.style != plain { add_tag(edit out, "/span") }
}

fn add_tag(edit out: Text, inside: Str) {
  proved require not html_tags.is_open_after(out) and every byte in inside.bytes { byte != '>' }
  claim html_tags.shows(out, html_tags.strip(old out))

  out.push('<')
  proof inside_is_hidden(html_tags, out, inside)
  out.add(inside)
  out.push('>')
}

fn styled_tag(style: Style) -> Text {
  claim every byte in result.bytes { byte != '>' }

  var tag = `span style="`
  tag.add_html_escaped(css(style))
  tag.push('"')
  tag
}

// Inverse text needs the page's own colors, which a page can give in these two variables.
const page_foreground = "var(--log-foreground,CanvasText)"
const page_background = "var(--log-background,Canvas)"

fn css(style: Style) -> Text {
  var foreground = css_color(style.foreground), background = css_color(style.background)
  if style.is_inverse {
    (foreground, background) = (background else page_background, foreground else page_foreground)
  }

  if style.is_hidden { foreground = "transparent" }

  var out = ""
  if foreground is some(color) { out.add("color:{color};") }
  if background is some(color) { out.add("background:{color};") }
  if style.is_bold { out.add("font-weight:bold;") }
  if style.is_dim { out.add("opacity:.6;") }
  if style.is_italic { out.add("font-style:italic;") }
  match (style.is_underlined, style.is_struck) {
    (true, true) => out.add("text-decoration:underline line-through;")
    (true, false) => out.add("text-decoration:underline;")
    (false, true) => out.add("text-decoration:line-through;")
    (false, false) => {}
  }

  out
}

fn css_color(color: Color) -> Text? {
  match color {
    :unset => none
    :palette(index) => hex_color(palette_color(index))
    :rgb(rgb) => hex_color(rgb)
  }
}

fn hex_color(rgb: Rgb) -> Text { "#{codec.hex([rgb.red, rgb.green, rgb.blue])}" }
