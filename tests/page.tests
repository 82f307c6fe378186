// Reads HTML excerpts as a browser would, and compares each span with what its style should look
// like. This calls none of the code that writes HTML, and has its own list of colors.

import /flatlog { Log, flatten }
import /src/style { Color, Style }

// Some text, and the CSS properties that are set on it.
data Run { text: Text, properties: Map<Text, Text> }

type NotAnExcerpt { rest: Text }

fn read_line(html: Str) -> List<Run> {
  inside = html.strip_prefix(`<span class="line">`)?.strip_suffix("</span>")
  var rest: Str = inside else fail NotAnExcerpt { rest: html }
  var runs = List<Run>()
  while not rest.is_empty() {
    if rest.strip_prefix(`<span style="`) is some(element) {
      (css, some(content)) = element.cut_text(`">`) else fail NotAnExcerpt { rest }
      (text, some(after)) = content.cut_text("</span>") else fail NotAnExcerpt { rest }
      runs.push(Run { text: read_text(text), properties: read_css(css) })
      rest = after
    } else {
      end = max(rest.find_or_end('<'), 1)
      runs.push(Run { text: read_text(rest[..end]), properties: Map() })
      rest = rest[end..]
    }
  }

  runs
}

fn read_text(html: Str) -> Text {
  if html.has('<') { fail NotAnExcerpt { rest: html } }

  var text: Text = html
  for (entity, char) in [("&lt;", "<"), ("&gt;", ">"), ("&quot;", `"`), ("&#39;", "'")] {
    text = text.replace(entity, char)
  }

  text.replace("&amp;", "&")
}

// If a property is set twice, the last one wins.
fn read_css(css: Str) -> Map<Text, Text> {
  var properties = Map<Text, Text>()
  for declaration in css.trim_suffix(";").split(';') {
    (name, some(value)) = declaration.cut(':') else fail NotAnExcerpt { rest: css }
    properties[name] = value
  }

  properties
}

table Named      | hex: Str {
  black          | "000000"
  red            | "cd3131"
  green          | "0dbc79"
  yellow         | "c7a500"
  blue           | "2472c8"
  magenta        | "bc3fbc"
  cyan           | "11a8cd"
  white          | "e5e5e5"
  bright_black   | "767676"
  bright_red     | "f14c4c"
  bright_green   | "23d18b"
  bright_yellow  | "e5c510"
  bright_blue    | "3b8eea"
  bright_magenta | "d670d6"
  bright_cyan    | "29b8db"
  bright_white   | "ffffff"
}

fn list_palette() -> List<Text> {
  var colors = Named.all.map(color => "#{color.hex}")
  levels = ["00", "5f", "87", "af", "d7", "ff"]
  for red in levels {
    for green in levels {
      for blue in levels { colors.push("#{red}{green}{blue}") }
    }
  }

  for gray in 0x08..=0xee by 10 { colors.push("#{gray.hex(2).repeat(3)}") }
  colors
}

const palette: List<Text> = list_palette()

fn expected_color(color: Color) -> Text? {
  match color {
    :unset => none
    :palette(index) => palette[index]
    :rgb(rgb) => "#{(Int(rgb.red) * 65536 + Int(rgb.green) * 256 + rgb.blue).hex(6)}"
  }
}

fn expected_properties(style: Style) -> Map<Text, Text> {
  var properties = Map<Text, Text>(), decorations = List<Text>()
  if style.is_inverse {
    properties["color"] = "var(--log-background,Canvas)"
    properties["background"] = "var(--log-foreground,CanvasText)"
  }

  if expected_color(style.foreground) is some(color) {
    properties[if style.is_inverse { "background" } else { "color" }] = color
  }

  if expected_color(style.background) is some(color) {
    properties[if style.is_inverse { "color" } else { "background" }] = color
  }

  if style.is_hidden { properties["color"] = "transparent" }
  if style.is_bold { properties["font-weight"] = "bold" }
  if style.is_dim { properties["opacity"] = ".6" }
  if style.is_italic { properties["font-style"] = "italic" }
  if style.is_underlined { decorations.push("underline") }
  if style.is_struck { decorations.push("line-through") }
  if decorations.size > 0 { properties["text-decoration"] = decorations.join(" ") }
  properties
}

fn expect_excerpt_shows_spans(log: Log, start: Int, end: Int) {
  html = log.html(start, end)
  expect html.lines().size == end - start
  for at, line in html.lines() {
    expect read_line(line) == log.spans(start + at)
      .map(span => Run { text: span.text, properties: expected_properties(span.style) })
  }
}

// Gives each set of codes a line, and checks them all.
fn expect_styles_shown(code_sets: [Text]) {
  log = flatten(code_sets.map(codes => "\u{1b}[0;{codes}mx\n").join(""), u64.max_value())
  expect_excerpt_shows_spans(log, 0, code_sets.size)
}

test "each color of the palette is shown" {
  layer = each(38, 48)
  expect_styles_shown(List.filled_by(256, index => "{layer};5;{index}"))
}

test "every mix of styles is shown, with each kind of color" {
  foreground = each("39", "34", "38;5;208", "38;2;1;171;255")
  background = each("49", "105", "48;5;240", "48;2;254;16;9")
  var code_sets: List<Text> = ["{foreground};{background}"]
  for code in [1, 2, 3, 4, 7, 8, 9] { code_sets.append(code_sets.map(codes => "{codes};{code}")) }
  expect_styles_shown(code_sets)
}

type Piece = code(u8) | indexed(Bool, u8) | rgb(Bool, [u8; 3]) | text(Text) | markup | newline

fn Piece.bytes(self) -> Text {
  match self {
    :code(code) => "\u{1b}[{code}m"
    :indexed(is_behind, index) => "\u{1b}[{if is_behind { 48 } else { 38 }};5;{index}m"
    :rgb(is_behind, [red, green, blue]) =>
      "\u{1b}[{if is_behind { 48 } else { 38 }};2;{red};{green};{blue}m"
    :text(text) => text
    :markup => `"></span><a href='&lt;'>`
    :newline => "\n"
  }
}

test "any excerpt in HTML shows its lines' text and styles" (pieces: List<Piece>) {
  log = flatten(pieces.map(piece => piece.bytes()).join(""), u64.max_value())

  // Every range is read if there are up to 12 lines. With more, that would take too long, so the
  // ranges' ends are spread evenly from the first line to the last.
  var bounds = List.filled_by(13, at => log.line_count() * at / 12)
  bounds.dedup()
  for at, end in bounds {
    for start in bounds[..at + 1] { expect_excerpt_shows_spans(log, start, end) }
  }
}
