// How text looks in a browser, and what CSS makes it so. This is only for claims, and none of it is
// built.

import codec { hex_decoded }
import ./palette { palette_color }
import ./style { Color, Rgb, Style }

pub type Paint = unset | transparent | page_foreground | page_background | rgb(Rgb)

pub data Look {
  text: Paint = :unset,
  background: Paint = :unset,
  is_bold: Bool = false,
  is_faded: Bool = false,
  is_italic: Bool = false,
  is_underlined: Bool = false,
  is_struck: Bool = false,
}

// How text in this style has to look.
pub spec fn look_of(style: Style) -> Look {
  Look {
    text: if style.is_hidden {
      :transparent
    } else if style.is_inverse {
      paint_of(style.background, :page_background)
    } else {
      paint_of(style.foreground, :unset)
    },
    background: if style.is_inverse {
      paint_of(style.foreground, :page_foreground)
    } else {
      paint_of(style.background, :unset)
    },
    is_bold: style.is_bold,
    is_faded: style.is_dim,
    is_italic: style.is_italic,
    is_underlined: style.is_underlined,
    is_struck: style.is_struck,
  }
}

pub spec fn paint_of(color: Color, if_unset: Paint) -> Paint {
  match color {
    :unset => if_unset
    :palette(index) => :rgb(palette_color(index))
    :rgb(rgb) => :rgb(rgb)
  }
}

// Reads the value of a `style` attribute. It's none unless that has only the declarations below, so
// it can't load anything, move the text or end the attribute.
pub spec fn read_css(css: [u8]) -> Look? {
  progress = progress_after(css)
  if progress.declaration.is_empty() { progress.look } else { none }
}

pub spec fn Look.declare(self, declaration: [u8]) -> Look? {
  if declaration.starts_with("color:") {
    Look { ..self, text: try read_paint(declaration[6..]) }
  } else if declaration.starts_with("background:") {
    Look { ..self, background: try read_paint(declaration[11..]) }
  } else if declaration == "font-weight:bold" {
    Look { ..self, is_bold: true }
  } else if declaration == "opacity:.6" {
    Look { ..self, is_faded: true }
  } else if declaration == "font-style:italic" {
    Look { ..self, is_italic: true }
  } else if declaration == "text-decoration:underline" {
    Look { ..self, is_underlined: true, is_struck: false }
  } else if declaration == "text-decoration:line-through" {
    Look { ..self, is_underlined: false, is_struck: true }
  } else if declaration == "text-decoration:underline line-through" {
    Look { ..self, is_underlined: true, is_struck: true }
  } else {
    none
  }
}

pub spec fn read_paint(value: [u8]) -> Paint? {
  if value.size == 7 and value[0] == '#' {
    channels = try hex_decoded(value[1..])
    :rgb(Rgb { red: try channels.get(0), green: try channels.get(1), blue: try channels.get(2) })
  } else if value == "transparent" {
    :transparent
  } else if value == "var(--log-foreground,CanvasText)" {
    :page_foreground
  } else if value == "var(--log-background,Canvas)" {
    :page_background
  } else {
    none
  }
}

// The look that the finished declarations give, and the one that's being read.
pub spec data Progress { look: Look?, declaration: List<u8> }

pub spec fn progress_after(css: [u8]) -> Progress {
  last = css.last() else return Progress { look: Look {}, declaration: [] }
  before = progress_after(css[..css.size - 1])
  if last != ';' {
    return Progress { ..before, declaration: before.declaration + [last] }
  }

  Progress { look: before.look?.declare(before.declaration), declaration: [] }
}

// Whether the text ends neither its declaration nor its tag.
pub spec fn is_inert(text: [u8]) -> Bool {
  every byte in text { byte != ';' and byte != '>' }
}

pub proof fn declaration_is_read(before: [u8], text: [u8]) {
  spec start = progress_after(before)

  require is_inert(text)

  claim progress_after(before + text) == Progress { ..start, declaration: start.declaration + text }

  decreases text.size

  if text.size > 0 { declaration_is_read(before, text[..text.size - 1]) }
}
