// What a terminal shows when it's sent an excerpt. This is only for claims, and none of it is
// built.
//
// It follows ECMA-48 and xterm, and shares nothing with the code that reads or writes styles. It
// takes every escape to start a style sequence, which is what reader.stet's claims ensure.

import ./line { Line, Span }
import ./style { Color, Rgb, Style, plain }

// A byte of text, and the style that it's drawn in.
pub data Cell { byte: u8, style: Style }

pub spec fn cells(text: [u8], style: Style) -> [Cell] { text.map(byte => Cell { byte, style }) }

pub spec fn line_cells(line: Line) -> [Cell] {
  line.spans.flat_map(span => cells(span.text, span.style)) + [Cell { byte: '\n', style: plain }]
}

// How far a terminal has got through a sequence's codes, of which a color can take several.
pub type Awaiting =
  | code
  | color_kind(Side)
  | index(Side)
  | red(Side)
  | green(Side, u8)
  | blue(Side, u8, u8)
  // It met a code that no excerpt should have, and never recovers.
  | nothing

pub type Side = front | back

pub data Pen { style: Style, awaiting: Awaiting = :code }

pub spec fn Pen.next(self, code: Int) -> Pen {
  confused = Pen { ..self, awaiting: :nothing }
  if not 0 <= code <= 255 { return confused }

  match (@awaiting, code) {
    (:code, 0) => Pen { style: plain }
    (:code, 1) => Pen { style: Style { ..@style, is_bold: true } }
    (:code, 2) => Pen { style: Style { ..@style, is_dim: true } }
    (:code, 3) => Pen { style: Style { ..@style, is_italic: true } }
    (:code, 4) => Pen { style: Style { ..@style, is_underlined: true } }
    (:code, 7) => Pen { style: Style { ..@style, is_inverse: true } }
    (:code, 8) => Pen { style: Style { ..@style, is_hidden: true } }
    (:code, 9) => Pen { style: Style { ..@style, is_struck: true } }
    (:code, 30..=37) => @colored(:front, :palette(u8(code - 30)))
    (:code, 40..=47) => @colored(:back, :palette(u8(code - 40)))
    (:code, 90..=97) => @colored(:front, :palette(u8(code - 82)))
    (:code, 100..=107) => @colored(:back, :palette(u8(code - 92)))
    (:code, 38) => Pen { ..self, awaiting: :color_kind(:front) }
    (:code, 48) => Pen { ..self, awaiting: :color_kind(:back) }
    (:color_kind(side), 5) => Pen { ..self, awaiting: :index(side) }
    (:color_kind(side), 2) => Pen { ..self, awaiting: :red(side) }
    (:index(side), _) => @colored(side, :palette(u8(code)))
    (:red(side), _) => Pen { ..self, awaiting: :green(side, u8(code)) }
    (:green(side, red), _) => Pen { ..self, awaiting: :blue(side, red, u8(code)) }
    (:blue(side, red, green), _) => @colored(side, :rgb(Rgb { red, green, blue: u8(code) }))
    else => confused
  }
}

pub spec fn Pen.colored(self, side: Side, color: Color) -> Pen {
  match side {
    :front => Pen { style: Style { ..@style, foreground: color } }
    :back => Pen { style: Style { ..@style, background: color } }
  }
}

// The pen after a 0, and then these codes.
pub spec fn pen_after(codes: [u8]) -> Pen {
  last = codes.last() else return Pen { style: plain }
  pen_after(codes[..codes.size - 1]).next(last)
}

// `code` is the number that's being read, while the terminal is inside a sequence.
pub spec data Display { shown: List<Cell>, pen: Pen, code: Int? }

pub spec fn Display.next(self, byte: u8) -> Display {
  match (@code, byte) {
    (none, 0x1b) => Display { ..self, code: 0 }
    (none, _) => Display { ..self, shown: @shown + [Cell { byte, style: @pen.style }] }
    (some(code), '0'..='9') => Display { ..self, code: code * 10 + (byte - '0') }
    (some(code), ';') => Display { ..self, pen: @pen.next(code), code: 0 }
    (some(code), 'm') => {
      pen = @pen.next(code)
      Display { ..self, pen: if pen.awaiting is :code { pen } else { pen.next(-1) }, code: none }
    }
    else => self
  }
}

pub spec fn display_after(bytes: [u8]) -> Display {
  last = bytes.last() else return Display { shown: [], pen: Pen { style: plain }, code: none }
  display_after(bytes[..bytes.size - 1]).next(last)
}

// Whether the bytes show exactly these cells, and leave the terminal ready to draw in this style.
pub spec fn displays(bytes: [u8], shown: [Cell], style: Style) -> Bool {
  display_after(bytes) == Display { shown, pen: Pen { style }, code: none }
}

pub proof fn text_is_displayed(before: [u8], text: [u8]) {
  spec start = display_after(before)

  require start.code is none, every byte in text { byte != 0x1b }

  claim display_after(before + text)
    == Display { ..start, shown: start.shown + cells(text, start.pen.style) }

  decreases text.size

  if text.size > 0 { text_is_displayed(before, text[..text.size - 1]) }
}

pub proof fn digits_are_read(before: [u8], digits: [u8]) {
  spec start = display_after(before)

  require start.code == some(0), every byte in digits { byte is '0'..='9' }

  claim display_after(before + digits) == Display { ..start, code: value_of_digits(digits, 10) }

  decreases digits.size

  if digits.size > 0 { digits_are_read(before, digits[..digits.size - 1]) }
}
