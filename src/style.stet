// How text looks, and how the parameters of `ESC[…m` change that.

import ./commands { number }

pub data Rgb { red: u8, green: u8, blue: u8 }

pub type Color =
  // The terminal's or the page's own color.
  | unset
  // One of xterm's 256 colors, where 0 to 7 are the basic ones and 8 to 15 their bright forms.
  | palette(u8)
  | rgb(Rgb)

pub data Style {
  foreground: Color = :unset,
  background: Color = :unset,
  is_bold: Bool = false,
  is_dim: Bool = false,
  is_italic: Bool = false,
  is_underlined: Bool = false,
  // The two colors are to be swapped when the text is drawn.
  is_inverse: Bool = false,
  is_hidden: Bool = false,
  is_struck: Bool = false,
}

pub const plain = Style {}

// Applies parameters such as "1;38;5;208", and skips those that it doesn't know.
pub fn Style.apply(edit self, parameters: [u8]) {
  var rest = parameters.split(';')
  while rest.next() is some(parameter) {
    (head, details) = parameter.cut(':')
    code = number(head) else continue
    match code {
      // 58 is the underline's color. It isn't kept, but its numbers mustn't be read as codes.
      38 | 48 | 58 => {
        chosen = if details is some(fields) {
          color_with_colons(fields)
        } else {
          next_color(edit rest)
        }

        color = chosen else continue
        if code == 38 { @foreground = color }
        if code == 48 { @background = color }
      }
      // The details give the underline's shape, and shape 0 is no underline.
      4 => @is_underlined = not (details is some(shape) and number(shape) == 0)
      else => @apply_code(code)
    }
  }
}

fn Style.apply_code(edit self, code: Int) {
  match code {
    0 => self = plain
    1 => @is_bold = true
    2 => @is_dim = true
    3 => @is_italic = true
    7 => @is_inverse = true
    8 => @is_hidden = true
    9 => @is_struck = true
    21 => @is_underlined = true
    22 => (@is_bold, @is_dim) = (false, false)
    23 => @is_italic = false
    24 => @is_underlined = false
    27 => @is_inverse = false
    28 => @is_hidden = false
    29 => @is_struck = false
    30..=37 => @foreground = :palette(u8(code - 30))
    39 => @foreground = :unset
    40..=47 => @background = :palette(u8(code - 40))
    49 => @background = :unset
    90..=97 => @foreground = :palette(u8(code - 90 + 8))
    100..=107 => @background = :palette(u8(code - 100 + 8))
    else => {}
  }
}

// Reads "5;INDEX" or "2;RED;GREEN;BLUE". It uses up all of a color's fields even if one is bad.
fn next_color(edit fields: ByteParts) -> Color? {
  match try next_byte(edit fields) {
    5 => :palette(try next_byte(edit fields))
    2 => {
      red = next_byte(edit fields)
      green = next_byte(edit fields)
      blue = next_byte(edit fields)
      :rgb(Rgb { red: try red, green: try green, blue: try blue })
    }
    else => none
  }
}

fn next_byte(edit fields: ByteParts) -> u8? { to_byte(try fields.next()) }

// Reads "5:INDEX" or "2:RED:GREEN:BLUE". The standard also has a color space before RED.
fn color_with_colons(details: [u8]) -> Color? {
  match details.split(':').map(field => to_byte(field)) {
    [some(5), some(index), ..] => :palette(index)
    [some(2), some(red), some(green), some(blue)]
      | [some(2), _, some(red), some(green), some(blue), ..] => :rgb(Rgb { red, green, blue })
    else => none
  }
}

fn to_byte(field: [u8]) -> u8? { u8.of(try number(field)) }
