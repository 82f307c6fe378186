// The colors that a page shows for the palette's 256 indexes.

import ./style { Rgb }

// These are softer than xterm's own, whose blue can't be read on a dark page.
const first_sixteen: [Int; 16] = [
  0x000000, 0xcd3131, 0x0dbc79, 0xc7a500, 0x2472c8, 0xbc3fbc, 0x11a8cd, 0xe5e5e5,
  0x767676, 0xf14c4c, 0x23d18b, 0xe5c510, 0x3b8eea, 0xd670d6, 0x29b8db, 0xffffff,
]

const cube_levels: [u8; 6] = [0, 95, 135, 175, 215, 255]

// After the first sixteen come xterm's 6 by 6 by 6 cube of colors, and then its 24 grays.
pub fn palette_color(index: u8) -> Rgb {
  claim if index < 16 { has_hue(result, index % 8) }
  claim every red in 0..6 {
    every green in 0..6 {
      every blue in 0..6 {
        if index == 16 + 36 * red + 6 * green + blue {
          result.red == xterm_level(red)
            and result.green == xterm_level(green)
            and result.blue == xterm_level(blue)
        }
      }
    }
  }

  claim if index >= 232 { is_gray(result) and result.red == 8 + 10 * (index - 232) }

  if index < 16 {
    color = first_sixteen[index]
    return Rgb { red: u8.wrap(color >> 16), green: u8.wrap(color >> 8), blue: u8.wrap(color) }
  }

  if index < 232 {
    place = index - 16
    return Rgb {
      red: cube_levels[place / 36],
      green: cube_levels[place / 6 % 6],
      blue: cube_levels[place % 6],
    }
  }

  gray = 8 + 10 * (index - 232)
  Rgb { red: gray, green: gray, blue: gray }
}

// Whether a color is black, red, green, yellow, blue, magenta, cyan or white, which ECMA-48 numbers
// in that order.
spec fn has_hue(color: Rgb, number: Int) -> Bool {
  Rgb { red, green, blue } = color
  match number {
    0 => is_gray(color) and red < 128
    1 => outshines(red, max(green, blue))
    2 => outshines(green, max(red, blue))
    3 => is_mix(red, green, blue)
    4 => outshines(blue, max(red, green))
    5 => is_mix(red, blue, green)
    6 => is_mix(green, blue, red)
    else => is_gray(color) and red >= 128
  }
}

// Whether one channel is stronger than another by a quarter of their range.
spec fn outshines(strong: Int, weak: Int) -> Bool { strong >= weak + 64 }

spec fn is_mix(first: Int, second: Int, weak: Int) -> Bool {
  outshines(min(first, second), weak) and not outshines(max(first, second), min(first, second))
}

spec fn is_gray(color: Rgb) -> Bool { color.red == color.green == color.blue }

spec fn xterm_level(step: Int) -> Int {
  if step == 0 { 0 } else { 55 + 40 * step }
}
