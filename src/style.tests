fn after(parameters: Str) -> Style {
  var style = plain
  style.apply(parameters)
  style
}

const orange = Color.rgb(Rgb { red: 255, green: 128, blue: 0 })

test "each code sets its style" {
  expect after("1") == Style { is_bold: true }
  expect after("2") == Style { is_dim: true }
  expect after("3") == Style { is_italic: true }
  expect after("4") == Style { is_underlined: true }
  expect after("4:3") == Style { is_underlined: true }
  expect after("21") == Style { is_underlined: true }
  expect after("7") == Style { is_inverse: true }
  expect after("8") == Style { is_hidden: true }
  expect after("9") == Style { is_struck: true }
  expect after("01;31") == Style { is_bold: true, foreground: :palette(1) }
  expect after("31;;42") == Style { background: :palette(2) }
  expect after("38;5;208;1") == Style { foreground: :palette(208), is_bold: true }
  expect after("48:5:208;1") == Style { background: :palette(208), is_bold: true }
  expect after("38;2;255;128;0;3") == Style { foreground: orange, is_italic: true }
  expect after("48;2;255;128;") == Style { background: orange }
  expect after("38:2:255:128:0") == Style { foreground: orange }
  expect after("38:2::255:128:0") == Style { foreground: orange }
}

test "the sixteen colors are the start of the palette" {
  index = each(0..8)
  (basic, bright) = (Color.palette(u8(index)), Color.palette(u8(index + 8)))
  expect after("3{index};10{index}") == Style { foreground: basic, background: bright }
  expect after("9{index};4{index}") == Style { foreground: bright, background: basic }
}

test "each style has a code that turns off just that one" {
  on_and_off = each("1;2;22", "3;23", "4;24", "4;4:0", "7;27", "8;28", "9;29", "31;39")
  expect after("44;{on_and_off}") == Style { background: :palette(4) }
  expect after("1;44;49") == Style { is_bold: true }
}

test "0 or nothing turns everything off" (before: Style) {
  var style = before
  style.apply(each("0", "", "00", "1;0"))
  expect style == plain
}

test "every code that isn't one of the styles changes nothing" (before: Style) {
  for code in 0..300 {
    if code is 0..=4 | 7..=9 | 21..=24 | 27..=49 | 90..=97 | 100..=107 { continue }

    var style = before
    style.apply("{code}")
    expect style == before
  }
}

test "an underline of any shape changes nothing else" (before: Style) {
  var style = before
  style.apply(each("4", "4:1", "4:3", "21"))
  expect style == Style { ..before, is_underlined: true }
}

test "an unknown code or a bad color changes nothing" {
  bad = each(
    "5",
    "98",
    "108",
    "99999999999999999999",
    "38;5;256",
    "48;2;300;1;1",
    "38;7",
    "38:5",
    "38:2:1:1",
    "58;5;1",
    "58;2;1;1;1",
    "58:5:1",
  )
  expect after("32;{bad};3") == Style { foreground: :palette(2), is_italic: true }
  expect after("32;{each("38", "38;5", "38;2;1;1")}") == Style { foreground: :palette(2) }
}
