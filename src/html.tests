fn palette_css(index: u8) -> Text { hex_color(palette_color(index)) }

test palette_css {
  0   => "#000000"
  9   => "#f14c4c"
  15  => "#ffffff"
  16  => "#000000"
  67  => "#5f87af"
  208 => "#ff8700"
  231 => "#ffffff"
  232 => "#080808"
  255 => "#eeeeee"
}

test "each style has its CSS" {
  expect css(Style { foreground: :rgb(Rgb { red: 1, green: 2, blue: 255 }) }) == "color:#0102ff;"
  expect css(Style { background: :palette(1) }) == "background:#cd3131;"
  expect css(Style { is_bold: true }) == "font-weight:bold;"
  expect css(Style { is_dim: true }) == "opacity:.6;"
  expect css(Style { is_italic: true }) == "font-style:italic;"
  expect css(Style { is_underlined: true }) == "text-decoration:underline;"
  expect css(Style { is_struck: true }) == "text-decoration:line-through;"
  expect css(Style { is_underlined: true, is_struck: true })
    == "text-decoration:underline line-through;"
}

test "inverse text swaps its colors, or the page's" {
  inverse = Style { is_inverse: true }
  expect css(inverse)
    == "color:var(--log-background,Canvas);background:var(--log-foreground,CanvasText);"
  expect css(Style { ..inverse, foreground: :palette(1), background: :palette(0) })
    == "color:#000000;background:#cd3131;"
}

test "hidden text keeps its background" {
  hidden = Style { is_hidden: true, is_inverse: true, foreground: :palette(1) }
  expect css(hidden) == "color:transparent;background:#cd3131;"
}
