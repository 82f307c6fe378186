import ./printable { Printable }
import ./screen { Screen }

fn reads_back(style: Style) -> Bool {
  var line = Line()
  line.add(Printable.of("x"), style)
  line.add(Printable.of("y"), plain)
  Screen.after(write([line])).into_lines(100).lines == [line]
}

test "any style reads back" (style: Style) { expect reads_back(style) }

test "each color of the palette reads back" {
  for index in 0..256 {
    expect reads_back(Style { foreground: :palette(u8(index)) })
    expect reads_back(Style { background: :palette(u8(index)) })
  }
}
