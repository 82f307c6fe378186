// How long a style lasts, and the resets that end it. src/style.tests has the codes that set one.

import /flatlog { flatten }
import /src/line { Span }
import /src/style { Style, plain }
import ./helpers { csi, esc, flat, no_limit }

const red = Style { foreground: :palette(1) }

test "a style lasts across lines, and belongs to what was written last" {
  log = flatten("a{csi}31mbc\nde\r{csi}mx", no_limit)
  expect log.spans(0) == [Span { text: "a", style: plain }, Span { text: "bc", style: red }]
  expect log.spans(1) == [Span { text: "x", style: plain }, Span { text: "e", style: red }]
}

test "a reset turns styling off" {
  expect flat("{csi}8mhid\n{esc}cerror\n") == "{csi}0;8mhid{csi}0m\nerror\n"
  expect flat("{csi}8ma\n{esc}cb{csi}1;31mc{csi}!pd")
    == "{csi}0;8ma{csi}0m\nb{csi}0;1;31mc{csi}0md\n"
}

test "a reset erases nothing, and leaves the cursor where it is" {
  expect flat("one\ntwo\nx{csi}A{each("{esc}c", "{csi}!p")}!") == "one\nt!o\nx\n"
}

test "controls that only look like a reset leave the style on" {
  control = each("[p", "[!q", "[!!p", "[?!p", "[1!p", "[61\"p", "[c", "(c")
  expect flat("{csi}1m{esc}{control}a") == "{csi}0;1ma{csi}0m\n"
}
