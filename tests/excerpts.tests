// Reading some of a log's lines, as spans, terminal text or HTML.

import /flatlog { BadRange, flatten }
import ./helpers { csi, no_limit }

test "an excerpt for a terminal begins in the color that was set before it" {
  log = flatten("{csi}31mone\ntwo{csi}1;104m!{csi}m ok\n{csi}38;5;208mnever reset", no_limit)
  expect log.terminal_text(1, 2) == "{csi}0;31mtwo{csi}0m{csi}0;1;31;104m!{csi}0m ok\n"
  expect log.terminal_text(2, 3) == "{csi}0;38;5;208mnever reset{csi}0m\n"
  expect log.terminal_text(3, 3) == ""
}

test "a plain log is written with no escapes" {
  expect flatten("a\n\nb{csi}?25h\u{1b}]0;title\u{7}\n", no_limit).terminal_text(0, 3) == "a\n\nb\n"
}

test "an excerpt in HTML begins in the color that was set before it" {
  log = flatten("{csi}31mone\n\ntwo{csi}m ok\n", no_limit)
  expect log.html(1, 3) == """
    <span class="line"></span>
    <span class="line"><span style="color:#cd3131;">two</span> ok</span>

    """
}

test "markup in a log is shown as text" {
  log = flatten("<b a='1'>{csi}1m&lt;\"</span>", no_limit)
  expect log.html(0, 1) == """
    <span class="line">&lt;b a=&#39;1&#39;&gt;<span style="font-weight:bold;">&amp;lt;&quot;&lt;/span&gt;</span></span>

    """
}

test "a line that isn't in the log is refused" {
  expect flatten("a\nb\n", no_limit).spans(each(-1, 2)) fails BadRange { line_count: 2 }
}

test "a range that isn't in the log is refused" {
  log = flatten("a\nb\n", no_limit)
  (start, end) = each((-1, 1), (0, 3), (2, 1), (3, 3), (Int.min_value(), Int.max_value()))
  expect log.terminal_text(start, end) fails BadRange { line_count: 2 }
  expect log.html(start, end) fails BadRange { line_count: 2 }
}
