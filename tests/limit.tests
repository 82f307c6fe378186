// The limit of `flatten`. tests/ends.tests has that of `flatten_ends`.

import /flatlog { flatten }
import ./helpers { csi, text_of }

test "the first lines that fit are kept, and the rest are counted" {
  (max_bytes, kept, omitted) = each(
    (0, "", 3),
    (2, "", 3),
    (3, "ab\n", 2),
    (7, "ab\n", 2),
    (8, "ab\ncdé\n", 1),
    (9, "ab\ncdé\n\n", 0),
  )
  log = flatten("ab\ncdé\n\n", u64(max_bytes))
  expect text_of(log) == kept and log.omitted_line_count() == omitted
}

test "a limit that's large enough leaves nothing out, however large it is" {
  log = flatten("ab\ncdé\n", u64(1) << each(3..64))
  expect text_of(log) == "ab\ncdé\n" and log.omitted_line_count() == 0
}

test "what was redrawn or erased doesn't count against the limit" {
  expect text_of(flatten("{"a long progress bar\r".repeat(1000)}{csi}Kok", 3)) == "ok\n"
}

test "the gaps that cursor moves leave count against the limit" {
  log = flatten("\n".repeat(1000) + "\t".repeat(1000) + "{csi}Ax".repeat(1000), 20_000)
  expect text_of(log) == "{" ".repeat(8999)}x\n{" ".repeat(8998)}x\n"
  expect log.line_count() == 2 and log.omitted_line_count() == 998
}
