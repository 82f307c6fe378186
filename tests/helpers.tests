import /flatlog { Log, flatten, flatten_ends }

pub const esc = "\u{1b}"
pub const csi = "\u{1b}["
pub const no_limit = u64.max_value()

pub fn text_of(log: Log) -> Text { log.terminal_text(0, log.line_count()) }

// Flattens a log both ways, and returns it as it's written for a terminal.
pub fn flat(captured: [u8]) -> Text {
  log = flatten(captured, 1 << 20)
  text = text_of(log)
  expect log.omitted_line_count() == 0 and text_of(flatten_ends(captured, 1 << 20, 0)) == text
  text
}
