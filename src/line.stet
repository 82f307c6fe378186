// The finished lines of the log.

import ./printable { Printable, is_printable }
import ./style { Style }

// Some text in one style. It's valid UTF-8, isn't empty, and has no control characters.
pub data Span { text: Text, style: Style }

pub type Line { pub readonly spans: List<Span> = [] }
  claim every span in @spans { span.text.size > 0 and is_printable(span.text) }

// The bytes that a line counts for against the caller's limit: its text, and one for its end.
pub spec fn Line.size(self) -> Int { @spans.sum(span => span.text.size) + 1 }

pub fn Line.new() -> Line { Line {} }

// It's inline because a call for each span would slow `flatten` by about 2%.
pub inline fn Line.add(edit self, take more: Printable, style: Style) {
  claim @size() == (old self).size() + more.text.size

  if more.text.is_empty() { return }

  if @spans.size > 0 and @spans[@spans.size - 1].style == style {
    @spans[@spans.size - 1].text.add(more.text)
  } else {
    if @spans.is_empty() { @spans.reserve_exact(1) }  // Most lines never get a second.
    @spans.push(Span { text: more.text, style })
  }
}

// The lines that fit in the caller's limit. All that were left out came from one place, the cut.
pub data KeptLines { lines: List<Line>, count_before_cut: Size, omitted_count: Size }
