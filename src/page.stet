// What a browser shows when it's given an excerpt. This is only for claims, and none of it is
// built.

import ./line { Line, Span }
import ./look { Look, look_of, read_css }

// A byte of the page's text, which is still escaped, and how it looks.
pub data Mark { byte: u8, look: Look }

pub spec fn marks(html: [u8], look: Look) -> [Mark] { html.map(byte => Mark { byte, look }) }

pub spec fn span_marks(span: Span) -> [Mark] {
  marks(span.text.html_escaped(), look_of(span.style))
}

pub spec fn line_marks(line: Line) -> [Mark] {
  line.spans.flat_map(span => span_marks(span)) + [Mark { byte: '\n', look: Look {} }]
}

// Which elements are open in a wary browser. It accepts a span for each line, and styled spans
// directly inside that. Any other tag or attribute, an end tag with nothing to close, or text
// outside a line leaves it `harmed` for good.
pub type Place = between_lines | in_line | in_styled(Look) | harmed

// `tag` is all that's between `<` and `>`.
pub spec fn Place.after_tag(self, tag: [u8]) -> Place {
  match self {
    :between_lines if tag == `span class="line"` => :in_line
    :in_line if tag == "/span" => :between_lines
    :in_line if look_in(tag) is some(look) => :in_styled(look)
    :in_styled(_) if tag == "/span" => :in_line
    else => :harmed
  }
}

// Reads `span style="CSS"`.
pub spec fn look_in(tag: [u8]) -> Look? {
  if tag.size < 13 or tag[..12] != `span style="` or tag[tag.size - 1] != '"' { return none }
  read_css(tag[12..tag.size - 1])
}

// `tag` is what has been read of a tag, while the browser is inside one.
pub spec data Page { shown: List<Mark>, place: Place, tag: List<u8>? }

pub spec fn Page.next(self, byte: u8) -> Page {
  if @tag is some(tag) {
    if byte != '>' { return Page { ..self, tag: tag + [byte] } }
    return Page { ..self, place: @place.after_tag(tag), tag: none }
  }

  match (@place, byte) {
    (_, '<') => Page { ..self, tag: some([]) }
    (:between_lines, '\n') | (:in_line, _) => Page {
      ..self,
      shown: @shown + [Mark { byte, look: Look {} }],
    }
    (:in_styled(look), _) => Page { ..self, shown: @shown + [Mark { byte, look }] }
    else => Page { ..self, place: :harmed }
  }
}

pub spec fn page_after(html: [u8]) -> Page {
  last = html.last() else return Page { shown: [], place: :between_lines, tag: none }
  page_after(html[..html.size - 1]).next(last)
}

// Whether the HTML shows exactly these marks, and ends at this place and not inside a tag.
pub spec fn renders(html: [u8], shown: [Mark], place: Place) -> Bool {
  page_after(html) == Page { shown, place, tag: none }
}

pub proof fn text_is_rendered(before: [u8], text: [u8], look: Look) {
  spec start = page_after(before)

  require start.tag is none, every byte in text { byte != '<' }
  require start.place == :in_styled(look) or (start.place is :in_line and look == Look {})

  claim renders(before + text, start.shown + marks(text, look), start.place)

  decreases text.size

  if text.size > 0 { text_is_rendered(before, text[..text.size - 1], look) }
}

pub proof fn tag_is_read(before: [u8], tag: [u8]) {
  spec start = page_after(before)

  require start.tag == some([]), every byte in tag { byte != '>' }

  claim page_after(before + tag) == Page { ..start, tag: some(tag) }

  decreases tag.size

  if tag.size > 0 { tag_is_read(before, tag[..tag.size - 1]) }
}
