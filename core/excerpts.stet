// What a comparison needs to know about the pieces behind the text that it's given.

must only panic explicitly

import ./layout { Layout }
import ./spans { Span }

// A part of a layout's view. The offsets that its methods take count from `start`.
pub data Excerpt { layout: read Layout, start: Size = 0 } where start <= Size.max_items()

pub fn Excerpt.is_locked(self, span: Span) -> Bool {
  proved require span.end <= Size.max_items()

  @layout.is_locked(@in_view(span))
}

// How many pieces a change to this span would disturb.
pub fn Excerpt.disturbed_count(self, span: Span) -> Size {
  proved require span.end <= Size.max_items()

  @layout.disturbed_by(@in_view(span)).size()
}

pub fn Excerpt.is_beside_block_edge(self, at: Size) -> Bool {
  proved require at <= Size.max_items()

  @layout.is_beside_block_edge(@start + at)
}

fn Excerpt.in_view(self, span: Span) -> Span {
  proved require span.end <= Size.max_items()

  Span { start: @start + span.start, end: @start + span.end }
}
