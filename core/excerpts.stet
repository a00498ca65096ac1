// What a comparison needs to know about the pieces behind the text that it's given.

must only panic explicitly

import ./layout { Layout }
import ./spans { Span }
import ./tags { Tags }

// A part of a layout's view. The offsets that its methods take count from `start`.
pub data Excerpt { layout: read Layout, start: Size = 0 } where start <= Size.max_items()

pub fn Excerpt.is_locked(self, span: Span) -> Bool {
  proved require span.end <= Size.max_items()

  @layout.is_locked(@in_view(span))
}

// How many pieces a change to this span would disturb.
pub fn Excerpt.disturbed_count(self, span: Span) -> Size {
  proved require span.end <= Size.max_items()

  @layout.disturbed_by(@in_view(span)).size()
}

pub fn Excerpt.is_beside_block_edge(self, at: Size) -> Bool {
  proved require at <= Size.max_items()

  @layout.is_beside_block_edge(@start + at)
}

// Whether an inline tag opens or closes in a span, or at its ends.
pub fn Excerpt.has_inline_tag(self, span: Span) -> Bool {
  proved require span.end <= Size.max_items()

  @layout.mappings_within(@in_view(span))
    .any(mapping => mapping.kind is :hidden(:inline_start | :inline_end))
}

// The tags that open or close in a span or at its ends, in the order that they close.
pub fn Excerpt.paired(self, span: Span) -> List<Tags> {
  proved require span.end <= Size.max_items()

  tags.paired(@layout, @in_view(span))
    .map(pair => Tags { ..pair, text: pair.text.inset(-@start, @start) })
}

pub fn Excerpt.starts_footnote(self, at: Size) -> Bool {
  proved require at <= Size.max_items()

  tags.starts_footnote(@layout, @start + at)
}

// Where each footnote mark starts, within a span.
pub fn Excerpt.footnote_starts(self, span: Span) -> List<Size> {
  proved require span.end <= Size.max_items()

  var places = @layout.mappings_within(@in_view(span))
    .filter_map(mapping => Size.of(mapping.view.start - @start))
  places.dedup()
  places.filter(at => at < span.end and @starts_footnote(at))
}

fn Excerpt.in_view(self, span: Span) -> Span {
  proved require span.end <= Size.max_items()

  Span { start: @start + span.start, end: @start + span.end }
}
