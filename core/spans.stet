// Ranges of bytes in a text.

// The bytes from start up to, but not including, end.
pub data Span { start: Size, end: Size } where start <= end

pub fn Span.size(self) -> Size { @end - @start }
pub fn Span.is_empty(self) -> Bool { @start == @end }
pub fn Span.contains(self, inner: Span) -> Bool { @start <= inner.start and inner.end <= @end }
pub fn Span.overlaps(self, other: Span) -> Bool { @start < other.end and other.start < @end }

// Whether the span is inside the text, and cuts no character in two.
pub fn Span.fits(self, text: Str) -> Bool { text.is_boundary(@start) and text.is_boundary(@end) }

pub fn Span.text_in(self, text: Str) -> Str {
  from text
  require @fits(text)

  text[@start..@end]
}

// The span without its first `head` and last `tail` bytes. It grows if they're negative.
pub fn Span.inset(self, head: Int, tail: Int) -> Span {
  require -@start <= head
    and @end - Size.max_items() <= tail <= @end
    and head <= @end - tail - @start

  Span { start: @start + head, end: @end - tail }
}

pub fn Span.through(self, last: Span) -> Span {
  require @start <= last.end

  Span { start: @start, end: last.end }
}

// The smallest span that contains both.
pub fn Span.around(self, other: Span) -> Span {
  Span { start: min(@start, other.start), end: max(@end, other.end) }
}

// The parts of the span on each side of one that's inside it.
pub fn Span.up_to(self, inner: Span) -> Span {
  require @start <= inner.start

  Span { start: @start, end: inner.start }
}

pub fn Span.past(self, inner: Span) -> Span {
  require inner.end <= @end

  Span { start: inner.end, end: @end }
}

// Whether one text has the same bytes from `start` to `end` as another has from `other_start` to
// `other_end`.
pub spec fn are_same(
  text: [u8],
  start: Int,
  end: Int,
  other: [u8],
  other_start: Int,
  other_end: Int,
) -> Bool {
  0 <= start <= end <= text.size
    and 0 <= other_start <= other_end <= other.size
    and text[start..end] == other[other_start..other_end]
}
