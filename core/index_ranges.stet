// Ranges of items in a list. For bytes in a text, use a Span.

// The indexes from start up to, but not including, end.
pub data IndexRange { start: Size, end: Size } where start <= end

pub fn IndexRange.size(self) -> Size { @end - @start }
pub fn IndexRange.is_empty(self) -> Bool { @start == @end }

// The smallest range that contains both.
pub fn IndexRange.around(self, other: IndexRange) -> IndexRange {
  IndexRange { start: min(@start, other.start), end: max(@end, other.end) }
}
