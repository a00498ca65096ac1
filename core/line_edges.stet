// Where a text's lines start and end. A line break is `\n`, and only `ends_line` knows of `\r\n`.

must only panic explicitly

import ./spans { Span }

pub fn break_count(text: [u8]) -> Size { text.count(byte => byte == '\n') }

// How many bytes come before the first line break, and after the last.
pub fn first_line_size(text: [u8]) -> Size { text.find_or_end('\n') }
pub fn last_line_size(text: [u8]) -> Size { (text.cut_last('\n').1 else text).size }

pub fn starts_line(text: Str, at: Size) -> Bool {
  proved require at <= text.size

  at == 0 or text[at - 1] == '\n'
}

// Here a line also ends before `\r\n`, so that a line which is added with that kind of break is
// still left out by itself. Everywhere else the `\r` is part of its line, as it is to the
// comparison. Making either agree with the other would change some answers.
pub fn ends_line(text: Str, at: Size) -> Bool {
  proved require at <= text.size

  at == text.size or text[at] == '\n' or text.bytes[at..].starts_with("\r\n")
}

// Whether an insertion at this offset starts and ends at the start of a line, or at the end of one.
pub fn inserts_whole_lines(text: Str, at: Size, inserted: Str) -> Bool {
  proved require at <= text.size

  (inserted.ends_with("\n") and starts_line(text, at))
    or (inserted.starts_with("\n") and text.get(at) is none | some('\n'))
}

// Widens a span to the edges of the lines that it's in.
pub fn whole_lines(text: Str, span: Span) -> Span {
  require span.fits(text)

  Span {
    start: span.start - last_line_size(text[..span.start]),
    end: span.end + first_line_size(text[span.end..]),
  }
}

// The parts of a span between its line breaks.
pub fn line_spans(text: Str, within: Span) -> List<Span> {
  require within.fits(text)
  claim result.size == breaks_in(text, within.start, within.end) + 1
  claim result[0].start == within.start and result[result.size - 1].end == within.end
  claim every line in result { line.fits(text) }
  claim every i in 1..result.size {
    result[i].start == result[i - 1].end + 1 and text[result[i - 1].end] == '\n'
  }

  var lines = List<Span>(), start = within.start
  for at in within.start..within.end {
    if text[at] == '\n' {
      lines.push(Span { start, end: at })
      start = at + 1
    }
  }

  lines.push(Span { start, end: within.end })
  lines
}

pub spec fn breaks_in(text: [u8], start: Int, end: Int) -> Int {
  claim 0 <= result <= text.size

  if 0 <= start <= end <= text.size { text[start..end].count(byte => byte == '\n') } else { 0 }
}
