// The pairs of words on one side of an edit that could be swaps.

must only panic explicitly

import ./line_edges
import ./spans { Span }
import ./tokens

// Two words with one space between them. `lead` and `trail` are the text on each side, through the
// next word or else to the line's edge.
pub data WordPair {
  span: Span,
  space_at: Int,
  lead: Str,
  trail: Str,
  // Whether some changed text starts or ends in all of that.
  is_at_change: Bool,
}

// A part of a view, which starts at `offset` there.
pub type Side {
  text: Text,
  offset: Int,
  // The spans of the view that changed. None is empty.
  changed: List<Span>,
  // The words of each line that has one of those, as spans of `text`.
  pub readonly words: List<Span>,
}
  claim @offset.abs() <= Size.max_items() and tokens.are_in_order(@words, @text, 0, @text.size)

pub fn Side.new(take text: Text, offset: Int, spans: [Span]) -> Side {
  proved require offset.abs() <= Size.max_items()

  changed = spans.filter(span => not span.is_empty())
  all = line_edges.line_spans(text, Span { start: 0, end: text.size })
  var words = List<Span>()
  for index, line in all {
    invariant tokens.are_in_order(words, text, 0, if index == 0 { 0 } else { all[index - 1].end })

    if first_reaching(changed, offset + line.start) is some(span)
        and span.start <= offset + line.end {
      words.append(tokens.full_words(text, line))
    }
  }

  Side { text, offset, changed, words }
}

// The pair that ends with the word at this index, if there is one. Its span is of the view.
pub fn Side.pair(self, index: Int) -> WordPair? {
  if not (0 < index < @words.size) { return none }

  (first, second) = (@words[index - 1], @words[index])
  if @offset + first.start < 0 or @text[first.end..second.start] != " " { return none }

  earlier = @text[(@words.get(index - 2)?.start else 0)..first.start]
  later = @text[second.end..(@words.get(index + 1)?.end else @text.size)]
  (lead, trail) = (earlier.cut_last('\n').1 else earlier, later.cut('\n').0)

  span = Span { start: @offset + first.start, end: @offset + second.end }
  (start, end) = (span.start - lead.size, span.end + trail.size)
  is_at_change =
    first_reaching(@changed, start) is some(cut) and (start <= cut.start <= end or cut.end <= end)
  WordPair { span, space_at: @offset + first.end, lead, trail, is_at_change }
}

// How many of the words start before an offset of the view.
pub fn Side.words_before(self, at: i128) -> Size {
  @words.partition_point(word => @offset + word.start < at)
}

fn first_reaching(spans: [Span], at: Int) -> Span? {
  spans.get(spans.partition_point(span => span.end < at))
}
