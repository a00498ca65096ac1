// Pairs up the inline tags at some words, by how they nest.

must only panic explicitly

import ./layout { Layout }
import ./spans { Span }
import ./tokens

// A tag and its partner. `text` is the part of the words that's between them, and `open` and
// `close` are their spans of the original, or none for one that's further off.
pub data Tags { text: Span, open: Span?, close: Span? }

// The tags that open or close in a span of the view or at its ends, in the order that they close.
pub fn paired(layout: Layout, within: Span) -> List<Tags> {
  claim every pair in result { pair.fit(layout.original) and within.contains(pair.text) }

  mappings = layout.mappings_within(within)
  var found = List<Tags>(), unclosed = List<Tags>()
  for index, mapping in mappings {
    invariant every pair in found { pair.fit(layout.original) and within.contains(pair.text) }
    invariant every pair in unclosed {
      pair.fit(layout.original)
        and within.contains(pair.text)
        and index > 0
        and pair.text.start <= mappings[index - 1].view.end
    }

    if mapping.kind is :hidden(:inline_start) {
      unclosed.push(Tags { text: mapping.view.through(within), open: mapping.source, close: none })
    } else if mapping.kind is :hidden(:inline_end) {
      opened = unclosed.pop() else Tags { text: within, open: none, close: none }
      found.push(Tags { ..opened, text: opened.text.through(mapping.view), close: mapping.source })
    }
  }

  found + unclosed.reversed()
}

// Whether they open right before the word, and close right after it.
pub fn Tags.belong_to(self, word: Span) -> Bool {
  @text == word and @open is not none and @close is not none
}

// Whether they open before the span's start, and close after its end.
pub fn Tags.surround(self, span: Span) -> Bool {
  @text.contains(span)
    and (@open is none or @text.start < span.start)
    and (@close is none or span.end < @text.end)
}

// Whether a footnote mark starts at this offset of the view. That's digits in tags of their own,
// straight after a word or a number.
pub fn starts_footnote(layout: Layout, at: Size) -> Bool {
  if at > layout.view.size or layout.mappings_within(Span { start: at, end: at }).is_empty() {
    return false
  }

  later = layout.mappings_within(Span { start: at, end: layout.view.size })
  tag = later.first_where(mapping => mapping.kind is :hidden(_) and mapping.view.start > at)
    else return false
  digits = Span { start: at, end: tag.view.start }
  digits.fits(layout.view)
    and tokens.is_number(digits.text_in(layout.view))
    and tokens.last_class(layout.view[..at]) is some(:alphanumeric | :unspaced)
    and paired(layout, digits).any(pair => pair.belong_to(digits))
}

// Whether two words can only trade places in their own tags by putting those in another order.
pub fn would_cross(original: Str, pairs: [Tags], first: Span, second: Span) -> Bool {
  proved require every pair in pairs { pair.fit(original) }

  (a, b) = (own_sources(original, pairs, first), own_sources(original, pairs, second))
  a.size > 0 and b.size > 0 and a != b
}

fn own_sources(original: Str, pairs: [Tags], word: Span) -> List<Str> {
  from original
  proved require every pair in pairs { pair.fit(original) }
  claim (result.size > 0) == pairs.any(pair => pair.belong_to(word))

  var found = List<Str>()
  for pair in pairs {
    if pair.belong_to(word) and (pair.open, pair.close) is (some(open), some(close)) {
      found.extend([open.text_in(original), close.text_in(original)])
    }
  }

  found
}

pub spec fn Tags.fit(self, original: Str) -> Bool {
  (@open is not some(open) or open.fits(original))
    and (@close is not some(close) or close.fits(original))
}
