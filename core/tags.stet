// Pairs up the inline tags at some words, by how they nest.

must only panic explicitly

import ./layout { Layout }
import ./spans { Span }

// A tag and its partner. `text` is the part of the words that's between them, and `open` and
// `close` are their spans of the original, or none for one that's further off.
pub data Tags { text: Span, open: Span?, close: Span? }

// The tags that open or close in a span of the view or at its ends, in the order that they close.
pub fn paired(layout: Layout, within: Span) -> List<Tags> {
  var found = List<Tags>(), unclosed = List<Tags>()
  for mark in layout.marks_within(within) {
    if mark.kind is :hidden(:inline_start) {
      unclosed.push(Tags { text: mark.view.through(within), open: mark.source, close: none })
    } else if mark.kind is :hidden(:inline_end) {
      opened = unclosed.pop() else Tags { text: within, open: none, close: none }
      found.push(Tags { ..opened, text: opened.text.through(mark.view), close: mark.source })
    }
  }

  found + unclosed.reversed()
}

// Whether they open right before the word, and close right after it.
pub fn Tags.belong_to(self, word: Span) -> Bool {
  @text == word and @open is not none and @close is not none
}

// Whether two words can only trade places in their own tags by putting those in another order.
pub fn would_cross(original: Str, pairs: [Tags], first: Span, second: Span) -> Bool {
  (a, b) = (own_sources(original, pairs, first), own_sources(original, pairs, second))
  a.size > 0 and b.size > 0 and a != b
}

fn own_sources(original: Str, pairs: [Tags], word: Span) -> List<Str> {
  from original

  var found = List<Str>()
  for pair in pairs {
    if pair.belong_to(word) and (pair.open, pair.close) is (some(open), some(close)) {
      found.extend([open.text_in(original), close.text_in(original)])
    }
  }

  found
}
