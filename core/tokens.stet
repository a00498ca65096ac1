// Words, spaces and the rest, as a reader would tell them apart. There are two kinds of word:
// - A *bare word* is a run of letters, digits and `_`, so `don't` is two. Texts are compared by
//   these.
// - A *full word* may also have apostrophes and invisible joiners inside it, so `don't` is one. The
//   rules on swaps, replaced words, shifted lines and what makes one fix go by these.

must only panic explicitly

import unicode
import ./spans { Span }

// An `alphanumeric` grapheme is a letter, a digit or `_`. An `unspaced` one is a letter of a script
// that has no spaces, such as Chinese. With no way to find its word, it's treated as a word by
// itself.
pub type Class = alphanumeric | unspaced | space | symbol

// The class of the grapheme that the text starts with.
pub fn first_class(text: Str) -> Class? {
  c = try text.chars.first()
  if c is 'a'..='z' | 'A'..='Z' | '0'..='9' { return :alphanumeric }
  if c.is_space() { return :space }
  if not (unicode.is_letter(c) or unicode.is_digit(c) or c == '_') { return :symbol }

  match unicode.script(c) {
    :han | :hiragana | :katakana | :thai | :lao | :khmer | :myanmar | :tibetan => :unspaced
    else => :alphanumeric
  }
}

// This passes over any accents to their letter. Finding where the last grapheme starts would do
// too, but that takes a scan of every flag in a row.
pub fn last_class(text: Str) -> Class? {
  var rest = text
  while rest.next_back() is some(c) {
    if not is_accent(c) { return first_class(text[rest.size..]) }
  }

  first_class(text)
}

fn is_accent(c: Char) -> Bool {
  unicode.category(c) is :nonspacing_mark | :spacing_mark | :enclosing_mark
}

// The size of the bare word that the text starts with, or 0 if it doesn't start with one.
pub fn first_bare_word_size(text: Str) -> Size {
  claim text.is_boundary(result)

  var size = 0
  for grapheme in unicode.graphemes(text) {
    invariant text.is_boundary(size) and _rest.rest == text.bytes[size..]

    if first_class(grapheme) != :alphanumeric { break }
    size += grapheme.size
  }

  size
}

pub fn last_bare_word_size(text: Str) -> Size {
  claim text.is_boundary(text.size - result)

  var start = text.size
  while last_class(text[..start]) == :alphanumeric {
    start = unicode.grapheme_start(text, start - 1)
  }

  text.size - start
}

// A text that has a word of one kind has one of the other too.
pub fn has_word(text: Str) -> Bool {
  unicode.graphemes(text).any(grapheme => first_class(grapheme) is some(:alphanumeric | :unspaced))
}

pub fn has_digit(text: Str) -> Bool { text.chars.any(unicode.is_digit) }
pub fn is_number(text: Str) -> Bool { not text.is_empty() and text.chars.all(unicode.is_digit) }

// Whether a bare word starts at this offset, after a space or ASCII punctuation. There's no need
// to look further back, as there is for the edge of a token.
pub fn starts_bare_word(text: Str, at: Int) -> Bool {
  require 0 < at < text.size
  claim if result { text.is_boundary(at) }
  claim if text[at - 1] == ' ' and text[at].is_letter() { result }

  previous = text[at - 1]
  if previous is not ' '..='~' or previous.is_letter() or previous.is_digit() or previous == '_' {
    return false
  }

  text[at].is_letter() or first_class(text[at..]) is some(:alphanumeric | :unspaced)
}

// Whether a full word runs across this offset.
pub fn is_inside_full_word(text: Str, at: Size) -> Bool {
  require text.is_boundary(at)

  var left = text[..at], right = text[at..]
  if left.next_back() is some(c) and not is_connector(c) { left = text[..at] }
  if right.chars.first() is some(c) and is_connector(c) { right = right[c.utf8_size()..] }
  last_class(left) == :alphanumeric and first_class(right) == :alphanumeric
}

// Whether all of the text could be the middle of a full word.
pub fn is_part_of_full_word(text: Str) -> Bool { unicode.graphemes(text).all(can_be_in_full_word) }

// Whether the text has all of some full word, given whether one runs across each of its ends.
pub fn has_uncut_full_word(text: Str, starts_in_full_word: Bool, ends_in_full_word: Bool) -> Bool {
  var is_cut = starts_in_full_word, has_letter = false
  for grapheme in unicode.graphemes(text) {
    if can_be_in_full_word(grapheme) {
      if not is_cut and first_class(grapheme) == :alphanumeric { has_letter = true }
    } else if has_letter or first_class(grapheme) == :unspaced {
      return true
    } else {
      is_cut = false
    }
  }

  has_letter and not ends_in_full_word
}

fn can_be_in_full_word(grapheme: Str) -> Bool {
  first_class(grapheme) == :alphanumeric or (grapheme.chars.first() is some(c) and is_connector(c))
}

// The invisible ones include the soft hyphen, and the joiners of Persian and Hindi.
fn is_connector(c: Char) -> Bool { c is '\'' | '’' or unicode.category(c) is :format }

// What a text is compared by. Its tokens are its bare words and each grapheme between them.
pub type Unit = bare_word | token | grapheme

// Where each unit is, within a span of the text.
pub fn units(text: Str, within: Span, unit: Unit) -> List<Span> {
  require within.fits(text)
  claim are_in_order(result, text, within.start, within.end)
  claim result.size <= within.size()
  claim unit is :bare_word or leave_no_gap(result, within.start, within.end)

  var found = List<Span>(), at = within.start, is_in_word = false
  for grapheme in unicode.graphemes(within.text_in(text)) {
    invariant within.start <= at <= within.end and text.is_boundary(at)
    invariant _rest.rest == text.bytes[at..within.end]
    invariant are_in_order(found, text, within.start, at)
    invariant unit is :bare_word or leave_no_gap(found, within.start, at)
    invariant found.size <= at - within.start
    invariant not is_in_word or found.size > 0

    class = first_class(grapheme)
    span = Span { start: at, end: at + grapheme.size }
    if is_in_word and class == :alphanumeric and unit is not :grapheme {
      found[found.size - 1].end = span.end
    } else if unit is not :bare_word or class is some(:alphanumeric | :unspaced) {
      found.push(span)
    }

    at = span.end
    is_in_word = class == :alphanumeric
  }

  // The library's claims leave this out.
  if at < within.end { panic("unicode.graphemes covers the whole text") }
  found
}

// Where each full word is, within a span of the text.
pub fn full_words(text: Str, within: Span) -> List<Span> {
  require within.fits(text)
  claim are_in_order(result, text, within.start, within.end)

  var found = List<Span>()
  for part in units(text, within, :bare_word) {
    if found.last() is some(last)
        and text[last.end] != ' '
        and is_inside_full_word(text, last.end) {
      found[found.size - 1].end = part.end
    } else {
      found.push(part)
    }
  }

  found
}

// Whether the spans are of the text from start to end, in order, and none is empty.
pub spec fn are_in_order(spans: [Span], text: Str, start: Int, end: Int) -> Bool {
  (every span in spans { span.fits(text) and start <= span.start < span.end <= end })
    and (every j in 0..spans.size {
      every i in 0..j { spans[i].end <= spans[j].start }
    })
}

pub spec fn leave_no_gap(spans: [Span], start: Int, end: Int) -> Bool {
  if spans.size == 0 { return start == end }

  spans[0].start == start
    and spans[spans.size - 1].end == end
    and every i in 1..spans.size { spans[i - 1].end == spans[i].start }
}

// Whether a span starts and ends between two tokens.
pub fn are_whole(text: Str, span: Span) -> Bool {
  claim if result { span.fits(text) }

  is_token_edge(text, span.start) and is_token_edge(text, span.end)
}

pub fn is_token_edge(text: Str, at: Size) -> Bool {
  unicode.grapheme_start(text, at) == at
    and not (last_class(text[..at]) == :alphanumeric and first_class(text[at..]) == :alphanumeric)
}
