// Words, spaces and the rest, as a reader would tell them apart.
import unicode
import ./spans { Span }

// An `unspaced` grapheme is a letter of a script that has no spaces, such as Chinese. With no way
// to find its word, it's treated as a word by itself.
pub type Class = word | unspaced | space | symbol

// The class of the grapheme that the text starts with.
pub fn first_class(text: Str) -> Class? {
  c = try text.chars.first()
  if c.is_space() { return :space }
  if not (unicode.is_letter(c) or unicode.is_digit(c) or c == '_') { return :symbol }

  match unicode.script(c) {
    :han | :hiragana | :katakana | :thai | :lao | :khmer | :myanmar | :tibetan => :unspaced
    else => :word
  }
}

// This passes over any accents to their letter. Finding where the last grapheme starts would do
// too, but that takes a scan of every flag in a row.
pub fn last_class(text: Str) -> Class? {
  var rest = text
  while rest.next_back() is some(c) {
    if not is_mark(c) { return first_class(text[rest.size..]) }
  }

  first_class(text)
}

fn is_mark(c: Char) -> Bool {
  unicode.category(c) is :nonspacing_mark | :spacing_mark | :enclosing_mark
}

// The size of the word that the text starts with, or 0 if it doesn't start with one.
pub fn first_word_size(text: Str) -> Size {
  var size = 0
  for grapheme in unicode.graphemes(text) {
    if first_class(grapheme) != :word { break }
    size += grapheme.size
  }

  size
}

pub fn last_word_size(text: Str) -> Size {
  var start = text.size
  while last_class(text[..start]) == :word { start = unicode.grapheme_start(text, start - 1) }
  text.size - start
}

pub fn has_word(text: Str) -> Bool {
  unicode.graphemes(text).any(grapheme => first_class(grapheme) is some(:word | :unspaced))
}

// What a text is compared by. Its tokens are its words and each grapheme between them.
pub type Unit = word | token | grapheme

// Where each unit is, within a span of the text.
pub fn units(text: Str, within: Span, unit: Unit) -> List<Span> {
  var found = List<Span>(), at = within.start, is_in_word = false
  for grapheme in unicode.graphemes(within.text_in(text)) {
    class = first_class(grapheme)
    span = Span { start: at, end: at + grapheme.size }
    if is_in_word and class == :word and unit is not :grapheme {
      found[found.size - 1].end = span.end
    } else if unit is not :word or class is some(:word | :unspaced) {
      found.push(span)
    }

    at = span.end
    is_in_word = class == :word
  }

  found
}

// Whether a span starts and ends between two tokens.
pub fn are_whole(text: Str, span: Span) -> Bool {
  is_token_edge(text, span.start) and is_token_edge(text, span.end)
}

fn is_token_edge(text: Str, at: Size) -> Bool {
  unicode.grapheme_start(text, at) == at
    and not (last_class(text[..at]) == :word and first_class(text[at..]) == :word)
}
