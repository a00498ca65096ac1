// In the view, a footnote mark is just the end of a word, so it would be lost if that word changed.
// This finds where each such mark is in the edited view.

must only panic explicitly

import unicode
import ./changes { Change, Views }
import ./excerpts { Excerpt }
import ./matching { IndexPair }
import ./spans { Span }
import ./tokens

// How many words may have come or gone after a mark, with no unchanged word between. Looking
// further would be slower, and would find other marks that have its digits.
const reach = 100

// No real word has more bytes than this. A longer one would be read again for each mark near it.
const longest_word = 500

// Where each mark starts, in the text that a change replaces.
pub fn starts(excerpt: Excerpt, views: Views, change: Change) -> List<Size> {
  require views.has(change)

  has_digit = tokens.has_digit(change.before.text_in(views.before))
  if has_digit { excerpt.footnote_starts(change.before) } else { [] }
}

// Whether some changes between equal words may have left a mark's new place on the far side of one.
// They haven't if the marks were only deleted or renumbered, or their words replaced.
pub fn may_be_cut_off(excerpt: Excerpt, views: Views, changes: [Change]) -> Bool {
  proved require every change in changes { views.has(change) }

  changes.any(change => {
    starts(excerpt, views, change).size > 0
      and digit_endings(views.before, change.before) != digit_endings(views.after, change.after)
  }) and changes.any(change => tokens.has_digit(change.after.text_in(views.after)))
}

// Whether each word ends in a digit.
fn digit_endings(text: Str, within: Span) -> List<Bool> {
  proved require within.fits(text)

  tokens.units(text, within, :bare_word).map(word => not ends_in_letter(word.text_in(text)))
}

// The words of a text, without the marks that start at these offsets.
pub fn unmarked(text: Str, words: [Span], marks: [Size]) -> Set<Str> {
  from text
  proved require every word in words { word.fits(text) }

  Set.of(words.map(word => {
    next = marks.get(marks.partition_point(at => at < word.start)) else word.end
    word.text_in(text).first_bytes(max(next - word.start, 0))
  }))
}

// Returns pairs of equal words, but lines the lists up as if each word that isn't `plain` ended in
// a mark. Otherwise a word that's equal by chance could come between a mark and its new place.
pub fn equal_words(before: [Str], after: [Str], plain: Set<Str>) -> List<IndexPair> {
  claim matching.are_matches(result, before, after)

  (was, now) = (fragments(before, plain), fragments(after, plain))
  var found = List<IndexPair>()
  for (a, b) in matching.equal_words(was.map(part => part.text), now.map(part => part.text)) {
    (i, j) = (was[a].word, now[b].word)
    is_next = found.last() is not some(last) or (last.0 < i and last.1 < j)
    if is_next and before[i] == after[j] { found.push((i, j)) }
  }

  found
}

// A part of a word, and that word's index.
data Fragment { text: Str, word: Size }

// Where a mark starts isn't known yet, so its last digit stands for it. That's given twice, so that
// it outweighs a word.
fn fragments(words: [Str], plain: Set<Str>) -> List<Fragment> {
  from words
  claim every part in result { part.word < words.size }

  var found = List<Fragment>()
  for word, text in words {
    var rest = text
    if rest.next_back() is some(last) and unicode.is_digit(last) and not plain.has(text) {
      stem = if tokens.is_number(text) { rest } else { without_last_digits(text) }
      digit = Fragment { text: text[rest.size..], word }
      found.extend([Fragment { text: stem, word }, digit, digit])
    } else {
      found.push(Fragment { text, word })
    }
  }

  found
}

fn without_last_digits(word: Str) -> Str {
  from word

  var rest = word, kept = word
  while rest.next_back() is some(last) and unicode.is_digit(last) { kept = rest }
  kept
}

// Cuts a change into parts, so that each mark that's still there has a part of its own.
pub fn cut(excerpt: Excerpt, views: Views, change: Change) -> List<Change> {
  require views.has(change)
  claim views.differ_by(result, change.start(), change.end())

  marks = starts(excerpt, views, change)
  if marks.is_empty() { return [change] }

  removed = tokens.units(views.before, change.before, :bare_word)
  added = tokens.units(views.after, change.after, :bare_word)
  old_words = Set.of(removed.map(word => word.text_in(views.before)))
  search = Search { views, removed, added, old_words, has_one_mark: marks.size == 1 }

  // Any number of words may have come or gone before a mark, so this works from the end.
  var found = List<Change>(), rest = change
  for at in reverse marks {
    mark = search.counterpart(at, rest) else continue
    found.push(mark)
    rest = rest.up_to(mark)
  }

  views.cut_at(change, found.reversed())
}

// The words on each side of a change.
data Search {
  views: Views,
  removed: [Span],
  added: [Span],
  old_words: read Set<Str>,
  has_one_mark: Bool,
}

// The mark that starts at `at`, and its place in the edited view, if that's within `rest`.
fn Search.counterpart(self, at: Size, rest: Change) -> Change? {
  proved require @views.has(rest)
  claim if result is some(mark) { @views.has(mark) and rest.contains(mark) }

  i = @removed.partition_point(word => word.end <= at)
  word = try clipped(@views.before, @removed, i, rest.before)
  if not (word.start <= at < word.end and @views.before.is_boundary(at)) { return none }

  (stem, mark) = (@views.before[word.start..at], @views.before[at..word.end])
  expected = i + count_in(@added, rest.after) - count_in(@removed, rest.before)
  for distance in 0..=reach {
    for j in [expected - distance, expected + distance] {
      other = clipped(@views.after, @added, j, rest.after) else continue
      text = other.text_in(@views.after)
      if is_renumbered(stem, mark, text) { return none }

      // If words came or went after it too, a number may end as the mark does by chance.
      new_stem = text.strip_suffix(mark) else continue
      if distance > 0
          and not ends_in_letter(new_stem)
          and new_stem != stem
          and not @old_words.has(new_stem) {
        continue
      }

      // If no word came or went before it, its word is compared as any other is. But one number's
      // digits could then be matched with another's mark.
      is_safe = ends_in_letter(stem) or (not stem.is_empty() and text.starts_with(stem))
      if i == j and @has_one_mark and is_safe { return Change { before: word, after: other } }

      return Change { before: word.inset(stem.size, 0), after: other.inset(new_stem.size, 0) }
    }
  }

  none
}

// Whether a word is the one that had the mark, with other digits after it. Where that was a
// number, it could as well be another number with the same mark.
fn is_renumbered(stem: Str, mark: Str, word: Str) -> Bool {
  word.strip_prefix(stem) is some(digits)
    and tokens.is_number(digits)
    and if ends_in_letter(stem) { digits != mark } else { not digits.ends_with(mark) }
}

fn ends_in_letter(stem: Str) -> Bool { not stem.is_empty() and without_last_digits(stem) == stem }

// How many of the words start before the end of a span.
fn count_in(words: [Span], within: Span) -> Size {
  words.partition_point(word => word.start < within.end)
}

// As much of one of the words as comes before the end of a span.
fn clipped(text: Str, words: [Span], index: Int, within: Span) -> Span? {
  claim if result is some(part) { part.fits(text) and within.contains(part) }

  word = try words.get(index)
  if not (within.start <= word.start < within.end) or word.size() > longest_word { return none }

  part = Span { ..word, end: min(word.end, within.end) }
  if part.fits(text) { part } else { none }
}
