// Finds the swaps in an edit. A swap is two different words, with one space between them, that come
// back in the other order, while nothing else changes from the word before them to the word after.

must only panic explicitly

import unicode
import ./changes { Change, Views }
import ./spans { Span }
import ./tokens
import ./word_pairs { Side, WordPair }

// Returns a change for each swap within `whole`, which replaces both of its words. The changes that
// a comparison found only say where to look, since they can cut a swap up in many ways.
pub fn find(
  views: Views,
  whole: Change,
  changes: [Change],
  shifted: [Change] = [],
) -> List<Change> {
  proved require views.has(whole), views.differ_by(changes, whole.start(), whole.end())
  claim every swap in result { whole.contains(swap) and trades_words(views, swap) }
  claim every i in 1..result.size { is_before(result[i - 1], result[i]) }

  if not may_have_swap(views, changes, whole) { return [] }

  (was, now) = (whole.before.text_in(views.before), whole.after.text_in(views.after))
  (head, tail) = margins(views.before, whole.before)
  before =
    Side("{head}{was}{tail}", whole.before.start - head.size, changes.map(change => change.before))
  after =
    Side("{head}{now}{tail}", whole.after.start - head.size, changes.map(change => change.after))

  // A comparison can lose its place among swaps that share words, or endings such as `'s`. So where
  // more swaps are likely, the next byte that differs is looked at too, whatever the changes say.
  var found = List<Change>(), rest = whole, next = first_difference(views, whole)
  for index in 1..before.words.size {
    invariant views.has(rest) and whole.contains(rest)
    invariant found.last() is not some(last) or is_before(last, rest)

    // All that's been found is swaps.
    invariant every swap in found { whole.contains(swap) and trades_words(views, swap) }

    // They're in order in both views.
    invariant every i in 1..found.size { is_before(found[i - 1], found[i]) }

    pair = before.pair(index) else continue

    // Text that both views start or end with hasn't been swapped, unless its line has shifted.
    line = shifted.get(shifted.partition_point(other => other.before.end < pair.span.end))
    has_shifted = line is some(spans) and spans.before.contains(pair.span)
    if pair.space_at < next and not has_shifted { continue }

    is_next = pair.span.start <= next and (found.size > 0 or was.size == now.size)
    direct = if is_next { swap_at(views, pair, after, rest) } else { none }
    if (direct else swap_in_place(views, pair, after, changes)) is some(swap)
        and rest.contains(swap)
        and (has_shifted or not is_in_shared_end(views, swap, whole)) {
      found.push(swap)
      rest = rest.past(swap)
      next = first_difference(views, rest)
    }
  }

  found
}

// A swap either moves a space, or changes the words on both sides of one. Many edits only fix
// scattered typos, and this saves cutting their lines into words again.
fn may_have_swap(views: Views, changes: [Change], _whole: Change) -> Bool {
  proved require views.differ_by(changes, _whole.start(), _whole.end())

  (changes.any(change => {
    change.before.text_in(views.before).has(' ') or change.after.text_in(views.after).has(' ')
  }))
    or any i in 1..changes.size {
      views.before[changes[i - 1].before.end..changes[i].before.start].count(" ") == 1
    }
}

// Whether the change puts two different words, which have a space between them, in the other order.
pub fn trades_words(views: Views, change: Change) -> Bool {
  if not views.has(change) { return false }

  (first, some(second)) = change.before.text_in(views.before).cut(' ') else return false
  (new_first, some(new_second)) = change.after.text_in(views.after).cut(' ') else return false
  min(first.size, second.size) > 0
    and is_same_word(first, new_second)
    and is_same_word(second, new_first)
    and not is_same_word(first, second)
}

fn is_same_word(a: Str, b: Str) -> Bool { unicode.fold_full(a) == unicode.fold_full(b) }

// The old and new spans of the word that was first, of the space, and of the word that was second.
pub fn parts(views: Views, swap: Change) -> (Change, Change, Change) {
  proved require trades_words(views, swap)

  space = Change {
    before: space_in(views.before, swap.before),
    after: space_in(views.after, swap.after),
  }

  (left, right) = (swap.up_to(space), swap.past(space))
  (Change { ..left, after: right.after }, space, Change { ..right, after: left.after })
}

fn space_in(text: Str, words: Span) -> Span {
  proved require words.fits(text), words.text_in(text).has(' ')

  start = words.start + words.text_in(text).find_or_end(' ')
  Span { start, end: start + 1 }
}

// The two graphemes on each side of a span. They show whether it starts or ends in a line, or in a
// word, even at an apostrophe.
fn margins(text: Str, span: Span) -> (Str, Str) {
  from text
  proved require span.fits(text)

  last = unicode.grapheme_start(text, max(span.start - 1, 0))
  start = unicode.grapheme_start(text, max(last - 1, 0))
  (text[start..span.start], unicode.first_graphemes(text[span.end..], 2))
}

fn first_difference(views: Views, within: Change) -> Size {
  proved require views.has(within)

  part = views.within(within)
  within.before.start + part.before.bytes.common_prefix(part.after).size
}

// Whether both sides of `whole` end with the swap's second word and all that follows it. That word
// has more likely stayed where it was.
fn is_in_shared_end(views: Views, swap: Change, whole: Change) -> Bool {
  proved require trades_words(views, swap), views.has(whole), whole.contains(swap)

  ending = whole.before.past(space_in(views.before, swap.before)).text_in(views.before)
  edited = whole.after.text_in(views.after)
  whole.before.end - swap.before.end != whole.after.end - swap.after.end
    and edited.strip_suffix(ending) is some(start)
    and not tokens.is_inside_full_word(edited, start.size)
}

// The swap that turns one pair into another, if there is one.
fn swap_of(views: Views, pair: WordPair, other: WordPair) -> Change? {
  claim if result is some(swap) { trades_words(views, swap) }

  swap = Change { before: pair.span, after: other.span }
  is_alone = pair.lead == other.lead and pair.trail == other.trail
  if is_alone and trades_words(views, swap) { swap } else { none }
}

// The pair's swap, if there's one that's as far into each side of `rest`.
fn swap_at(views: Views, pair: WordPair, after: Side, rest: Change) -> Change? {
  claim if result is some(swap) { trades_words(views, swap) }

  start = rest.after.start + pair.span.start - rest.before.start
  other = try after.pair(after.words_before(start) + 1)
  if other.span.start == start { swap_of(views, pair, other) } else { none }
}

// The pair's swap, if there's one in the text that the changes put in its place.
fn swap_in_place(views: Views, pair: WordPair, after: Side, changes: [Change]) -> Change? {
  proved require changes.size > 0
  claim if result is some(swap) { trades_words(views, swap) }

  if not pair.is_at_change { return none }

  (start, end) = image(pair.span.start, pair.span.end, changes)
  for index in after.words_before(start)..after.words_before(end) + 1 {
    if after.pair(index) is some(other)
        and other.is_at_change
        and swap_of(views, pair, other) is some(swap)
        and is_lined_up(pair, other, changes) {
      return swap
    }
  }

  none
}

// Whether the words beside the `other` pair are in the place of those beside this one. If they're
// just more copies of them, a swap would need further changes to put them there.
fn is_lined_up(pair: WordPair, other: WordPair, changes: [Change]) -> Bool {
  proved require changes.size > 0

  (start, end) = image(pair.span.start - pair.lead.size, pair.span.end + pair.trail.size, changes)
  (lead_start, trail_end) = (other.span.start - other.lead.size, other.span.end + other.trail.size)
  if start == lead_start or end == trail_end { return true }

  (start < lead_start or not tokens.has_word(other.lead))
    and (trail_end < end or not tokens.has_word(other.trail))
}

// The offsets of the edited view between which the view's text from start to end now lies, with all
// of any change that it touches.
fn image(start: Int, end: Int, changes: [Change]) -> (i128, i128) {
  proved require changes.size > 0

  first = changes[changes[..changes.size - 1].partition_point(change => change.before.end < start)]
  last = changes[changes[1..].partition_point(change => change.before.start <= end)]
  (
    first.after.start - max(i128(first.before.start) - start, 0),
    last.after.end + max(i128(end) - last.before.end, 0),
  )
}

spec fn is_before(first: Change, second: Change) -> Bool {
  first.before.end <= second.before.start and first.after.end <= second.after.start
}
