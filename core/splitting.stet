// Ways to narrow a change, or to split it into smaller ones. compare.stet puts them in order.

must only panic explicitly

import ./changes {
  Change, Views, differ_by_parts, differ_by_push, differ_by_sizes, differ_by_skip, next_start,
  replaced_size,
}
import ./excerpts { Excerpt }
import ./footnotes
import ./matching
import ./respellings
import ./spans { Span }
import ./tokens { Unit }

// Puts what `step` makes of each of a change's parts in its place. A part that's unchanged is
// dropped, and one that only inserts or deletes is kept, so `step` never gets either.
pub fn split_each(
  excerpt: Excerpt,
  views: Views,
  parts: [Change],
  _whole: Change,
  step: fn(Excerpt, Views, Change) -> List<Change>,
) -> List<Change> {
  spec start = _whole.start()
  spec end = _whole.end()
  proved require views.differ_by(parts, start, end)
  claim views.differ_by(result, start, end)
  claim replaced_size(result) <= replaced_size(parts)

  var found = List<Change>()
  for index, part in parts {
    invariant views.differ_by(found, start, next_start(parts, index, end))
    invariant replaced_size(found) <= replaced_size(parts[..index])

    if not views.differ_in(part) { continue }

    if part.is_one_sided() {
      found.push(part)
      continue
    }

    smaller = step(excerpt, views, part)
    proof differ_by_sizes(views, smaller, part.start(), part.end())
    proof differ_by_parts(views, parts, index, found, smaller, start, end)
    found.append(smaller)
  }

  found
}

// A change from the first word that differs to the last. Outside it, a word that repeats could be
// matched with the wrong copy of itself, and all the spacing between the copies would be rewritten.
pub fn differing(views: Views) -> Change {
  claim views.differ_by([result], views.whole().start(), views.whole().end())

  // It leaves out the words that the two texts start with, and those that they then end with.
  spec same_start = views.before.bytes.common_prefix(views.after).size
  spec same_end =
    views.before.bytes[same_start..].common_suffix(views.after.bytes[same_start..]).size
  claim every at in 1..views.before.size {
    if views.before[at - 1] == ' ' and views.before[at].is_letter() {
      (at >= same_start or at <= result.before.start)
        and (at <= views.before.size - same_end or at >= result.before.end)
    }
  }

  head = views.before.bytes.common_prefix(views.after).size
  tail = views.before.bytes[head..].common_suffix(views.after.bytes[head..]).size
  var start = max(head - 1, 0)
  while start > 0 and not tokens.starts_bare_word(views.before, start) { start -= 1 }
  var kept = max(tail - 1, 0)
  while kept > 0 and not tokens.starts_bare_word(views.before, views.before.size - kept) {
    kept -= 1
  }

  Change {
    before: Span { start, end: views.before.size - kept },
    after: Span { start, end: views.after.size - kept },
  }
}

// Splits a change into smaller ones, around the units that its two sides have in common. `marks`
// has the start of each footnote mark, if the words are to be lined up by those too.
pub fn around_same(views: Views, change: Change, unit: Unit, marks: [Size] = []) -> List<Change> {
  require views.has(change)
  claim views.differ_by(result, change.start(), change.end())

  if change.is_one_sided() { return [change] }

  removed = tokens.units(views.before, change.before, unit)
  added = tokens.units(views.after, change.after, unit)
  (before, after) = (texts(views.before, removed), texts(views.after, added))
  pairs = if unit is not :bare_word {
    matching.pairs(before, after)
  } else if marks.is_empty() {
    matching.equal_words(before, after)
  } else {
    footnotes.equal_words(before, after, footnotes.unmarked(views.before, removed, marks))
  }

  var found = List<Change>(), rest = change
  for index, (i, j) in pairs {
    // The rest starts after the last pair, and all that differs before it has been found.
    invariant views.has(rest) and rest.end() == change.end()
    invariant if index == 0 {
      rest == change
    } else {
      rest.before.start == removed[pairs[index - 1].0].end
        and rest.after.start == added[pairs[index - 1].1].end
    }

    invariant views.differ_by(found, change.start(), rest.start())

    same = Change { before: removed[i], after: added[j] }
    proof differ_by_push(views, found, change.start(), rest.up_to(same))
    if views.differ_in(rest.up_to(same)) { found.push(rest.up_to(same)) }
    proof differ_by_skip(views, found, change.start(), same.start(), same.end())
    rest = rest.past(same)
  }

  if views.differ_in(rest) { found.push(rest) }
  found
}

// Gives each respelled word a part of its own.
pub fn at_respelled_words(_excerpt: Excerpt, views: Views, change: Change) -> List<Change> {
  require views.has(change)
  claim views.differ_by(result, change.start(), change.end())

  removed = tokens.units(views.before, change.before, :bare_word)
  added = tokens.units(views.after, change.after, :bare_word)
  pairs = respellings.pairs(texts(views.before, removed), texts(views.after, added))
  views.cut_at(change, pairs.map(((i, j)) => Change { before: removed[i], after: added[j] }))
}

// If the two sides have tokens of the same classes in the same order, as `"teh"` and `“the”` do,
// pairs each token with its counterpart.
pub fn token_for_token(views: Views, change: Change) -> List<Change>? {
  require views.has(change)
  claim if result is some(parts) { views.differ_by(parts, change.start(), change.end()) }

  removed = tokens.units(views.before, change.before, :token)
  added = tokens.units(views.after, change.after, :token)
  removed_classes = removed.map(span => tokens.first_class(span.text_in(views.before)))
  added_classes = added.map(span => tokens.first_class(span.text_in(views.after)))
  if removed_classes != added_classes { return none }

  List.filled_by(removed.size, i => Change { before: removed[i], after: added[i] })
}

// Leaves out what the two sides of a change start and end with, in whole graphemes.
pub fn trimmed(views: Views, change: Change) -> Change {
  require views.has(change)
  claim views.differ_by([result], change.start(), change.end())

  if change.is_one_sided() { return change }

  removed = tokens.units(views.before, change.before, :grapheme)
  added = tokens.units(views.after, change.after, :grapheme)
  (head, tail) = matching.shared_ends(texts(views.before, removed), texts(views.after, added))
  var rest = change
  for i in 0..head {
    invariant views.has(rest)
      and rest.end() == change.end()
      and views.agree(change.start(), rest.start())
    invariant rest.before.start
      == if i < removed.size { removed[i].start } else { change.before.end }
    invariant rest.after.start == if i < added.size { added[i].start } else { change.after.end }

    rest = rest.past(Change { before: removed[i], after: added[i] })
  }

  spec start = rest.start()
  for back in 1..tail + 1 {
    invariant views.has(rest) and rest.start() == start and views.agree(rest.end(), change.end())
    invariant rest.before.end
      == if back <= removed.size { removed[removed.size - back].end } else { change.before.start }
    invariant rest.after.end
      == if back <= added.size { added[added.size - back].end } else { change.after.start }

    rest =
      rest.up_to(Change { before: removed[removed.size - back], after: added[added.size - back] })
  }

  rest
}

fn texts(text: Str, spans: [Span]) -> List<Str> {
  from text
  proved require every span in spans { span.fits(text) }

  spans.map(span => span.text_in(text))
}
