// The differences between a view and its edited version.

part proofs/changes

must only panic explicitly

import ./excerpts { Excerpt }
import ./footnotes
import ./matching
import ./replacements
import ./respellings
import ./spans { Span }
import ./tokens { Unit }

// A span of the view, and the span of the edited view that took its place.
pub data Change { before: Span, after: Span }

// The two texts that are being compared.
pub data Views { before: Str, after: Str }

// Whether the change's spans are inside their texts, and cut no character in two.
pub fn Views.has(self, change: Change) -> Bool {
  change.before.fits(@before) and change.after.fits(@after)
}

// A change that replaces all of the view.
pub fn Views.whole(self) -> Change {
  claim result.before.text_in(@before) == @before and result.after.text_in(@after) == @after

  Change {
    before: Span { start: 0, end: @before.size },
    after: Span { start: 0, end: @after.size },
  }
}

// The two sides of a change.
pub fn Views.within(self, change: Change) -> Views {
  proved require @has(change)

  Views { before: change.before.text_in(@before), after: change.after.text_in(@after) }
}

// A change from the first word that differs to the last. Outside it, a word that repeats could be
// matched with the wrong copy of itself, and all the spacing between the copies would be rewritten.
pub fn Views.differing(self) -> Change {
  claim @differ_by([result], @whole().start(), @whole().end())

  // It has no whole word of those that the two texts start with, or of those that they then end
  // with.
  spec same_start = @before.bytes.common_prefix(@after).size
  spec same_end = @before.bytes[same_start..].common_suffix(@after.bytes[same_start..]).size
  claim every at in 1..@before.size {
    if @before[at - 1] == ' ' and @before[at].is_letter() {
      (at >= same_start or at <= result.before.start)
        and (at <= @before.size - same_end or at >= result.before.end)
    }
  }

  head = @before.bytes.common_prefix(@after).size
  tail = @before.bytes[head..].common_suffix(@after.bytes[head..]).size
  var start = max(head - 1, 0)
  while start > 0 and not tokens.starts_word(@before, start) { start -= 1 }
  var kept = max(tail - 1, 0)
  while kept > 0 and not tokens.starts_word(@before, @before.size - kept) { kept -= 1 }
  Change {
    before: Span { start, end: @before.size - kept },
    after: Span { start, end: @after.size - kept },
  }
}

// Splits a change into smaller ones, around the units that its two sides have in common. `marks`
// has the start of each footnote mark, if the words are to be lined up by those too.
pub fn Views.split(self, change: Change, unit: Unit, marks: [Size] = []) -> List<Change> {
  require @has(change)
  claim @differ_by(result, change.start(), change.end())

  if change.is_one_sided() { return [change] }

  removed = tokens.units(@before, change.before, unit)
  added = tokens.units(@after, change.after, unit)
  (before, after) = (texts(@before, removed), texts(@after, added))
  pairs = if unit is not :word {
    matching.pairs(before, after)
  } else if marks.is_empty() {
    matching.word_pairs(before, after)
  } else {
    footnotes.word_pairs(before, after, footnotes.unmarked(@before, removed, marks))
  }

  var found = List<Change>(), rest = change
  for index, (i, j) in pairs {
    // The rest starts after the last pair, and all that differs before it has been found.
    invariant @has(rest) and rest.end() == change.end()
    invariant if index == 0 {
      rest == change
    } else {
      rest.before.start == removed[pairs[index - 1].0].end
        and rest.after.start == added[pairs[index - 1].1].end
    }

    invariant @differ_by(found, change.start(), rest.start())

    same = Change { before: removed[i], after: added[j] }
    proof differ_by_push(self, found, change.start(), rest.up_to(same))
    if @differ_in(rest.up_to(same)) { found.push(rest.up_to(same)) }
    proof differ_by_skip(self, found, change.start(), same.start(), same.end())
    rest = rest.past(same)
  }

  if @differ_in(rest) { found.push(rest) }
  found
}

// Words are matched first, or a few spaces that happen to line up would outweigh one.
pub fn Views.split_by_words(self, excerpt: Excerpt, change: Change) -> List<Change> {
  require @has(change)
  claim @differ_by(result, change.start(), change.end())

  var parts = @split(change, :word)
  if footnotes.may_be_cut_off(excerpt, self, parts) {
    parts = @split(change, :word, footnotes.starts(excerpt, self, change))
  }

  @each_by_tokens(excerpt, parts, change)
}

// Puts what `step` makes of each of a change's parts in its place. A part that's unchanged is
// dropped, and one that only inserts or deletes is kept, so `step` never gets either.
pub fn split_each(
  excerpt: Excerpt,
  views: Views,
  parts: [Change],
  _whole: Change,
  step: fn(Excerpt, Views, Change) -> List<Change>,
) -> List<Change> {
  spec start = _whole.start()
  spec end = _whole.end()
  proved require views.differ_by(parts, start, end)
  claim views.differ_by(result, start, end)
  claim replaced_size(result) <= replaced_size(parts)

  var found = List<Change>()
  for index, part in parts {
    invariant views.differ_by(found, start, next_start(parts, index, end))
    invariant replaced_size(found) <= replaced_size(parts[..index])

    if not views.differ_in(part) { continue }

    smaller = if part.is_one_sided() { [part] } else { step(excerpt, views, part) }
    proof differ_by_sizes(views, smaller, part.start(), part.end())
    proof differ_by_parts(views, parts, index, found, smaller, start, end)
    found.append(smaller)
  }

  found
}

// Splits each of a change's parts at its footnote marks, and then by its tokens.
pub fn Views.each_by_tokens(
  self,
  excerpt: Excerpt,
  parts: [Change],
  whole: Change,
) -> List<Change> {
  proved require @differ_by(parts, whole.start(), whole.end())
  claim @differ_by(result, whole.start(), whole.end())

  var found = split_each(excerpt, self, parts, whole, footnotes.cut)
  found = split_each(excerpt, self, found, whole, at_respelled_words)
  split_each(excerpt, self, found, whole, around_same_signs)
}

// Gives each respelled word a part of its own.
fn at_respelled_words(_excerpt: Excerpt, views: Views, change: Change) -> List<Change> {
  require views.has(change)
  claim views.differ_by(result, change.start(), change.end())

  removed = tokens.units(views.before, change.before, :word)
  added = tokens.units(views.after, change.after, :word)
  pairs = respellings.pairs(texts(views.before, removed), texts(views.after, added))
  views.cut_at(change, pairs.map(((i, j)) => Change { before: removed[i], after: added[j] }))
}

// Splits a change around the spaces and signs that stay, unless that parts a word from its tags.
fn around_same_signs(excerpt: Excerpt, views: Views, change: Change) -> List<Change> {
  require views.has(change)
  claim views.differ_by(result, change.start(), change.end())

  parts = views.split(change, :token)
  words = replacements.word_for_word(excerpt, views, change, parts) else return parts
  split_each(
    excerpt,
    views,
    views.cut_at(change, words),
    change,
    (_, both, part) => both.split(part, :token),
  )
}

// Cuts a change into some that are inside it, and the parts around those. One that doesn't come
// after the last is skipped.
pub fn Views.cut_at(self, change: Change, inner: [Change]) -> List<Change> {
  proved require @has(change)
  claim @differ_by(result, change.start(), change.end())

  var parts = List<Change>(), rest = change
  for one in inner {
    if not (@has(one) and rest.contains(one)) { continue }
    parts.extend([rest.up_to(one), one])
    rest = rest.past(one)
  }

  parts.push(rest)
  parts
}

fn texts(text: Str, spans: [Span]) -> List<Str> {
  from text
  proved require every span in spans { span.fits(text) }

  spans.map(span => span.text_in(text))
}

pub fn Views.differ_in(self, change: Change) -> Bool {
  require @has(change)
  claim result == not @agree(change.start(), change.end())

  change.before.text_in(@before) != change.after.text_in(@after)
}

// Whether a word runs across the change's start. It may be in either view, since a change can split
// a word or join two.
pub fn Views.starts_in_word(self, change: Change) -> Bool {
  proved require @has(change)

  tokens.is_inside_word(@before, change.before.start)
    or tokens.is_inside_word(@after, change.after.start)
}

pub fn Views.ends_in_word(self, change: Change) -> Bool {
  proved require @has(change)

  tokens.is_inside_word(@before, change.before.end)
    or tokens.is_inside_word(@after, change.after.end)
}

// Leaves out what the two sides of a change start and end with, in whole graphemes.
pub fn Views.trimmed(self, change: Change) -> Change {
  require @has(change)
  claim @differ_by([result], change.start(), change.end())

  if change.is_one_sided() { return change }

  removed = tokens.units(@before, change.before, :grapheme)
  added = tokens.units(@after, change.after, :grapheme)
  (head, tail) = matching.shared_ends(texts(@before, removed), texts(@after, added))
  var rest = change
  for i in 0..head {
    invariant @has(rest) and rest.end() == change.end() and @agree(change.start(), rest.start())
    invariant rest.before.start
      == if i < removed.size { removed[i].start } else { change.before.end }
    invariant rest.after.start == if i < added.size { added[i].start } else { change.after.end }

    rest = rest.past(Change { before: removed[i], after: added[i] })
  }

  spec start = rest.start()
  for back in 1..tail + 1 {
    invariant @has(rest) and rest.start() == start and @agree(rest.end(), change.end())
    invariant rest.before.end
      == if back <= removed.size { removed[removed.size - back].end } else { change.before.start }
    invariant rest.after.end
      == if back <= added.size { added[added.size - back].end } else { change.after.start }

    rest =
      rest.up_to(Change { before: removed[removed.size - back], after: added[added.size - back] })
  }

  rest
}

// Whether the change only inserts, or only deletes.
pub fn Change.is_one_sided(self) -> Bool { @before.is_empty() or @after.is_empty() }

pub fn Change.contains(self, inner: Change) -> Bool {
  @before.contains(inner.before) and @after.contains(inner.after)
}

pub fn Change.shifted(self, distance: Int) -> Change {
  proved require distance + min(@before.start, @after.start) >= 0
  proved require distance + max(@before.end, @after.end) <= Size.max_items()

  Change { before: @before.inset(distance, -distance), after: @after.inset(distance, -distance) }
}

// The change's place in a copy of `source` that starts where `target` does, if it's in there.
pub fn Change.carried(self, source: Change, target: Change) -> Change? {
  proved require max(source.before.end, source.after.end) <= Size.max_items()
  proved require target.before.size() == source.before.size(),
    target.after.size() == source.after.size()
  proved require max(target.before.end, target.after.end) <= Size.max_items()

  if not source.contains(self) { return none }

  (before, after) =
    (target.before.start - source.before.start, target.after.start - source.after.start)
  Change { before: @before.inset(before, -before), after: @after.inset(after, -after) }
}

// The change that runs from the start of this one to the end of a later one.
pub fn Change.through(self, last: Change) -> Change {
  proved require @before.start <= last.before.end, @after.start <= last.after.end

  Change { before: @before.through(last.before), after: @after.through(last.after) }
}

// The parts of the change on each side of one that's inside it.
pub fn Change.up_to(self, inner: Change) -> Change {
  proved require @before.start <= inner.before.start, @after.start <= inner.after.start

  Change { before: @before.up_to(inner.before), after: @after.up_to(inner.after) }
}

pub fn Change.past(self, inner: Change) -> Change {
  proved require inner.before.end <= @before.end, inner.after.end <= @after.end

  Change { before: @before.past(inner.before), after: @after.past(inner.after) }
}

// Moves the changes within `source` to `target`, which has the same texts in some other views.
pub fn moved(
  changes: [Change],
  _source_views: Views,
  source: Change,
  _target_views: Views,
  target: Change,
) -> List<Change> {
  proved require _source_views.differ_by(changes, source.start(), source.end())
  proved require are_copies(_source_views, source, _target_views, target)
  claim _target_views.differ_by(result, target.start(), target.end())
  claim replaced_size(result) == replaced_size(changes)

  proof differ_by_inside(_source_views, changes, source.start(), source.end())
  before = target.before.start - source.before.start
  after = target.after.start - source.after.start
  found = changes.map(change => Change {
    before: change.before.inset(before, -before),
    after: change.after.inset(after, -after),
  })

  proof differ_by_moved(changes, _source_views, source, found, _target_views, target)
  found
}

// How many bytes of the view the changes replace.
pub spec fn replaced_size(changes: [Change]) -> Int {
  changes.sum(change => change.before.end - change.before.start)
}

// An offset of the view, and one of the edited view.
pub spec data Point { before: Int, after: Int }

pub spec fn Change.start(self) -> Point { Point { before: @before.start, after: @after.start } }
pub spec fn Change.end(self) -> Point { Point { before: @before.end, after: @after.end } }

// Whether the two texts are the same from one point to a later one.
pub spec fn Views.agree(self, start: Point, end: Point) -> Bool {
  spans.are_same(@before, start.before, end.before, @after, start.after, end.after)
}

// Whether the changes are in order between two points, and the texts are the same around them.
pub spec fn Views.differ_by(self, changes: [Change], start: Point, end: Point) -> Bool {
  if changes.size == 0 { return @agree(start, end) }

  (every change in changes { @has(change) })
    and @agree(start, changes[0].start())
    and (every i in 1..changes.size { @agree(changes[i - 1].end(), changes[i].start()) })
    and @agree(changes[changes.size - 1].end(), end)
}
