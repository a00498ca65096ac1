// What a change between a view and its edited version is. compare.stet finds the changes.

part proofs/changes

must only panic explicitly

import ./spans { Span }
import ./tokens

// A span of the view, and the span of the edited view that took its place.
pub data Change { before: Span, after: Span }

// Some changes, and the old and new spans of the lines that were found to have shifted to a
// neighbor's place.
pub data Comparison { changes: List<Change> = [], shifted: List<Change> = [] }

// The two texts that are being compared.
pub data Views { before: Str, after: Str }

// Whether the change's spans are inside their texts, and cut no character in two.
pub fn Views.has(self, change: Change) -> Bool {
  change.before.fits(@before) and change.after.fits(@after)
}

// A change that replaces all of the view.
pub fn Views.whole(self) -> Change {
  claim result.before.text_in(@before) == @before and result.after.text_in(@after) == @after

  Change {
    before: Span { start: 0, end: @before.size },
    after: Span { start: 0, end: @after.size },
  }
}

// The two sides of a change.
pub fn Views.within(self, change: Change) -> Views {
  proved require @has(change)

  Views { before: change.before.text_in(@before), after: change.after.text_in(@after) }
}

// Cuts a change into some that are inside it, and the parts around those. One that doesn't come
// after the last is skipped.
pub fn Views.cut_at(self, change: Change, inner: [Change]) -> List<Change> {
  proved require @has(change)
  claim @differ_by(result, change.start(), change.end())

  var parts = List<Change>(), rest = change
  for one in inner {
    if not (@has(one) and rest.contains(one)) { continue }
    parts.extend([rest.up_to(one), one])
    rest = rest.past(one)
  }

  parts.push(rest)
  parts
}

pub fn Views.differ_in(self, change: Change) -> Bool {
  require @has(change)
  claim result == not @agree(change.start(), change.end())

  change.before.text_in(@before) != change.after.text_in(@after)
}

// Whether a full word runs across the change's start. It may be in either view, since a change can
// split a word or join two.
pub fn Views.starts_in_full_word(self, change: Change) -> Bool {
  proved require @has(change)

  tokens.is_inside_full_word(@before, change.before.start)
    or tokens.is_inside_full_word(@after, change.after.start)
}

pub fn Views.ends_in_full_word(self, change: Change) -> Bool {
  proved require @has(change)

  tokens.is_inside_full_word(@before, change.before.end)
    or tokens.is_inside_full_word(@after, change.after.end)
}

// Whether the change only inserts, or only deletes.
pub fn Change.is_one_sided(self) -> Bool { @before.is_empty() or @after.is_empty() }

pub fn Change.contains(self, inner: Change) -> Bool {
  @before.contains(inner.before) and @after.contains(inner.after)
}

pub fn Change.shifted(self, distance: Int) -> Change {
  proved require distance + min(@before.start, @after.start) >= 0
  proved require distance + max(@before.end, @after.end) <= Size.max_items()

  Change { before: @before.inset(distance, -distance), after: @after.inset(distance, -distance) }
}

// The change's place in a copy of `source` that starts where `target` does.
pub fn Change.relocated(self, source: Change, target: Change) -> Change {
  proved require source.contains(self), have_same_sizes(source, target)

  (before, after) =
    (target.before.start - source.before.start, target.after.start - source.after.start)
  Change { before: @before.inset(before, -before), after: @after.inset(after, -after) }
}

// The change that runs from the start of this one to the end of a later one.
pub fn Change.through(self, last: Change) -> Change {
  proved require @before.start <= last.before.end, @after.start <= last.after.end

  Change { before: @before.through(last.before), after: @after.through(last.after) }
}

// The parts of the change on each side of one that's inside it.
pub fn Change.up_to(self, inner: Change) -> Change {
  proved require @before.start <= inner.before.start, @after.start <= inner.after.start

  Change { before: @before.up_to(inner.before), after: @after.up_to(inner.after) }
}

pub fn Change.past(self, inner: Change) -> Change {
  proved require inner.before.end <= @before.end, inner.after.end <= @after.end

  Change { before: @before.past(inner.before), after: @after.past(inner.after) }
}

// Moves the changes within `source` to `target`, which has the same texts in some other views.
pub fn all_relocated(
  changes: [Change],
  _source_views: Views,
  source: Change,
  _target_views: Views,
  target: Change,
) -> List<Change> {
  proved require _source_views.differ_by(changes, source.start(), source.end())
  proved require are_copies(_source_views, source, _target_views, target)
  claim _target_views.differ_by(result, target.start(), target.end())
  claim replaced_size(result) == replaced_size(changes)

  proof differ_by_inside(_source_views, changes, source.start(), source.end())
  found = changes.map(change => change.relocated(source, target))
  proof differ_by_relocated(changes, _source_views, source, found, _target_views, target)
  found
}

// Moves those of the changes that are within `source` to `target`, and drops the rest.
pub fn relocated_if_inside(changes: [Change], source: Change, target: Change) -> List<Change> {
  proved require have_same_sizes(source, target)

  changes.filter_map(change => if source.contains(change) {
    change.relocated(source, target)
  } else {
    none
  })
}

// Whether two changes are alike in size, and end where a text could.
pub spec fn have_same_sizes(first: Change, second: Change) -> Bool {
  first.before.size() == second.before.size()
    and first.after.size() == second.after.size()
    and max(first.before.end, first.after.end) <= Size.max_items()
    and max(second.before.end, second.after.end) <= Size.max_items()
}

// How many bytes of the view the changes replace.
pub spec fn replaced_size(changes: [Change]) -> Int {
  changes.sum(change => change.before.end - change.before.start)
}

// An offset of the view, and one of the edited view.
pub spec data Point { before: Int, after: Int }

pub spec fn Change.start(self) -> Point { Point { before: @before.start, after: @after.start } }
pub spec fn Change.end(self) -> Point { Point { before: @before.end, after: @after.end } }

// Whether the two texts are the same from one point to a later one.
pub spec fn Views.agree(self, start: Point, end: Point) -> Bool {
  spans.are_same(@before, start.before, end.before, @after, start.after, end.after)
}

// Whether the changes are in order between two points, and the texts are the same around them.
pub spec fn Views.differ_by(self, changes: [Change], start: Point, end: Point) -> Bool {
  if changes.size == 0 { return @agree(start, end) }

  (every change in changes { @has(change) })
    and @agree(start, changes[0].start())
    and (every i in 1..changes.size { @agree(changes[i - 1].end(), changes[i].start()) })
    and @agree(changes[changes.size - 1].end(), end)
}
