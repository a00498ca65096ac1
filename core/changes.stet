// The differences between a view and its edited version.
import unicode
import ./matching
import ./respellings
import ./spans { Span }
import ./tokens { Unit }

// A span of the view, and the span of the edited view that took its place.
pub data Change { before: Span, after: Span }

// The two texts that are being compared.
pub data Views { before: Str, after: Str }

// A change that replaces all of the view.
pub fn Views.whole(self) -> Change {
  Change {
    before: Span { start: 0, end: @before.size },
    after: Span { start: 0, end: @after.size },
  }
}

// Splits a change into smaller ones, around the units that its two sides have in common.
pub fn Views.split(self, change: Change, unit: Unit) -> List<Change> {
  if change.is_one_sided() { return [change] }

  removed = tokens.units(@before, change.before, unit)
  added = tokens.units(@after, change.after, unit)
  var found = List<Change>(), rest = change
  for (i, j) in matching.pairs(texts(@before, removed), texts(@after, added)) {
    same = Change { before: removed[i], after: added[j] }
    if @differ_in(rest.up_to(same)) { found.push(rest.up_to(same)) }
    rest = rest.past(same)
  }

  if @differ_in(rest) { found.push(rest) }
  found
}

// Words are matched first, or a few spaces that happen to line up would outweigh one.
pub fn Views.split_by_words(self, change: Change) -> List<Change> {
  @split(change, :word).flat_map(part => @split_by_tokens(part))
}

// Gives each respelled word a change of its own, and splits what's between them by its tokens.
pub fn Views.split_by_tokens(self, change: Change) -> List<Change> {
  if change.is_one_sided() { return [change] }

  removed = tokens.units(@before, change.before, :word)
  added = tokens.units(@after, change.after, :word)
  var parts = List<Change>(), rest = change
  for (i, j) in respellings.pairs(texts(@before, removed), texts(@after, added)) {
    word = Change { before: removed[i], after: added[j] }
    parts.extend([rest.up_to(word), word])
    rest = rest.past(word)
  }

  parts.push(rest)
  parts.filter(part => @differ_in(part)).flat_map(part => @split(part, :token))
}

fn texts(text: Str, spans: [Span]) -> List<Str> {
  from text

  spans.map(span => span.text_in(text))
}

pub fn Views.differ_in(self, change: Change) -> Bool {
  change.before.text_in(@before) != change.after.text_in(@after)
}

// Leaves out what the two sides of a change start and end with, in whole graphemes.
pub fn Views.trimmed(self, change: Change) -> Change {
  if change.is_one_sided() { return change }

  removed = unicode.graphemes(change.before.text_in(@before)).list()
  added = unicode.graphemes(change.after.text_in(@after)).list()
  (head_count, tail_count) = matching.shared_ends(removed, added)
  head = removed.first_items(head_count).sum(grapheme => grapheme.size)
  tail = removed.last_items(tail_count).sum(grapheme => grapheme.size)
  Change { before: change.before.inset(head, tail), after: change.after.inset(head, tail) }
}

// Whether the change only inserts, or only deletes.
pub fn Change.is_one_sided(self) -> Bool { @before.is_empty() or @after.is_empty() }

pub fn Change.shifted(self, distance: Int) -> Change {
  Change { before: @before.inset(distance, -distance), after: @after.inset(distance, -distance) }
}

// The change that runs from the start of this one to the end of a later one.
pub fn Change.through(self, last: Change) -> Change {
  Change { before: @before.through(last.before), after: @after.through(last.after) }
}

// The parts of the change on each side of one that's inside it.
fn Change.up_to(self, inner: Change) -> Change {
  Change { before: @before.up_to(inner.before), after: @after.up_to(inner.after) }
}

fn Change.past(self, inner: Change) -> Change {
  Change { before: @before.past(inner.before), after: @after.past(inner.after) }
}
