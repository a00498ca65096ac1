// Finds the changes that were made to a view. There are often many ways to explain an edit, and
// this looks for the one that leaves the markup with the text that it belongs to.

must only panic explicitly

import ./additions
import ./changes { Change, Views, differ_by_sizes, moved, replaced_size, split_each }
import ./excerpts { Excerpt }
import ./layout { Layout }
import ./lines
import ./replacements
import ./sliding
import ./tokens

// Returns the changes in order. Between them, the view and the edited view are the same. `shifted`
// has any lines that are known to have shifted, in order, and gets those that are found.
pub fn find_changes(excerpt: Excerpt, views: Views, edit shifted: List<Change>) -> List<Change> {
  spec start = views.whole().start()
  spec end = views.whole().end()
  claim views.differ_by(result, start, end)
  claim replaced_size(result) <= views.differing().before.size()

  var found = by_lines(excerpt, views, edit shifted)
  sliding.settle(excerpt, views, edit found)
  found = additions.outside_tags(excerpt, views, found)
  split_each(excerpt, views, found, views.whole(), refined)
}

// Some changes, and the old and new spans of the lines that shifted. Each list is in order.
pub data Comparison { changes: List<Change> = [], shifted: List<Change> = [] }

// Compares only the text in `whole`, so no change can slide out of there. Whether a line shifted
// may not show in that text, so `known` has those that were found in a longer one.
pub fn within(layout: Layout, views: Views, whole: Change, known: [Change] = []) -> Comparison {
  proved require views.has(whole)
  claim views.differ_by(result.changes, whole.start(), whole.end())
  claim replaced_size(result.changes) <= views.within(whole).differing().before.size()

  if not views.differ_in(whole) { return Comparison {} }

  part = views.within(whole)
  later = known[known.partition_point(line => line.before.start < whole.before.start)..]
  inside = later[..later.partition_point(line => line.before.end <= whole.before.end)]
  var shifted = inside.filter_map(line => line.carried(whole, part.whole()))
  found = find_changes(Excerpt { layout, start: whole.before.start }, part, edit shifted)
  Comparison {
    changes: moved(found, part, part.whole(), views, whole),
    shifted: shifted.filter_map(line => line.carried(part.whole(), whole)),
  }
}

// Finds the changes by words, but keeps each line's text together where it can.
fn by_lines(excerpt: Excerpt, views: Views, edit shifted: List<Change>) -> List<Change> {
  spec start = views.whole().start()
  spec end = views.whole().end()
  claim views.differ_by(result, start, end)
  claim replaced_size(result) <= views.differing().before.size()

  differing = views.differing()
  guessed = sliding.split_and_joined(excerpt, views, differing)
  found = lines.kept_apart(excerpt, views, guessed, differing, edit shifted)
  proof differ_by_sizes(views, found, differing.start(), differing.end())
  if shifted.is_empty() { return found }

  // A word of a shifted line may have been matched with one of the line that's now in its place.
  shifted.sort_by(line => line.before.start)
  pinned = around_lines(excerpt, views, shifted)
  var again = List<Change>()
  better = lines.kept_apart(excerpt, views, pinned, views.whole(), edit again)
  proof differ_by_sizes(views, better, start, end)
  if better.sum(change => change.before.size()) <= differing.before.size() { better } else { found }
}

// Compares each of some lines with what it became, and the text between them by itself. Of two that
// traded places, only the first is followed.
fn around_lines(excerpt: Excerpt, views: Views, shifted: [Change]) -> List<Change> {
  spec start = views.whole().start()
  spec end = views.whole().end()
  claim views.differ_by(result, start, end)

  parts = views.cut_at(views.whole(), shifted)
  split_each(excerpt, views, parts, views.whole(), sliding.split_and_joined)
}

// Narrows a change to the letters that differ, so that the tags and escapes among the others stay
// where they are.
fn refined(excerpt: Excerpt, views: Views, change: Change) -> List<Change> {
  require views.has(change)
  claim views.differ_by(result, change.start(), change.end())

  if excerpt.disturbed_count(change.before) == 0 { return [views.trimmed(change)] }

  parts = token_for_token(views, change) else [change]
  split_each(excerpt, views, parts, change, by_letter)
}

// If the two sides have tokens of the same classes in the same order, as `"teh"` and `“the”` do,
// pairs each token with its counterpart.
fn token_for_token(views: Views, change: Change) -> List<Change>? {
  require views.has(change)
  claim if result is some(parts) { views.differ_by(parts, change.start(), change.end()) }

  removed = tokens.units(views.before, change.before, :token)
  added = tokens.units(views.after, change.after, :token)
  removed_classes = removed.map(span => tokens.first_class(span.text_in(views.before)))
  added_classes = added.map(span => tokens.first_class(span.text_in(views.after)))
  if removed_classes != added_classes { return none }

  List.filled_by(removed.size, i => Change { before: removed[i], after: added[i] })
}

// Unrelated phrases share letters by chance, and keeping those would leave tags in the middle of
// words. So letters are only matched up if most of them survive.
fn by_letter(excerpt: Excerpt, views: Views, change: Change) -> List<Change> {
  require views.has(change)
  claim views.differ_by(result, change.start(), change.end())

  narrow = views.split(change, :grapheme)
  proof differ_by_sizes(views, narrow, change.start(), change.end())
  kept = change.before.size() - narrow.sum(part => part.before.size())
  if 2 * kept > max(change.before.size(), change.after.size()) {
    return split_each(excerpt, views, narrow, change, replacements.with_extensions)
  }

  is_one_token = tokens.units(views.before, change.before, :token).size == 1
  [if is_one_token { views.trimmed(change) } else { change }]
}
