// Finds the changes that were made to a view. There are often many ways to explain an edit, and
// this looks for the one that leaves the markup with the text that it belongs to.
//
// The comparison's steps are all called from this file, in this order:
// 1. `by_words` splits the text that differs around the words that stay.
// 2. `between_words` splits what's left at footnote marks, then at respelled words, and then around
//    the spaces and signs that stay. Parts that can slide together are joined, and split again.
// 3. `by_lines` goes through those two steps again, for lines that they've mixed up.
// 4. `find_changes` slides each insertion and deletion to its best place, and out of tags.
// 5. `narrowed` and `by_letters` split each replacement around the letters that stay.

must only panic explicitly

import ./additions
import ./changes {
  Change, Comparison, Views, all_relocated, differ_by_sizes, relocated_if_inside, replaced_size,
}
import ./excerpts { Excerpt }
import ./footnotes
import ./layout { Layout }
import ./lines
import ./replacements
import ./sliding
import ./splitting { around_same, split_each }
import ./tokens

// Compares only the text in `whole`, so no change can slide out of there. Whether a line shifted
// may not show in that text, so `known` has those that were found in a longer one. All of the lists
// are in order.
pub fn within(layout: Layout, views: Views, whole: Change, known: [Change] = []) -> Comparison {
  proved require views.has(whole)
  claim views.differ_by(result.changes, whole.start(), whole.end())
  claim replaced_size(result.changes) <= splitting.differing(views.within(whole)).before.size()

  if not views.differ_in(whole) { return Comparison {} }

  part = views.within(whole)
  later = known[known.partition_point(line => line.before.start < whole.before.start)..]
  inside = later[..later.partition_point(line => line.before.end <= whole.before.end)]
  shifted = relocated_if_inside(inside, whole, part.whole())
  found = find_changes(Excerpt { layout, start: whole.before.start }, part, shifted)
  Comparison {
    changes: all_relocated(found.changes, part, part.whole(), views, whole),
    shifted: relocated_if_inside(found.shifted, part.whole(), whole),
  }
}

// Between the changes, the view and the edited view are the same.
fn find_changes(excerpt: Excerpt, views: Views, known: [Change]) -> Comparison {
  claim views.differ_by(result.changes, views.whole().start(), views.whole().end())
  claim replaced_size(result.changes) <= splitting.differing(views).before.size()

  var found = by_lines(excerpt, views, known)
  sliding.settle(excerpt, views, edit found.changes)
  found.changes = additions.outside_tags(excerpt, views, found.changes)
  found.changes = split_each(excerpt, views, found.changes, views.whole(), narrowed)
  found
}

// Words are matched first, or a few spaces that happen to line up would outweigh one.
fn by_words(excerpt: Excerpt, views: Views, change: Change) -> List<Change> {
  require views.has(change)
  claim views.differ_by(result, change.start(), change.end())

  var parts = around_same(views, change, :bare_word)
  if footnotes.may_be_cut_off(excerpt, views, parts) {
    parts = around_same(views, change, :bare_word, footnotes.starts(excerpt, views, change))
  }

  parts = between_words(excerpt, views, parts, change)
  parts = sliding.joined(excerpt, views, parts, change)

  // Two parts that were joined may have tokens in common.
  between_words(excerpt, views, parts, change)
}

// Splits the parts of `whole` that lie between the words that stay.
fn between_words(excerpt: Excerpt, views: Views, parts: [Change], whole: Change) -> List<Change> {
  proved require views.differ_by(parts, whole.start(), whole.end())
  claim views.differ_by(result, whole.start(), whole.end())

  var found = split_each(excerpt, views, parts, whole, footnotes.cut)
  found = split_each(excerpt, views, found, whole, splitting.at_respelled_words)
  split_each(excerpt, views, found, whole, around_same_signs)
}

// Splits a change around the spaces and signs that stay, unless that parts a word from its tags.
fn around_same_signs(excerpt: Excerpt, views: Views, change: Change) -> List<Change> {
  require views.has(change)
  claim views.differ_by(result, change.start(), change.end())

  parts = around_same(views, change, :token)
  words = replacements.word_for_word(excerpt, views, change, parts) else return parts
  split_each(excerpt, views, views.cut_at(change, words), change, (_, both, part) => {
    around_same(both, part, :token)
  })
}

// Finds the changes by words, but keeps each line's text together where it can. `known` has any
// lines that are already known to have shifted.
fn by_lines(excerpt: Excerpt, views: Views, known: [Change]) -> Comparison {
  spec start = views.whole().start()
  spec end = views.whole().end()
  claim views.differ_by(result.changes, start, end)
  claim replaced_size(result.changes) <= splitting.differing(views).before.size()

  differing = splitting.differing(views)
  guessed = by_words(excerpt, views, differing)
  found = with_lines_apart(excerpt, views, guessed, differing)
  proof differ_by_sizes(views, found.changes, differing.start(), differing.end())
  if known.is_empty() and found.shifted.is_empty() { return found }

  // A word of a shifted line may have been matched with one of the line that's now in its place.
  shifted = (known + found.shifted).sorted_by(line => line.before.start)
  followed = around_shifted_lines(excerpt, views, shifted)
  proof differ_by_sizes(views, followed, start, end)
  is_small = followed.sum(change => change.before.size()) <= differing.before.size()
  Comparison { changes: if is_small { followed } else { found.changes }, shifted }
}

// Compares each shifted line with what it became, and the text between them by itself. Of two that
// traded places, only the first is followed.
fn around_shifted_lines(excerpt: Excerpt, views: Views, shifted: [Change]) -> List<Change> {
  claim views.differ_by(result, views.whole().start(), views.whole().end())

  parts = views.cut_at(views.whole(), shifted)
  guessed = split_each(excerpt, views, parts, views.whole(), by_words)

  // Only the changes are wanted. A shifted line that's found here is either one of those that were
  // given, or one that `guessed` didn't follow, and there's no further round to follow it in.
  with_lines_apart(excerpt, views, guessed, views.whole()).changes
}

// Compares by words again, in lines that the changes mix up. lines.stet is proved once for each
// call that passes it a function, so there's just this one.
fn with_lines_apart(
  excerpt: Excerpt,
  views: Views,
  guessed: [Change],
  whole: Change,
) -> Comparison {
  proved require views.differ_by(guessed, whole.start(), whole.end())
  proved require views.differ_by([whole], views.whole().start(), views.whole().end())
  claim views.differ_by(result.changes, whole.start(), whole.end())

  lines.kept_apart(excerpt, views, guessed, whole, by_words)
}

// Narrows a change to the letters that differ, so that the tags and escapes among the others stay
// where they are.
fn narrowed(excerpt: Excerpt, views: Views, change: Change) -> List<Change> {
  require views.has(change)
  claim views.differ_by(result, change.start(), change.end())

  if excerpt.disturbed_count(change.before) == 0 { return [splitting.trimmed(views, change)] }

  parts = splitting.token_for_token(views, change) else [change]
  split_each(excerpt, views, parts, change, by_letters)
}

// Unrelated phrases share letters by chance, and keeping those would leave tags in the middle of
// words. So letters are only matched up if most of them survive.
fn by_letters(excerpt: Excerpt, views: Views, change: Change) -> List<Change> {
  require views.has(change)
  claim views.differ_by(result, change.start(), change.end())

  narrow = around_same(views, change, :grapheme)
  proof differ_by_sizes(views, narrow, change.start(), change.end())
  kept = change.before.size() - narrow.sum(part => part.before.size())
  if 2 * kept > max(change.before.size(), change.after.size()) {
    return split_each(excerpt, views, narrow, change, replacements.with_extensions)
  }

  is_one_token = tokens.units(views.before, change.before, :token).size == 1
  [if is_one_token { splitting.trimmed(views, change) } else { change }]
}
