// When neighboring paragraphs are rewritten, a word or a space of one can match another's by
// chance. The changes would then move the line break between them, which would get the edit refused
// or carry text out of its block. This compares such lines one for one instead.

part proofs/lines

must only panic explicitly

import ./changes {
  Change, Comparison, Point, Views, differ_by_join, differ_by_sizes, differ_by_skip, next_start,
}
import ./excerpts { Excerpt }
import ./line_edges { break_count, breaks_in, line_spans }
import ./moves
import ./sliding
import ./splitting { split_each }
import ./tokens

// Lines that have shifted aren't compared one for one. They're returned with the changes, in no
// order and perhaps twice. `compare_line` finds the changes in one line.
pub fn kept_apart(
  excerpt: Excerpt,
  views: Views,
  changes: [Change],
  whole: Change,
  compare_line: fn(Excerpt, Views, Change) -> List<Change>,
) -> Comparison {
  proved require views.differ_by(changes, whole.start(), whole.end())
  proved require views.differ_by([whole], views.whole().start(), views.whole().end())
  claim views.differ_by(result.changes, whole.start(), whole.end())

  common = moves.common_lines(views.before)
  if views.before.count("\n") != views.after.count("\n") {
    return by_groups(excerpt, views, changes, whole, common, :to_untouched_line, compare_line)
  }

  // Each line probably stands for its counterpart. But one may have been added and another deleted,
  // so the groups that are left get a second try.
  tried = by_groups(excerpt, views, changes, whole, common, :far, compare_line)
  retried =
    by_groups(excerpt, views, tried.changes, whole, common, :to_untouched_line, compare_line)
  Comparison { changes: retried.changes, shifted: tried.shifted + retried.shifted }
}

// How far a group of changes may run.
type Reach = far | to_untouched_line

fn by_groups(
  excerpt: Excerpt,
  views: Views,
  changes: [Change],
  _whole: Change,
  common: Set<Str>,
  reach: Reach,
  compare_line: fn(Excerpt, Views, Change) -> List<Change>,
) -> Comparison {
  spec first = _whole.start()
  spec last = _whole.end()
  proved require views.differ_by(changes, first, last)
  proved require views.differ_by(changes, views.whole().start(), views.whole().end())
  claim views.differ_by(result.changes, first, last)

  var done = List<Change>(), shifted = List<Change>(), start = 0, surplus = 0

  // Each group runs from a change that adds or removes line breaks to the one that makes up for it.
  // If lines were really added or removed, there may be no such change, so an untouched line can
  // end it.
  for index, change in changes {
    invariant 0 <= start <= index and views.differ_by(done, first, next_start(changes, start, last))
    invariant surplus
      == surplus_at(views, next_start(changes, index, last))
        - surplus_at(views, next_start(changes, start, last))

    if reach is :to_untouched_line
        and start < index
        and has_whole_line(views, changes[index - 1], change) {
      proof differ_by_join(
        views,
        done,
        changes[start..index],
        first,
        changes[start].start(),
        change.start(),
      )
      done.extend(changes[start..index])
      start = index
      surplus = 0
    }

    spec next = next_start(changes, index + 1, last)
    proof surplus_grows(views, change.start(), change.end())
    proof surplus_grows(views, change.end(), next)
    surplus += break_count(change.after.text_in(views.after))
    surplus -= break_count(change.before.text_in(views.before))
    if surplus == 0 {
      is_across_blocks = any i in start..index + 1 { joins_blocks(excerpt, views, changes, i) }
      best = best_for_group(
        excerpt,
        views,
        changes[start..index + 1],
        is_across_blocks,
        common,
        compare_line,
      )
      proof differ_by_join(views, done, best.changes, first, changes[start].start(), change.end())
      proof differ_by_skip(views, done + best.changes, first, change.end(), next)
      done.append(best.changes)
      shifted.append(best.shifted)
      start = index + 1
    }
  }

  proof differ_by_join(views, done, changes[start..], first, next_start(changes, start, last), last)
  done.extend(changes[start..])
  Comparison { changes: done, shifted }
}

// Whether there's an untouched line between two changes.
fn has_whole_line(views: Views, first: Change, second: Change) -> Bool {
  proved require views.has(first), views.has(second), first.before.end <= second.before.start

  views.before[first.before.end..second.before.start].count("\n") >= 2
}

// Whether one of the changes removes a line break that's between two blocks, or takes a locked
// piece with it. Deleting a block's last line doesn't, since that can take the break before it.
fn joins_blocks(excerpt: Excerpt, views: Views, changes: [Change], index: Size) -> Bool {
  proved require views.differ_by(changes, views.whole().start(), views.whole().end())
  proved require index < changes.size

  if not removes_line_break(views, changes[index]) { return false }

  removed = sliding.settled(excerpt, views, changes, index).before
  excerpt.is_locked(removed) or any at in removed.start..removed.end {
    views.before[at] == '\n' and excerpt.is_beside_block_edge(at)
  }
}

fn removes_line_break(views: Views, change: Change) -> Bool {
  proved require views.has(change)

  change.before.text_in(views.before).has('\n')
}

fn best_for_group(
  excerpt: Excerpt,
  views: Views,
  group: [Change],
  is_across_blocks: Bool,
  common: Set<Str>,
  compare_line: fn(Excerpt, Views, Change) -> List<Change>,
) -> Comparison {
  proved require group.size > 0
  spec first = group[0].start()
  spec last = group[group.size - 1].end()
  proved require views.differ_by(group, first, last),
    surplus_at(views, first) == surplus_at(views, last)
  claim views.differ_by(result.changes, first, last)

  if not group.any(change => removes_line_break(views, change)) {
    return Comparison { changes: group }
  }

  proof differ_by_sizes(views, group, first, last)
  whole = group[0].through(group[group.size - 1])
  shifted = moves.shifted_lines(views, whole)
  if shifted.size > 0 or moves.has_moved_lines(views, whole, common) {
    return Comparison { changes: group, shifted }
  }

  pairs = line_for_line(views, whole)
  by_line = split_each(excerpt, views, pairs, whole, compare_line)

  // If this takes far more rewriting, the text really has moved from one line to another. That's
  // usual when a paragraph is wrapped again, but seldom crosses a block's edge. There, replacing a
  // word in each line isn't counted, since a column of short values often lines up by chance.
  cost = words_rewritten(views, group)
  limit = if is_across_blocks { 2 * cost + 2 * pairs.size } else { cost + cost / 4 }
  Comparison { changes: if words_rewritten(views, by_line) <= limit { by_line } else { group } }
}

// Pairs each line of a change with its counterpart, given that its two sides have as many.
fn line_for_line(views: Views, whole: Change) -> List<Change> {
  proved require views.has(whole)
  proved require surplus_at(views, whole.start()) == surplus_at(views, whole.end())
  claim views.differ_by(result, whole.start(), whole.end())

  proof surplus_grows(views, whole.start(), whole.end())
  removed = line_spans(views.before, whole.before)
  added = line_spans(views.after, whole.after)
  List.filled_by(removed.size, i => Change { before: removed[i], after: added[i] })
}

fn words_rewritten(views: Views, changes: [Change]) -> Int {
  proved require changes.size == 0
    or views.differ_by(changes, changes[0].start(), changes[changes.size - 1].end())
  claim 0 <= result <= views.before.size + views.after.size

  var count = 0
  for index, change in changes {
    spec done = if index == 0 { Point { before: 0, after: 0 } } else { changes[index - 1].end() }

    invariant 0 <= count <= done.before + done.after

    count += tokens.units(views.before, change.before, :bare_word).size
    count += tokens.units(views.after, change.after, :bare_word).size
  }

  count
}
