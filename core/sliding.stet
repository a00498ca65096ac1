// Where text repeats, a change can slide along it and still give the same result. To shorten
// "a big dog", you can delete "big " or " big". This chooses among those positions.

must only panic explicitly

import ./changes { Change, Point, Views, next_start, replaced_size }
import ./excerpts { Excerpt }
import ./line_edges { first_line_size, inserts_whole_lines, last_line_size }
import ./tokens

// Joins each two parts of a change that can slide until they meet. Without that, fixing "teh the"
// could be taken for deleting the first word and adding a third, which would move the second one's
// markup.
pub fn joined(excerpt: Excerpt, views: Views, parts: [Change], _whole: Change) -> List<Change> {
  proved require views.differ_by(parts, _whole.start(), _whole.end())
  claim views.differ_by(result, _whole.start(), _whole.end())

  var done = List<Change>()
  for index, change in parts {
    invariant views.differ_by(done, _whole.start(), next_start(parts, index, _whole.end()))

    spec next = next_start(parts, index + 1, _whole.end())
    var current = change
    while done.last() is some(previous)
        and meeting(excerpt, views, previous, current) is some(both) {
      invariant views.differ_by(done, _whole.start(), current.start())
      invariant views.has(current) and views.agree(current.end(), next)

      current = both
      _ = done.pop()
    }

    done.push(current)
  }

  done
}

// The change that two make up, if one of them can slide over all the text between them.
fn meeting(excerpt: Excerpt, views: Views, first: Change, second: Change) -> Change? {
  proved require views.has(first), views.has(second), views.agree(first.end(), second.start())
  claim if result is some(both) { views.differ_by([both], first.start(), second.end()) }

  gap = second.before.start - first.before.end
  if can_slide(excerpt, views, second, -gap) { return first.through(second.shifted(-gap)) }
  if can_slide(excerpt, views, first, gap) { return first.shifted(gap).through(second) }
  none
}

// The text that it slides over must be unchanged, and it can't end up in the middle of a word,
// unless that's at a footnote mark.
fn can_slide(excerpt: Excerpt, views: Views, change: Change, distance: Int) -> Bool {
  proved require views.has(change)
  proved require distance + min(change.before.start, change.after.start) >= 0
  proved require change.before.end + distance <= views.before.size
    and change.after.end + distance <= views.after.size
  claim if result {
    moved = change.shifted(distance)
    views.has(moved)
      and if distance < 0 {
        views.agree(moved.end(), change.end())
      } else {
        views.agree(change.start(), moved.start())
      }
  }

  moved = change.shifted(distance)
  (before_at, after_at) = if distance < 0 {
    (moved.before.end, moved.after.end)
  } else {
    (change.before.start, change.after.start)
  }

  uncovered = views.before.bytes[before_at..before_at + distance.abs()]
  views.after.bytes[after_at..].starts_with(uncovered)
    and (has_whole_tokens(views, moved)
      or (distance < 0 and views.has(moved) and excerpt.starts_footnote(moved.before.end)))
}

fn has_whole_tokens(views: Views, change: Change) -> Bool {
  tokens.are_whole(views.before, change.before) and tokens.are_whole(views.after, change.after)
}

// Slides each insertion and deletion to where it disturbs the fewest pieces.
pub fn settle(excerpt: Excerpt, views: Views, edit changes: List<Change>) {
  proved require views.differ_by(changes, views.whole().start(), views.whole().end())
  claim views.differ_by(changes, views.whole().start(), views.whole().end())
  claim replaced_size(changes) == replaced_size(old changes)

  for index in 0..changes.size { changes[index] = settled(excerpt, views, changes, index) }
}

// Where one of the changes belongs, between its neighbors.
pub fn settled(excerpt: Excerpt, views: Views, changes: [Change], index: Size) -> Change {
  proved require views.differ_by(changes, views.whole().start(), views.whole().end())
  proved require index < changes.size

  if not changes[index].is_one_sided() { return changes[index] }

  low = if index == 0 { 0 } else { changes[index - 1].before.end }
  high = changes.get(index + 1)?.before.start else views.before.size
  best = best_position(excerpt, views, changes[index], low, high)
  if best.before.is_empty() { as_whole_lines(excerpt, views, best, low, high) } else { best }
}

// A new line that starts or ends as its neighbor does is found in the middle of that one. There it
// would take the tags that are on those words, so it's moved to the neighbor's edge.
fn as_whole_lines(excerpt: Excerpt, views: Views, change: Change, low: Size, high: Size) -> Change {
  spec start = Point { before: low, after: low + change.after.start - change.before.start }
  spec end = Point { before: high, after: high + change.after.end - change.before.end }
  proved require views.has(change),
    change.before.is_empty(),
    views.agree(start, change.start()),
    views.agree(change.end(), end)
  claim views.has(result), views.agree(start, result.start()), views.agree(result.end(), end)
  claim result.before.is_empty()

  inserted = change.after.text_in(views.after)
  if not inserted.has('\n') or inserts_whole_lines(views.before, change.before.start, inserted) {
    return change
  }

  earlier = views.before.bytes[low..change.before.start]
  later = views.before.bytes[change.before.end..high]
  for distance in [-last_line_size(earlier), first_line_size(later)] {
    moved = change.shifted(distance)
    if can_slide(excerpt, views, change, distance)
        and inserts_whole_lines(views.before, moved.before.start, moved.after.text_in(views.after))
        and excerpt.has_inline_tag(moved.before.around(change.before)) {
      return moved
    }
  }

  change
}

fn best_position(excerpt: Excerpt, views: Views, change: Change, low: Size, high: Size) -> Change {
  spec start = Point { before: low, after: low + change.after.start - change.before.start }
  spec end = Point { before: high, after: high + change.after.end - change.before.end }
  proved require views.has(change),
    views.agree(start, change.start()),
    views.agree(change.end(), end)
  claim views.has(result), views.agree(start, result.start()), views.agree(result.end(), end)
  claim result.before.size() == change.before.size()

  var best = change, best_cost = disturbance(excerpt, change), moved = change
  if best_cost == (0, 0) { return change }

  while moved.before.start > low
      and views.before[moved.before.end - 1] == views.after[moved.after.end - 1] {
    moved = moved.shifted(-1)
  }

  loop {
    invariant views.agree(start, moved.start()) and views.agree(moved.end(), end)

    cost = disturbance(excerpt, moved)
    if cost < best_cost and has_whole_tokens(views, moved) {
      best = moved
      best_cost = cost
    }

    if moved.before.end == high { break }
    if views.before[moved.before.start] != views.after[moved.after.start] { break }
    moved = moved.shifted(1)
  }

  best
}

// A locked piece counts first, since changing one gets the edit refused.
fn disturbance(excerpt: Excerpt, change: Change) -> (Int, Int) {
  proved require change.before.end <= Size.max_items()

  (if excerpt.is_locked(change.before) { 1 } else { 0 }, excerpt.disturbed_count(change.before))
}
