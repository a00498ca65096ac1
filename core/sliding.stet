// Where text repeats, a change can slide along it and still give the same result. To shorten
// "a big dog", you can delete "big " or " big". This chooses among those positions.
import ./changes { Change, Views }
import ./layout { Layout }
import ./tokens

// Joins each two changes that can slide until they meet. Without this, fixing "teh the" could be
// taken for deleting the first word and adding a third, which would move the second one's markup.
pub fn joined(views: Views, changes: [Change]) -> List<Change> {
  var done = List<Change>()
  for change in changes {
    var current = change
    while done.last() is some(previous) and meeting(views, previous, current) is some(both) {
      current = both
      _ = done.pop()
    }

    done.push(current)
  }

  // Two changes that were joined may have tokens in common.
  done.flat_map(change => views.split_by_tokens(change))
}

// The change that two make up, if one of them can slide over all the text between them.
fn meeting(views: Views, first: Change, second: Change) -> Change? {
  gap = second.before.start - first.before.end
  if can_slide(views, second, -gap) { return first.through(second.shifted(-gap)) }
  if can_slide(views, first, gap) { return first.shifted(gap).through(second) }
  none
}

// The text that it slides over must be unchanged, and it can't end up in the middle of a word.
fn can_slide(views: Views, change: Change, distance: Int) -> Bool {
  moved = change.shifted(distance)
  (before_at, after_at) = if distance < 0 {
    (moved.before.end, moved.after.end)
  } else {
    (change.before.start, change.after.start)
  }

  uncovered = views.before.bytes[before_at..before_at + distance.abs()]
  views.after.bytes[after_at..].starts_with(uncovered) and has_whole_tokens(views, moved)
}

fn has_whole_tokens(views: Views, change: Change) -> Bool {
  tokens.are_whole(views.before, change.before) and tokens.are_whole(views.after, change.after)
}

// Slides each insertion and deletion to where it disturbs the fewest pieces.
pub fn settle(layout: Layout, views: Views, edit changes: List<Change>) {
  for index in 0..changes.size {
    if not changes[index].is_one_sided() { continue }

    low = if index == 0 { 0 } else { changes[index - 1].before.end }
    high = changes.get(index + 1)?.before.start else views.before.size
    changes[index] = best_position(layout, views, changes[index], low, high)
  }
}

fn best_position(layout: Layout, views: Views, change: Change, low: Size, high: Size) -> Change {
  var best = change, best_cost = disturbance(layout, change), moved = change
  if best_cost == (0, 0) { return change }

  while moved.before.start > low
      and views.before[moved.before.end - 1] == views.after[moved.after.end - 1] {
    moved = moved.shifted(-1)
  }

  loop {
    cost = disturbance(layout, moved)
    if cost < best_cost and has_whole_tokens(views, moved) {
      best = moved
      best_cost = cost
    }

    if moved.before.end == high { break }
    if views.before[moved.before.start] != views.after[moved.after.start] { break }
    moved = moved.shifted(1)
  }

  best
}

// A locked piece counts first, since changing one gets the edit refused.
fn disturbance(layout: Layout, change: Change) -> (Int, Int) {
  (if layout.is_locked(change.before) { 1 } else { 0 }, layout.disturbed_by(change.before).size())
}
