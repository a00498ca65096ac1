// Lemmas for building one list of changes from others.

part of changes

// Where the change at this index starts, or `end` if there are no more.
pub spec fn next_start(changes: [Change], index: Int, end: Point) -> Point {
  if 0 <= index < changes.size { changes[index].start() } else { end }
}

// The changes still hold up to a later point, if the texts agree that far.
pub proof fn differ_by_skip(
  views: Views,
  changes: [Change],
  start: Point,
  middle: Point,
  end: Point,
) {
  require views.differ_by(changes, start, middle), views.agree(middle, end)

  claim views.differ_by(changes, start, end)
}

pub proof fn differ_by_join(
  views: Views,
  first: [Change],
  second: [Change],
  start: Point,
  middle: Point,
  end: Point,
) {
  require views.differ_by(first, start, middle), views.differ_by(second, middle, end)

  claim views.differ_by(first + second, start, end)
}

// The next change can be added, or left out if its two sides are the same.
pub proof fn differ_by_push(views: Views, changes: [Change], start: Point, next: Change) {
  require views.differ_by(changes, start, next.start()), views.has(next)
  claim views.differ_by(changes + [next], start, next.end())
  claim if views.agree(next.start(), next.end()) { views.differ_by(changes, start, next.end()) }
}

// One step of a loop that puts parts in place of each change.
pub proof fn differ_by_parts(
  views: Views,
  changes: [Change],
  index: Int,
  done: [Change],
  parts: [Change],
  start: Point,
  end: Point,
) {
  require views.differ_by(changes, start, end), 0 <= index < changes.size
  require views.differ_by(done, start, changes[index].start())
  require views.differ_by(parts, changes[index].start(), changes[index].end())
  claim views.differ_by(done + parts, start, next_start(changes, index + 1, end))

  differ_by_join(views, done, parts, start, changes[index].start(), changes[index].end())
}

// A run of the changes holds for its own part of the texts.
pub proof fn differ_by_slice(
  views: Views,
  changes: [Change],
  start: Point,
  end: Point,
  first: Int,
  next: Int,
) {
  require views.differ_by(changes, start, end), 0 <= first <= next <= changes.size
  claim views.differ_by(
    changes[first..next],
    next_start(changes, first, end),
    next_start(changes, next, end),
  )
  claim first == next
    or views.differ_by(changes[first..next], changes[first].start(), changes[next - 1].end())
}

// The changes are in order, and take up no more room than there is.
pub proof fn differ_by_sizes(views: Views, changes: [Change], start: Point, end: Point) {
  require views.differ_by(changes, start, end)
  claim replaced_size(changes) <= end.before - start.before
  claim start.before <= end.before and start.after <= end.after

  if changes.last() is some(last) {
    differ_by_sizes(views, changes[..changes.size - 1], start, last.start())
  }
}

// The first few changes hold for a text that has those made, and then the rest of the view.
pub proof fn differ_by_prefix(views: Views, changes: [Change], count: Int, text: Str) {
  require views.differ_by(changes, views.whole().start(), views.whole().end()),
    0 < count <= changes.size

  require text.size <= Size.max_items()

  spec last = changes[count - 1]
  spec partly = Views { before: views.before, after: text }

  require text.bytes == views.after.bytes[..last.after.end] + views.before.bytes[last.before.end..]

  claim partly.differ_by(changes[..count], partly.whole().start(), partly.whole().end())

  prove every i in 0..count { changes[i].after.end <= last.after.end }
}

// Whether two changes, each in its own views, replace the same text with the same text.
pub spec fn are_copies(views: Views, change: Change, other_views: Views, other: Change) -> Bool {
  views.has(change)
    and other_views.has(other)
    and spans.are_same(
      views.before, change.before.start, change.before.end, other_views.before, other.before.start,
      other.before.end,
    )
    and spans.are_same(
      views.after, change.after.start, change.after.end, other_views.after, other.after.start,
      other.after.end,
    )
}

// Every change lies between the two points.
pub proof fn differ_by_inside(views: Views, changes: [Change], start: Point, end: Point) {
  require views.differ_by(changes, start, end)
  claim start.before <= end.before and start.after <= end.after
  claim every change in changes {
    start.before <= change.before.start
      and change.before.end <= end.before
      and start.after <= change.after.start
      and change.after.end <= end.after
  }

  if changes.last() is some(last) {
    differ_by_inside(views, changes[..changes.size - 1], start, last.start())
  }
}

proof fn differ_by_relocated(
  changes: [Change],
  views: Views,
  whole: Change,
  copies: [Change],
  other_views: Views,
  other: Change,
) {
  spec before = other.before.start - whole.before.start
  spec after = other.after.start - whole.after.start

  require views.differ_by(changes, whole.start(), whole.end()),
    are_copies(views, whole, other_views, other)
  require copies.size == changes.size
  require every i, change in changes {
    copies[i].before.start == change.before.start + before
      and copies[i].before.end == change.before.end + before
      and copies[i].after.start == change.after.start + after
      and copies[i].after.end == change.after.end + after
  }

  claim other_views.differ_by(copies, other.start(), other.end())

  differ_by_inside(views, changes, whole.start(), whole.end())
}
