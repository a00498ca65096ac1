// Lemmas for moving changes from one pair of texts to another.

part of plans

// Whether two changes, each in its own views, replace the same text with the same text.
spec fn are_copies(views: Views, change: Change, other_views: Views, other: Change) -> Bool {
  views.has(change)
    and other_views.has(other)
    and spans.are_same(
      views.before, change.before.start, change.before.end, other_views.before, other.before.start,
      other.before.end,
    )
    and spans.are_same(
      views.after, change.after.start, change.after.end, other_views.after, other.after.start,
      other.after.end,
    )
}

// Every change lies between the two points.
proof fn differ_by_inside(views: Views, changes: [Change], start: Point, end: Point) {
  require views.differ_by(changes, start, end)
  claim start.before <= end.before and start.after <= end.after
  claim every change in changes {
    start.before <= change.before.start
      and change.before.end <= end.before
      and start.after <= change.after.start
      and change.after.end <= end.after
  }

  if changes.last() is some(last) {
    differ_by_inside(views, changes[..changes.size - 1], start, last.start())
  }
}

proof fn differ_by_moved(
  changes: [Change],
  views: Views,
  whole: Change,
  copies: [Change],
  other_views: Views,
  other: Change,
) {
  spec before = other.before.start - whole.before.start
  spec after = other.after.start - whole.after.start

  require views.differ_by(changes, whole.start(), whole.end()),
    are_copies(views, whole, other_views, other)
  require copies.size == changes.size
  require every i, change in changes {
    copies[i].before.start == change.before.start + before
      and copies[i].before.end == change.before.end + before
      and copies[i].after.start == change.after.start + after
      and copies[i].after.end == change.after.end + after
  }

  claim other_views.differ_by(copies, other.start(), other.end())

  differ_by_inside(views, changes, whole.start(), whole.end())
}

// The changes still hold if more is added to the edited view.
proof fn differ_by_longer(view: Str, text: Str, longer: Str, changes: [Change], end: Point) {
  spec origin = Point { before: 0, after: 0 }

  require Views { before: view, after: text }.differ_by(changes, origin, end)
  require text.size <= longer.size,
    longer.bytes[..text.size] == text.bytes,
    longer.bytes.is_boundary(text.size)

  claim Views { before: view, after: longer }.differ_by(changes, origin, end)
}
