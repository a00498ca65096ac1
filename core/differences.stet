// All that was done to a view, or to one fix's part of it: its swaps, and the changes around them.

must only panic explicitly

import ./changes { Change, Views, differ_by_join }
import ./compare
import ./landings { Landing }
import ./layout { Layout }
import ./swaps

// The changes include those that make the swaps. Each list is in order.
pub data Differences {
  changes: List<Change> = [],
  swaps: List<Change> = [],
  landings: List<Landing> = [],
}

pub fn Differences.new(layout: Layout, views: Views, whole: Change) -> Differences {
  proved require views.before == layout.view, views.has(whole)
  claim views.differ_by(result.changes, whole.start(), whole.end())

  guessed = compare.changes_within(layout, views, whole)
  swapped = swaps.find(views, whole, guessed)
  if swapped.is_empty() { return Differences { changes: guessed } }

  // One of those changes may run from a swap into the next line, so the rest is compared again.
  var found = List<Change>(), landed = List<Landing>(), rest = whole
  for swap in swapped {
    found.append(compare.changes_within(layout, views, rest.up_to(swap)))
    (parts, more) = landings.for_swap(layout, views, swap)
    found.append(parts)
    landed.append(more)
    rest = rest.past(swap)
  }

  found.append(compare.changes_within(layout, views, rest))
  Differences { changes: found, swaps: swapped, landings: landed }
}

// The swap that one of the changes is a part of.
pub fn Differences.swap_with(self, change: Change) -> Change? {
  at = @swaps.partition_point(swap => swap.before.end < change.before.end)
  swap = try @swaps.get(at)
  if swap.contains(change) { swap } else { none }
}

pub fn Differences.landings_in(self, swap: Change) -> List<Landing> {
  later = @landings[@landings.partition_point(one => one.view.start < swap.before.start)..]
  later[..later.partition_point(one => one.view.end <= swap.before.end)]
}
