// All that was done to a view, or to one fix's part of it: its swaps, and the changes around them.

must only panic explicitly

import ./changes { Change, Views, differ_by_join, differ_by_sizes, replaced_size }
import ./compare
import ./landings { Landing }
import ./layout { Layout }
import ./splitting
import ./swaps

// The changes include those that make the swaps. Each list is in order.
pub data Differences {
  changes: List<Change> = [],
  swaps: List<Change> = [],
  landings: List<Landing> = [],
}

pub fn Differences.new(layout: Layout, views: Views, whole: Change) -> Differences {
  proved require views.before == layout.view, views.has(whole)
  claim views.differ_by(result.changes, whole.start(), whole.end())
  claim every swap in result.swaps { swaps.trades_words(views, swap) }
  claim replaced_size(result.changes) <= allowance(views, whole, result.swaps)

  guessed = compare.within(layout, views, whole)
  swapped = swaps.find(views, whole, guessed.changes, guessed.shifted)
  if swapped.is_empty() { return Differences { changes: guessed.changes } }

  // One of those changes may run from a swap into the next line, so the rest is compared again.
  var found = List<Change>(), landed = List<Landing>(), rest = whole
  for index, swap in swapped {
    invariant views.has(rest) and rest == remainder(whole, swapped[..index])
    invariant views.differ_by(found, whole.start(), rest.start())
    invariant replaced_size(found) <= allowance_through(views, whole, swapped[..index])

    between = compare.within(layout, views, rest.up_to(swap), guessed.shifted).changes
    proof differ_by_join(views, found, between, whole.start(), rest.start(), swap.start())
    found.append(between)

    (parts, more) = landings.for_swap(layout, views, swap)
    proof differ_by_sizes(views, parts, swap.start(), swap.end())
    proof differ_by_join(views, found, parts, whole.start(), swap.start(), swap.end())
    found.append(parts)
    landed.append(more)
    rest = rest.past(swap)
  }

  last = compare.within(layout, views, rest, guessed.shifted).changes
  proof differ_by_join(views, found, last, whole.start(), rest.start(), whole.end())
  found.append(last)
  Differences { changes: found, swaps: swapped, landings: landed }
}

// The swap that one of the changes is a part of.
pub fn Differences.swap_with(self, change: Change) -> Change? {
  at = @swaps.partition_point(swap => swap.before.end < change.before.end)
  swap = try @swaps.get(at)
  if swap.contains(change) { swap } else { none }
}

pub fn Differences.landings_in(self, swap: Change) -> List<Landing> {
  later = @landings[@landings.partition_point(one => one.view.start < swap.before.start)..]
  later[..later.partition_point(one => one.view.end <= swap.before.end)]
}

// How many bytes of the view may count as changed: those of each swap, and in the text before,
// between and after the swaps, those from the first word that differs to the last.
pub spec fn allowance(views: Views, whole: Change, swapped: [Change]) -> Int {
  allowance_through(views, whole, swapped) + differing_size(views, remainder(whole, swapped))
}

spec fn allowance_through(views: Views, whole: Change, swapped: [Change]) -> Int {
  last = swapped.last() else return 0
  earlier = swapped[..swapped.size - 1]
  rest = remainder(whole, earlier)
  between = if rest.contains(last) { differing_size(views, rest.up_to(last)) } else { 0 }
  allowance_through(views, whole, earlier) + between + last.before.size()
}

spec fn differing_size(views: Views, part: Change) -> Int {
  if views.has(part) { splitting.differing(views.within(part)).before.size() } else { 0 }
}

// What comes after the last of the swaps.
spec fn remainder(whole: Change, swapped: [Change]) -> Change {
  if swapped.last() is some(last) and whole.contains(last) { whole.past(last) } else { whole }
}
