// Matches up the items that two lists have in common.
import diff

// An item's index in the first list and in the second.
pub type Pair = (Size, Size)

// `diff` finds the best match if no more than this many items changed.
const exact_limit = 500

// A run of this many items rarely occurs twice, even in a text with few different words.
const run_size = 8

// Returns the pairs in order. What the lists start and end with is always matched, which `diff`
// doesn't promise. Otherwise the space after a rewritten phrase could match one inside it.
pub fn pairs(before: [Str], after: [Str]) -> List<Pair> {
  (head, tail) = shared_ends(before, after)
  var found = List<Pair>()
  for i in 0..head { found.push((i, i)) }
  for (i, j) in best_pairs(before[head..before.size - tail], after[head..after.size - tail]) {
    found.push((head + i, head + j))
  }

  for back in reverse 0..tail { found.push((before.size - 1 - back, after.size - 1 - back)) }
  found
}

// How many items the lists have in common at their start, and how many of the rest at their end.
pub fn shared_ends(before: [Str], after: [Str]) -> (Size, Size) {
  shorter = min(before.size, after.size)
  var head = 0, tail = 0
  while head < shorter and before[head] == after[head] { head += 1 }
  while head + tail < shorter and before[before.size - 1 - tail] == after[after.size - 1 - tail] {
    tail += 1
  }

  (head, tail)
}

// Past its limit, `diff` steers by the items that occur only once. With none of those, it never
// finds its place again after a long deletion, and all the markup after that would be misplaced.
// Runs of items are far likelier to be unique, so those get a try too.
fn best_pairs(before: [Str], after: [Str]) -> List<Pair> {
  by_item = diff_pairs(before, after)
  if before.size + after.size - 2 * by_item.size <= exact_limit { return by_item }

  var by_run = List<Pair>(), before_at = 0, after_at = 0
  for (before_end, after_end) in diff_pairs(runs(before), runs(after))
      + [(before.size, after.size)] {
    for (i, j) in diff_pairs(before[before_at..before_end], after[after_at..after_end]) {
      by_run.push((before_at + i, after_at + j))
    }

    if before_end < before.size { by_run.push((before_end, after_end)) }
    before_at = before_end + 1
    after_at = after_end + 1
  }

  if by_run.size > by_item.size { by_run } else { by_item }
}

// The run that starts at each item, apart from the last few.
fn runs(items: [Str]) -> List<[Str]> {
  List.filled_by(max(items.size - run_size + 1, 0), i => items[i..i + run_size])
}

fn diff_pairs<T: Key>(before: [T], after: [T]) -> List<Pair> {
  if before.is_empty() or after.is_empty() { return [] }
  diff.items(before, after).filter_map(step => if step is :same(i, j) { (i, j) } else { none })
}
