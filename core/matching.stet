// Matches up the items that two lists have in common.

part proofs/matching

must only panic explicitly

import diff
import fnv
import unicode

// An item's index in the first list and in the second.
pub type IndexPair = (Size, Size)

// `diff` finds the best match if no more than this many items changed.
const exact_limit = 500

// A run of this many items rarely occurs twice, even in a text with few different words.
const run_size = 8

// Returns the pairs in order. What the lists start and end with is always matched, which `diff`
// doesn't promise. Otherwise the space after a rewritten phrase could match one inside it.
pub fn pairs<T: Key>(before: [T], after: [T]) -> List<IndexPair> {
  claim are_matches(result, before, after)

  (head, tail) = shared_ends(before, after)
  var found: List<IndexPair> = List.filled_by(head, i => (i, i))
  middle = best_pairs(before[head..before.size - tail], after[head..after.size - tail])
  found.append(middle.map(((i, j)) => (head + i, head + j)))
  found.append(List.filled_by(tail, i => (before.size - tail + i, after.size - tail + i)))
  found
}

// Returns pairs of equal words, but lines the lists up whatever their case. Otherwise a "The" could
// match the wrong one of many that used to be "the".
pub fn equal_words(before: [Str], after: [Str]) -> List<IndexPair> {
  claim are_matches(result, before, after)

  loose = pairs(before.map(caseless), after.map(caseless))
  if loose.all(((i, j)) => before[i] == after[j]) { return loose }

  // Between two pairs that both ways agree on, the case is only ignored if more words then match.
  exact = pairs(before, after)

  // Each list is in order.
  proof all_in_order(exact, before.size, after.size)

  // So the pairs that they share come in the same order in both.
  proof all_in_order(loose, before.size, after.size)
  var found = List<IndexPair>(), exact_start = 0, loose_start = 0
  for loose_end in 0..loose.size + 1 {
    // What's found is pairs of equal words, in order.
    invariant are_matches(found, before, after)

    // Both starts are at the last shared pair, if there's been one.
    invariant loose_end > loose.size
      or (exact_start == 0 and loose_start == 0 and found.size == 0)
      or (loose_start < loose_end
        and exact.get(exact_start) == loose[loose_start]
        and can_follow(found, loose[loose_start]))

    exact_end = if loose.get(loose_end) is some(pair) {
      position(exact, pair) else continue
    } else {
      exact.size
    }

    (as_is, recased) = (exact[exact_start..exact_end], loose[loose_start..loose_end])
    push_equal(edit found, if recased.size > as_is.size { recased } else { as_is }, before, after)
    exact_start = exact_end
    loose_start = loose_end
  }

  found
}

// Adds those of the pairs whose words are equal.
fn push_equal(edit found: List<IndexPair>, more: [IndexPair], before: [Str], after: [Str]) {
  proved require are_matches(found, before, after), are_in_order(more, before.size, after.size)
  proved require more.size == 0 or can_follow(found, more[0])
  claim are_matches(found, before, after)
  claim if more.last() is some(last) {
    can_follow(found, (last.0 + 1, last.1 + 1))
  } else {
    found == old found
  }

  for index, (i, j) in more {
    // What's found stays in order, and goes no further than the last pair that was looked at.
    invariant are_matches(found, before, after)
    invariant if index == 0 {
      found == old found
    } else {
      can_follow(found, (more[index - 1].0 + 1, more[index - 1].1 + 1))
    }

    if before[i] == after[j] { found.push((i, j)) }
  }
}

// Where a pair is among some that are in order.
fn position(sorted: [IndexPair], pair: IndexPair) -> Size? {
  claim if result is some(at) { at < sorted.size and sorted[at] == pair }

  at = sorted.partition_point(other => other.0 < pair.0)
  if sorted.get(at) == pair { at } else { none }
}

// A hash takes less memory than a copy. If two words share one, they're only lined up.
fn caseless(word: Str) -> u64 { fnv.hash_64(unicode.fold_full(word)) }

// How many items the lists have in common at their start, and how many of the rest at their end.
pub fn shared_ends<T: Key>(before: [T], after: [T]) -> (Size, Size) {
  claim result.0 + result.1 <= min(before.size, after.size)
  claim every i in 0..result.0 { before[i] == after[i] }
  claim every i in before.size - result.1..before.size {
    before[i] == after[i + after.size - before.size]
  }

  shorter = min(before.size, after.size)
  var head = 0, tail = 0
  while head < shorter and before[head] == after[head] { head += 1 }
  while head + tail < shorter and before[before.size - 1 - tail] == after[after.size - 1 - tail] {
    tail += 1
  }

  (head, tail)
}

// Past its limit, `diff` steers by the items that occur only once. With none of those, it never
// finds its place again after a long deletion, and all the markup after that would be misplaced.
// Runs of items are far likelier to be unique, so those get a try too.
fn best_pairs<T: Key>(before: [T], after: [T]) -> List<IndexPair> {
  claim are_matches(result, before, after)

  by_item = diff_pairs(before, after)
  if before.size + after.size - 2 * by_item.size <= exact_limit { return by_item }

  var by_run = List<IndexPair>(), before_at = 0, after_at = 0
  ends = diff_pairs(runs(before), runs(after)) + [(before.size, after.size)]
  for (before_end, after_end) in ends {
    invariant every pair in by_run { pair.0 < before_at and pair.1 < after_at }

    between = diff_pairs(before[before_at..before_end], after[after_at..after_end])
    by_run.append(between.map(((i, j)) => (before_at + i, after_at + j)))
    if before_end < before.size { by_run.push((before_end, after_end)) }
    before_at = before_end + 1
    after_at = after_end + 1
  }

  if by_run.size > by_item.size { by_run } else { by_item }
}

// The run that starts at each item, apart from the last few.
fn runs<T: Key>(items: [T]) -> List<[T]> {
  List.filled_by(max(items.size - run_size + 1, 0), i => items[i..i + run_size])
}

fn diff_pairs<T: Key>(before: [T], after: [T]) -> List<IndexPair> {
  claim are_matches(result, before, after)

  if before.is_empty() or after.is_empty() { return [] }

  var found = List<IndexPair>()
  for step in diff.items(before, after) {
    :same(i, j) = step else continue

    // The library doesn't prove this.
    is_next = found.last() is not some(last) or (last.0 < i and last.1 < j)
    if not (is_next and i < before.size and j < after.size and before[i] == after[j]) {
      panic("diff.items matches equal items, in order")
    }

    found.push((i, j))
  }

  found
}

// Whether the pairs are of items of both lists, and in the order of both.
pub spec fn are_in_order(pairs: [IndexPair], before_size: Int, after_size: Int) -> Bool {
  (every pair in pairs { pair.0 < before_size and pair.1 < after_size })
    and every k in 1..pairs.size { pairs[k - 1].0 < pairs[k].0 and pairs[k - 1].1 < pairs[k].1 }
}

pub spec fn are_matches<T: Exact>(pairs: [IndexPair], before: [T], after: [T]) -> Bool {
  are_in_order(pairs, before.size, after.size)
    and every pair in pairs { before[pair.0] == after[pair.1] }
}
